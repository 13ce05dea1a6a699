# Who Has This Pupil

A roll call for school trips, in which every pupil belongs to one adult at a time. An organizer pastes in the register, lets chaperones in by a link, and calls rolls. Each adult ticks their own group on their phone, and a child changes groups only when the next adult sees them and accepts. Everyone sees, as it happens, who is in mid-handover, who hasn't been counted, who saw each child last, and whom to phone. A care note, such as an allergy, follows its child. At the gate, each adult signs their own pupils out, to someone whom an organizer has named or to go home alone.

## Starting it

    stet run --watch     # serves it at http://127.0.0.1:8081, and needs Node 22.15 or later
    stet prove
    stet test --scripts  # needs Chromium

Create an account with the code that `stet run` prints in place of a mail, and start a trip. To be a chaperone too, open the link on its Team screen in a private window. A built server starts with no settings, but nobody can join until it has `SMTP`, and `SMTP=log` prints the mail. Once mail is really sent, `ORGANIZERS` has to say who may start trips (Putting it online, below).

## Limits

**On the day**
- The app needs a connection, and sends no notifications. Adults have to look at the page to see that a roll has been called, or a pupil offered.
- A sighting is dated by when it reaches the server, and not by the press. On a weak signal it can be older than it shows, by up to a minute on the phone plus any time that the network holds it up, and can displace one that was made meanwhile.
- After a handover, no screen lets a tick's maker take it back. The pupil's new adult can.

**Going home**
- An open roll stops sign-outs until an organizer ends it.
- A sign-out can't be taken back while its adult is off the trip.
- Going home doesn't mark a pupil whom the latest roll missed, though My group and Everyone do.
- A paste of collectors takes only its first column as the pupil's name. If surnames have a column of their own, they're read as collectors.

**Names**
- Until a pupil is offered, seen or signed out, or a roll is called, an organizer can type another child's name over theirs, and that child gets their adult, their notes and their collectors. A rename is taken for a correction, so it doesn't stop a sighting, an offer or a sign-out that's already on its way. If Ann types Eve over Ava just as Cy reports seeing Ava, the history has "Cy saw Eve".
- Two adults with the same name are told apart only by the phone numbers on Team. An offer can go to the wrong one, and History doesn't say which of them had a child. Either can add an initial on Your account.
- An adult can change their name at any time. If Bo calls himself Cy while he signs Ava out, the line reads "Cy signed Ava out" from then on.
- Data from an earlier release can have two pupils whose names read the same, and they stay listed. It can also have renames that weren't logged, and the lines before those show the newer name.

**Accounts**
- Nobody can take over from a trip's only organizer, not even the site's admin, so the app asks them to make another adult one too.
- A disabled account is still given pupils by "Share out evenly", and still counts as a second organizer.

**Sizes and storage**
- A trip can have up to 500 pupils, counting those who have gone home. Each can have up to six collectors, counting "alone". A pupil's or a collector's name can have up to 60 characters.
- There are no quotas, since one could refuse a tick. People are trusted not to fill the server, and a full one refuses even a tick.
- What's blanked or deleted can stay in the server's files for a day, and stays in any backup.

[NOTES.md](NOTES.md) has the rules.

## What's proved

Here a pupil's *collectors* are the people who may collect them, and "alone" if they may leave alone. The *log* is the record that History shows.

These are proved of every change that the server can make, and are checked again as each is saved (src/state.stet and src/rules.stet):
- Nobody starts a trip without passing a check against the school's list of organizers, which no signed-in user can change. That the check lets through just staff, admins and whoever ORGANIZERS names is only tested.
- A listed pupil has one adult, who is on the trip, and who can't leave it while they have pupils.
- A listed pupil's adult changes only when the receiver of their open handover takes them, which closes it and is logged as accepting. A change that's logged as offering, declining or withdrawing leaves them with their adult.
- Only a pupil's adult or an organizer opens a handover, and only they or the receiver ends it.
- A roll begins when it's called, with the next number and with nobody ticked. Its start is never rewritten, and it goes only with its trip.
- A tick is saved only in a roll that's already open, by whoever has the pupil at that moment, and it records who that was. Only its maker or the pupil's present adult takes it back.
- A roll is saved as complete only if every pupil on the list has a tick in it, and so has been ticked since it began. An incomplete one records exactly the pupils who had none.
- No pupil's name changes once their trip has had a roll called, or once the log has an offer, a sighting or a sign-out of them. So a tick, a place among the missed, or a logged handover, sighting or sign-out can't pass to another child. Every other rename is logged, with the old name and the new.
- Nobody is taken off the list or signed out during a roll, or, short of deleting the trip, during a handover. Taking a pupil off blanks their description, their care note and their collectors.
- A child is signed out only by their own adult, and to one of the collectors that are saved for them at that moment. Only an organizer changes those.
- A pupil who is signed out leaves the list, and their notes and collectors stay as they were. They come back only if that adult or an organizer takes the sign-out back, and only to that adult.
- A log entry is saved with the account that made the change, has its time, and says what it did. Every move, tick, tick taken back, removal from the list, change of collectors, sign-out and sign-out taken back has one.
- A new log entry or sign-out is saved with the name that its maker has at that moment, and a new roll with its caller's. That an entry also has the name of the other adult in a listing or a handover is only tested.
- Ended rolls, their ticks and the log's entries never change until their trip is deleted, which leaves none of its rows.
- Only an organizer edits a trip, lets adults in, gives roles, lists pupils or takes them off, or calls or ends a roll. None can leave or step down by themselves.

These calls are proved to work exactly when they should, for an adult who is on the trip:
- Accepting and declining, for the receiver of the very handover that they name. Accepting gives them the pupil, and declining closes the offer and moves nobody.
- Withdrawing that handover, for the pupil's adult or an organizer. It moves nobody, and nor does offering.
- Calling, completing and ending a roll, ticking, taking a tick back, reporting a sighting, letting an adult in and turning one away.
- Signing out, for a pupil's own adult who chooses one of their collectors, with no roll or handover open.

Signing out and taking a sign-out back are also proved to change no child's adult, to change no roll or tick, and to let nobody out of an open roll. A take-back works only on the very sign-out that it names. That it works when it should, and is refused if another pupil has the name, is only tested.

Changing a name on Your account is proved to change nobody's name but the caller's, and nothing of any trip: no pupil, adult, role, phone number, roll or log entry (src/account.stet). So it moves no pupil, and changes nothing that decides who may see or do what on a trip. A refusal changes nothing. Earlier log entries, rolls and sign-outs are proved to keep the name that the adult had then. That the screens show that name is only tested, and so is that the adult keeps their sign-in and their role on the site. "Seen by" and "Ticked by" take the new name, even if the adult has been removed from the trip.

Whenever the server sends the board, which the day's screens draw from, it's proved to have (src/board.stet):
- Just the pupils on the list, each with their true adult and handover, and with whoever ticked them in the latest roll, if anyone did.
- Who saw each last, and when: the log's newest acceptance, report, or tick that wasn't taken back.
- The latest roll's outcome and count, and just the pupils whom it has yet to count or recorded as missed, even one who has since been taken off the list or signed out. None of those is sent as ticked.
- Just the pupils who have gone home, each with the time of their sign-out. Their order and their lines are only tested.

History is proved to be sent at most 20 rolls at a time, newest first, each with its saved outcome and count. Its pages skip no roll, and repeat none. The names of those whom each missed are only tested.

Pupils' names, notes and collectors are saved under a lock. These are proved of the code that reads them for a reply (src/main.stet and src/privacy.stet):
- The lock opens only for an adult who is on the trip.
- A care note and the collectors are given only to an organizer, the pupil's adult or the adult they're being offered to, and only while the pupil is listed. Those people always get both. For anyone else, they make no difference to what's given or refused.

That each reply passes on just what its caller was given is only tested. The collector that a sign-out chose and the reason for taking a pupil off aren't under the lock, so it's also only tested that strangers aren't sent those.

The page can send a tick, an acceptance or "I see them now" only through site/src/seeing.stet, which the compiler checks (site/src/app.stet). That this stops a press which is over a minute old is only tested.

### Where the proofs stop
- Apart from that, they end at what the server's functions return, and say nothing of the page, or of a call that panics.
- They take Stet's store and sign-in on trust, and that a later log entry gets a later id.
- The rules are about changes. Of the rows that an earlier release saved, a start checks only that each pupil's adult and receiver are on the trip, and that each tick has its roll, which doesn't record that pupil as missed.
- They know an adult by their account, but the screens show a name, which its owner can change.
- They know a pupil by an id. That no two on the list have the same name is only tested.
- Nothing can show that an adult really saw a child, or who really collected one.

## What's checked as it runs

Only staff can set the name on someone else's account. A change that breaks that isn't saved.

## What's only tested

- Reading ORGANIZERS, and matching an address against it, over random lists of addresses and domains that look alike (src/organizers.tests).
- That offering, the board and the other calls work when they should. Random presses by three adults are compared with a plain model of the brief and of going home, both one at a time and three at once (src/whole_day.tests). That includes a pupil who comes back during a roll needing a tick in it.
- Reading collectors as they're typed or pasted, and finding each line's pupil, over random pastes with every kind of line end (src/collectors.tests). So it's only tested that the saved collectors are the ones that an organizer meant.
- The order and the words of a sign-out's refusals, and that pupils who have gone home count toward the 500 (src/sign_outs.tests).
- That with no signal, the record is what the adult last chose, over random presses on Going home (src/going_home_screen.tests).
- That listing, offering, declining, withdrawing and reporting each add their entry to the log, and how History words it.
- That a pupil's rename works when it should, and that earlier lines keep the name that they had, over random renames and handovers (src/renames.tests).
- That an adult's change of name works when it should, how the name is tidied or refused, and that open screens follow it (src/adult_names.tests). The adults in the model of the day also take each other's names, which has to make no difference to what works.
- Pupils' names and notes on the board, who took a missed pupil off the list and why, and most of the other rules in NOTES.md.
- Everything that the page shows, and which call each button makes.
- That the Everyone screen names each pupil whom the latest roll missed, even one who has since been taken off the list, and doesn't then say that everyone was ticked. It's compared with a plain record, over random rolls and changes to the list (src/missed_pupils.tests).
- That each adult's My group screen marks and counts just their own pupils whom the latest roll missed, over random rolls, handovers and sightings (the same file).
- That no whole reply gives a stranger anything of a trip, or gives a chaperone another group's care note or collectors (src/access.tests).
- That each of a trip's calls refuses an adult who has been removed, has left or is still waiting, and an organizer's calls refuse one who has been demoted (src/outsiders.tests). That covers the three tries which the access test reports that it couldn't make.
- That a tap just after someone else's change ticks the pupil who was there, or nobody, over 17 kinds of change, by touch in Chromium (src/moving_boxes.tests).
- That a press which has waited on a phone for over a minute isn't saved, and that a sooner one is, with the phone's clock an hour fast or slow. Chromium stands in for the locked phone (test/locked_phone.py).
- Stale screens, lost replies, restarts and crashes, and, on the built server, a roll of 500 pupils, their 3,000 collectors, their sign-outs, and a history of 600 rolls. Four races between two people are each run from 128 seeds, with `--thorough`.

## Finding your way

Start with src/rows.stet, which has the saved data, src/rules.stet, and src/access.stet, which says who may see and do what. The other files in src/ export what the screens in site/src/ call, and most tests start from the trip in src/zoo.tests.

The page uses Stet's look, data table, dialogs, menus, toasts, avatars, relative times and icons. It leaves out these parts:
- extra/sortable, since dragging a pupil to another group would suggest that one person can move them.
- Tabs, since each of a trip's screens has an address, and the look's nav puts them under a thumb.
- The combobox and its MultiSelect, since a handover or a sign-out picks from a few names, and tapping is easier than typing outdoors. Entries are typed in a plain box, as they're pasted.
- Tooltips and shortcuts, since the app is mostly used on phones.

## Putting it online
Stet's pages are experimental, and `stet doc KNOWN.pages` lists their known bugs.

For a hosting service, run `stet release --verify --target x86_64-linux-gnu` and then `stet deploy docker`, which adds a Dockerfile and out/backup. Ship everything in out/, and give it these settings. `stet doc DEPLOY BACKUPS` has the rest.
- HOST=0.0.0.0 serves other machines, and PORT is 8080 by default. HOSTS lists the names that people call it by, separated by commas, such as notes.example.com or a router's nas.lan or nas.fritz.box. The server refuses any other, apart from an address or a local name such as localhost.
- STET_BEHIND_PROXY=https says that a proxy in front of it handles TLS. With no proxy, as on a local network, set it to `none`. Passwords and cookies then travel unencrypted.
- DATA is the folder that it saves in, which has to be on a disk that lasts. After the first start, set DATA_THERE=1, so that it won't start empty if that disk is missing. Back it up with `out/backup --from FOLDER --to NEW_FOLDER`, and never with cp.
- ADMIN_EMAIL and ADMIN_PASSWORD add an admin. A trip needs none: the site's admins and staff manage accounts, and any admin can demote or disable another. Use an address that's yours, since its mail can reset the password. If no admin can sign in, a new address adds another.
- ORGANIZERS says who may start trips. It's the word `anyone`, or a comma-separated list of whole addresses and of domains, such as `@school.example, lead@club.example`. A domain matches only itself, and not its subdomains. Case, and spaces around an entry, don't matter, and a malformed entry stops the server from starting. Unset or blank, it means anyone while mail is only printed, and otherwise nobody. The site's staff and admins always may. Everyone else can still create an account, join by a link and be made a trip's organizer, and a change to the setting leaves existing trips as they are. A start saves the setting with the data, so a changed one needs a disk that isn't full.
- SMTP is the mail relay's HOST:PORT, and SMTP_LOGIN is user:password@HOST if it needs a login. MAIL_FROM is the sender's address, and SITE_URL is where a mail's links lead.

There are no quotas, so don't set ORGANIZERS to `anyone` on a server that strangers can reach.
