# Who Has This Pupil

This is a web app for counting children on a school trip. Every pupil belongs to one adult at a time, even while groups split up and swap members.

An organizer lists the pupils, lets chaperones in by a link, and calls rolls. Each adult ticks their own group on their phone, and a child changes groups only when the next adult sees them and accepts. Everyone can see who is in mid-handover, who hasn't been counted, who saw each child last, and whom to phone. A care note, such as an allergy, follows its child. At the end of the day, each adult signs their own pupils out to one of their *collectors*, who are the people that an organizer has named. "Alone" counts as a collector, for a child who may leave alone.

## Try it

You need Stet, and Node 22.15 or later. Start the server from this folder:

    stet run --watch

The first build can take a few minutes, and ends by printing `Open http://127.0.0.1:8081`. In this example you play Ann, who organizes a trip, and Bo, who helps her.

1. Open that address, and press **Create an account**. Enter `ann@example.com`, `Ann` and `a-long-password`, and press **Join**. No mail is sent, so look in the terminal for the code, on the line under "Your code to join". Enter it, and press **Join** again.
2. Press **New trip**, name it `Zoo`, pick any date, and press **Create trip**. Go to **Team**, and press **Copy link**.
3. Open that link in a private window, which will be Bo's. Create his account in the same way, with `bo@example.com` and `Bo`, and press **Ask to join**.
4. As Ann, press **Let in**. As Bo, press **Open the trip**.
5. As Ann, go to **Pupils**, and press **Add pupils**. Type `Ava` and `Ben` on two lines, give them to **Ann (has 0)**, and press **Add to the list**.
6. As Ann, go to **My group**, press **Hand over** beside Ben, choose **Bo**, and press **Offer**. Ben's row says "Still with you until Bo accepts".
7. Bo now reads "Ben is coming from Ann". Press **Accept**, and then **Yes, I have them**. Each of you has one pupil.
8. As Ann, press **Call a roll**, and then **Start counting**. Tick Ava, which makes "1 of 2 counted". As Bo, tick Ben.
9. As Ann, press **Complete the roll**. Both windows say "Complete" and "2 of 2 counted".

Ctrl-C stops the server, which keeps what you entered in data/. To use it on a real trip, read the [limits](#limits), and then [put it online](#putting-it-online).

## What's proved

Stet's compiler proves each of these for every input, and `stet prove` repeats that. The *log* is the record that History shows.

### Who has each pupil
- Every listed pupil has one adult, who is on the trip, and who can't leave it while they have pupils.
- A pupil's adult changes only when the receiver accepts their open handover, which closes it. Offering, declining and withdrawing move nobody.
- Only a pupil's adult or an organizer can open a handover, and only they or the receiver can end it.
- The receiver can always accept or decline an open handover, and the pupil's adult or an organizer can always withdraw it. An answer works only on the very handover that it names. That offering works when it should is only tested.

### Rolls
- A roll is complete only if every pupil on the list has a tick that was made since it began. An incomplete one records exactly the pupils who had none.
- A roll begins when it's called, with the next number and with nobody ticked, and its start is never rewritten.
- A pupil is ticked only in an open roll, by whoever has them at that moment, and the tick records who that was. Only its maker or the pupil's present adult can take it back.
- Nobody is taken off the list or signed out during a roll, or, short of deleting the trip, during a handover.
- Calling, completing and ending a roll work exactly when they should. So do ticking, taking a tick back and reporting a sighting.

### Going home
- Only a child's own adult can sign them out, and only to one of the collectors that are saved for them at that moment. With no roll or handover open, that always works.
- A pupil who is signed out leaves the list, and keeps their notes and collectors. They come back only if that adult or an organizer takes back that very sign-out, and only to that adult. That a take-back works when it should is only tested.
- Neither step changes a child's adult, changes a roll or a tick, or lets anyone out of an open roll.

### The record
- Every move, tick, rename, change of collectors, removal from the list and sign-out is logged, and so is taking back a tick or a sign-out. Each entry has its maker's account and its time, and says what really changed.
- Ended rolls, their ticks and the log's entries never change until their trip is deleted, which leaves none of its rows.
- No pupil's name changes once their trip has had a roll called, or once the log has an offer, a sighting or a sign-out of them. So none of those can pass to another child. That no two listed pupils have the same name is only tested.
- An entry, a roll and a sign-out keep the name that their maker had at the time. That an entry also has the name of the other adult in a listing or a handover is only tested.
- An adult who changes their name on Your account changes nobody else's, and nothing of any trip. A refusal changes nothing at all.

### Who may see and do what
- Nobody starts a trip without passing a check against the school's list of organizers, which no signed-in user can change. That the check lets through just the right people is only tested.
- Only an organizer edits a trip, lets adults in, gives roles, lists pupils or takes them off, names collectors, or calls or ends a roll. No organizer can leave or step down by themselves. Letting an adult in and turning one away work exactly when they should.
- The server reads a pupil's name, notes and collectors for a reply only if it's for an adult on the trip.
- The code that reads them gives a care note and the collectors only to an organizer, the pupil's adult or the adult they're being offered to, and only while the pupil is listed. Those people always get both. For anyone else, they make no difference to what's read or refused. That each reply passes on just what was read for its caller is only tested.
- Taking a pupil off the list blanks their description, their care note and their collectors.

### What the screens are sent
- The day's screens are sent just the pupils on the list, each with their true adult and handover, who ticked them in the latest roll, and who saw them last and when.
- They're sent the latest roll's outcome and count, and just the pupils whom it has yet to count or recorded as missed, even one who has since left the list. None of those is sent as ticked.
- They're sent just the pupils who have gone home, each with the time of their sign-out.
- History is sent at most 20 rolls at a time, newest first, each with its saved outcome and count. Its pages skip no roll, and repeat none.

### Where the proofs stop
- They end at what the server's functions return, and say nothing of the page, or of a call that panics. The compiler checks one thing about the page, which is that every tick, acceptance and "I see them now" is sent through site/src/seeing.stet.
- They take Stet's store and sign-in on trust, and that a later log entry gets a later id.
- They're about changes. Of the rows that an earlier release saved, a start checks only that each pupil's adult and receiver are on the trip, and that each tick has its roll, which doesn't record that pupil as missed.
- They know an adult by their account and a pupil by an id, but people go by the names on the screen.
- Nothing can show that an adult really saw a child, or who really collected one.

One rule isn't proved, but is checked on every change: only staff can set the name on someone else's account.

## What's only tested

`stet test --scripts` runs the tests, and needs Chromium. They cover most of the other rules in [NOTES.md](NOTES.md), and these above all:

- **The page.** Tests read back what each screen shows, and press its buttons. One follows the example above (src/readme_example.tests).
- **A whole day.** Random presses by three adults are compared with a plain model of handovers, rolls and going home, both one at a time and three at once (src/whole_day.tests).
- **Missed pupils.** Everyone and My group are compared with a plain record of whom the latest roll missed, over random rolls, handovers and changes to the list (src/missed_pupils.tests).
- **What people type.** Names are tried in random spellings, and pastes with every kind of line end (src/typed_text.tests and src/collectors.tests). So it's only tested that the saved collectors are the ones that an organizer meant.
- **History.** Tests check its wording, that listings, offers, their answers and sightings each add a line, and that earlier lines keep the names that they had (src/history.tests, src/renames.tests and src/adult_names.tests).
- **Privacy.** No whole reply gives a stranger anything of a trip, such as who collected a child or why one was taken off, or gives a chaperone another group's care note or collectors (src/access.tests). Each of a trip's calls refuses an adult who has left, was removed or is still waiting, and an organizer's calls refuse one who was demoted (src/outsiders.tests).
- **Who may start trips.** ORGANIZERS is tried with random lists of addresses and domains that look alike (src/organizers.tests).
- **Phones.** A tap just after someone else's change ticks the pupil who was there, or nobody (src/moving_boxes.tests). A press that has waited on a locked phone for over a minute isn't saved (test/locked_phone.py). With no signal, a sign-out records what the adult last chose (src/going_home_screen.tests). No real phone is used in any of these.
- **Failures and size.** Tests try stale screens, lost replies, races between two people, restarts and crashes. The built server is taken through a roll of 500 pupils, their 3,000 collectors, their sign-outs and a history of 600 rolls (test/largest_trip.py).

## Limits

**On the day**
- The app needs a connection, and sends no notifications. Adults have to look at the page to see that a roll has been called, or a pupil offered.
- A sighting is dated by when it reaches the server, and not by the press. On a weak signal it can be older than it shows, by up to a minute on the phone plus any time that the network holds it up, and can displace one that was made meanwhile.
- After a handover, no screen lets a tick's maker take it back. The pupil's new adult can.

**Going home**
- An open roll stops sign-outs until an organizer ends it.
- A sign-out can't be taken back while its adult is off the trip.
- Going home doesn't mark a pupil whom the latest roll missed, though My group and Everyone do.
- A paste of collectors takes only its first column as the pupil's name. If surnames have a column of their own, they're read as collectors.

**Names**
- Until a pupil is offered, seen or signed out, or a roll is called, an organizer can type another child's name over theirs, and that child gets their adult, their notes and their collectors. A rename is taken for a correction, so it doesn't stop a sighting, an offer or a sign-out that's already on its way. If Ann types Eve over Ava just as Cy reports seeing Ava, the history has "Cy saw Eve".
- Two adults with the same name are told apart only by the phone numbers on Team. An offer can go to the wrong one, and History doesn't say which of them had a child. Either can add an initial on Your account.
- An adult can change their name at any time. If Bo calls himself Cy while he signs Ava out, the line reads "Cy signed Ava out" from then on.
- Data from an earlier release can have two pupils whose names read the same, and they stay listed. It can also have renames that weren't logged, and the lines before those show the newer name.

**Accounts**
- Nobody can take over from a trip's only organizer, not even the site's admin, so the app asks them to make another adult one too.
- A disabled account is still given pupils by "Share out evenly", and still counts as a second organizer.

**Sizes and storage**
- A trip can have up to 500 pupils, counting those who have gone home. Each can have up to six collectors, counting "alone". A pupil's or a collector's name can have up to 60 characters.
- There are no quotas, since one could refuse a tick. People are trusted not to fill the server, and a full one refuses even a tick.
- What's blanked or deleted can stay in the server's files for a day, and stays in any backup.

## Finding your way

[NOTES.md](NOTES.md) has the rules. The server is in src/, and the page is in site/src/.

- Start with src/rows.stet, which has the saved data, and src/rules.stet, which has the rules that every change is held to. src/access.stet says who may see and do what, and src/privacy.stet proves that it keeps care notes and collectors private.
- Most other files in src/ export what the screens call. The day's screens all draw from src/board.stet, and ask site/src/latest_roll.stet how each pupil stands in the roll.
- src/typed_text.stet has the rules for typed text, and src/adult_names.stet has the rule for an adult's name.
- Tests are filed by subject. Most start from the trip in src/zoo.tests, which has a helper for each common call, and src/screens.tests has helpers that read a screen. The scripts in test/ share test/built_server.py.

The page uses Stet's look, data table, dialogs, menus, toasts, avatars, relative times and icons. It leaves out these parts:
- extra/sortable, since dragging a pupil to another group would suggest that one person can move them.
- Tabs, since each of a trip's screens has an address, and the look's nav puts them under a thumb.
- The combobox and its MultiSelect, since a handover or a sign-out picks from a few names, and tapping is easier than typing outdoors. Entries are typed in a plain box, as they're pasted.
- Tooltips and shortcuts, since the app is mostly used on phones.

## Putting it online
Stet's pages are experimental, and `stet doc KNOWN.pages` lists their known bugs.

For a hosting service, run `stet release --verify --target x86_64-linux-gnu` and then `stet deploy docker`, which adds a Dockerfile and out/backup. Ship everything in out/, and give it these settings. `stet doc DEPLOY BACKUPS` has the rest.
- HOST=0.0.0.0 serves other machines, and PORT is 8080 by default. HOSTS lists the names that people call it by, separated by commas, such as notes.example.com or a router's nas.lan or nas.fritz.box. The server refuses any other, apart from an address or a local name such as localhost.
- STET_BEHIND_PROXY=https says that a proxy in front of it handles TLS. With no proxy, as on a local network, set it to `none`. Passwords and cookies then travel unencrypted.
- DATA is the folder that it saves in, which has to be on a disk that lasts. After the first start, set DATA_THERE=1, so that it won't start empty if that disk is missing. Back it up with `out/backup --from FOLDER --to NEW_FOLDER`, and never with cp.
- ADMIN_EMAIL and ADMIN_PASSWORD add an admin. Use an address that's yours, since its mail can reset the password. If no admin can sign in, a new address adds another. A trip needs no admin. The site's admins and staff manage accounts, and any admin can demote or disable another.
- ORGANIZERS says who may start trips. It's the word `anyone`, or a comma-separated list of whole addresses and of domains, such as `@school.example, lead@club.example`. A domain matches only itself, and not its subdomains. Case, and spaces around an entry, don't matter, and a malformed entry stops the server from starting. Unset or blank, it means anyone while mail is only printed, and otherwise nobody. The site's staff and admins always may. Everyone else can still create an account, join by a link and be made a trip's organizer, and a change to the setting leaves existing trips as they are. A start saves the setting with the data, so a changed one needs a disk that isn't full.
- SMTP is the mail relay's HOST:PORT, and SMTP_LOGIN is user:password@HOST if it needs a login. MAIL_FROM is the sender's address, and SITE_URL is where a mail's links lead.

A built server starts with no settings, but nobody can join until it has SMTP, and `SMTP=log` prints the mail. Once mail is really sent, ORGANIZERS has to say who may start trips. There are no quotas, so don't set ORGANIZERS to `anyone` on a server that strangers can reach.
