# Reviews

## 2027-01-08, at 45269ab

I found two bugs. Neither moves a pupil, completes a roll wrongly or shows anyone what isn't theirs. In the cases below, Ann organizes Zoo, Bo has Ava, Ben and Cal, and Cy has Dee.

### Bugs, worst first

**1. Two pupils can have the same name, if the apostrophes differ.**
- Input: Ann lists `'Alia Khan`, with a straight apostrophe, and then `‘Alia Khan` (U+2018), which is how a phone or a word processor curls one that starts a word. The same happens with `Sean O'Brien` and then `Sean OʼBrien` (U+02BC) or `Sean O‘Brien`.
- Right answer: "Two pupils would be called ‘Alia Khan. Add an initial to tell them apart.", as `Sean O’Brien` (U+2019) gets. NOTES.md rules out the same name, "whatever its case, its kind of space or apostrophe, or its invisible marks, since a roll couldn't tell them apart".
- What it did: it listed both, with no warning. In a roll Bo has two boxes that read the same, so he can tick one child on seeing the other. `Mary-Jo` and `Mary‑Jo` (a non-breaking hyphen, U+2011) are both listed too, and are drawn alike, though NOTES.md doesn't mention hyphens.

**2. History can say "Di Fox is now called Di Fox."**
- Input: Di creates her account as `Di Fox `, with the space that a phone's keyboard adds after a suggested word. She's let in, and Bo offers her Ava. She opens Your account and presses "Save name" without typing.
- Right answer: "Bo offered Ava to Di Fox", with nothing under it. She saved the same name, spaces around a name don't count, and NOTES.md gives that note only for an adult whose name is now different.
- What it did: it put "Di Fox is now called Di Fox." under each earlier line that names her. (Someone who joins as ` Zed`, with a space in front, also comes before Ann on Team.)

### For the owner to decide

I saw each of these. README.md or NOTES.md allows most of them, but they could hurt someone.

1. **An adult can put another's name on a sign-out.** Bo saves the name "Cy", signs Ava out, and saves "Bo" again. From then on Going home says "Cy signed Ava out to Sam Reed", and so does Everyone if the latest roll missed her. Only the histories add "Cy is now called Bo." This bears on NOTES.md's open question: keeping the old name stops him passing the blame afterward, but not beforehand.
2. **An adult who has been removed can still change what the trip's screens say.** Di reports seeing Ava and is removed. She then saves a sentence as her name, and during a roll Ann's open Everyone screen has "Seen by Bo. She's safe with her dad, ring 07700 900999" under Ava. Nobody on the trip can undo that.
3. **An adult can be called "you".** If Cy saves that name, Ann's Everyone screen says "Dee with you", in the words that it uses for her own pupils.
4. **An open roll shuts the gate if the only organizer is out of action.** Everyone is ticked, and Ann's account is disabled before she ends the roll. A flat phone would do the same. Three hours later Bo's sign-out is still refused with "End the roll first.", which he may not do. The notice that asks for a second organizer doesn't mention going home.
5. **A mistaken sign-out can't be taken back while its adult is off the trip.** Cy signs Dee out and leaves. Ann is told "Dee can't go back to Cy, who is no longer on the trip.", so Dee is in no roll, and nobody can read her care note. Ann has to get Cy to rejoin, or list Dee afresh without the note.
6. **A rename hands one child's way home to another.** Ann types Gus over Fay, who may leave alone, and now Gus may. If she types Eve over Ava while Bo's sign-out of Ava is on its way, the record is "Bo signed Eve out to Sam Reed".
7. **A spreadsheet can give a collector to the wrong child.** "Add pupils" takes first names and surnames from two columns, but "Who may collect" doesn't. With Ava and Ava Reed both listed, the row `Ava⇥Reed⇥Sam Reed` lets "Reed" and "Sam Reed" collect Ava, and gives Ava Reed nobody. It's accepted with no warning. So are `Reed, Sam`, as two people, and `none`, as one.
8. **Two adults called Sam** are offered as "Sam, has 0" and "Sam, has 1" when a pupil is handed over, with no phone number to tell them apart.
9. **No screen lets a tick's maker take it back after a handover,** though rule 4 and the server allow it. Bo ticks Ava and Cy accepts her. Her page tells Bo "Ticked in roll 1 by you", but only Cy has a box.

### What else I tried

These all behaved.
- On the built server: a stranger and a visitor; accepting raced against withdrawing, for 500 pupils; eight changes of name at once; a sign-out repeated after its take-back and a restart; a kill during a roll; a journal cut short, which it refuses to start on; and ADMIN_EMAIL set to a member's address.
- At full size: 500 pupils ticked in each of 100 rolls. The board then took 15 ms, a restart 0.5 s, and deleting the trip 1.5 s.
- On the page: a tick and its undoing over a late, lost or repeated request; a sign-out with no signal; open forms while their adult was renamed or left; a reload while typing a name; joining while invited; odd phone numbers and pastes; and random presses by three adults.
- Double taps on "Sign out" and "Decline", with touch input in Chromium. The second is dropped within half a second. A scene's `pointer_down` and `pointer_up` get past that guard, so they show a bug that isn't there.

I didn't try a full disk, real mail, or data from an earlier release.

## 2027-01-08, at 89bdb5a: a second review

The code is the same as in the review above, so its findings stand. I looked where it didn't, mostly at a phone whose screen or signal changes while it's being used, and found two more bugs. I saw both on the built server, in Chromium at 390 by 844. The trip is the same Zoo.

### Bugs, worst first

**1. A tap meant for one pupil ticks another, if someone else's handover has just moved the boxes.**
- Input: Bo also has Eve, and has offered Ava to Cy. Ann calls a roll. Bo sees Ben and reaches for his box, just as Cy accepts Ava. The tap lands where Ben's box was, up to half a second after the list moves. It has to be touch input.
- Right answer: Ben is ticked, or nobody is. A mouse click at that moment is dropped with "That changed just as you pressed it, so nothing was done.", and so is a tap on "Let in" or on a collector. Groups swap members during a roll, and My group's own code says that an offer mustn't push a different pupil's box under a thumb.
- What it did: it ticked Eve, with no warning, and recorded that Bo saw her. Bo tapped Ben again and then Cal, and was told "All of yours are counted." The roll was then completed, though nobody had seen Eve.
- If Cy declines instead, the tap ticks Cal, or takes back the tick that Cal already has. If there's no offer until Ann offers Ava, a tap meant for Cal ticks Ben. Those three moves gave a wrong tick in all nine tries, at 0, 0.2 and 0.5 seconds.

**2. A tick that arrives late is shown as a fresh sighting, and displaces a later one.**
- Input: during a roll, Bo ticks Ben and then Ava at 5:25. The reply about Ben is slow, and he locks his phone. At 5:27 Cy presses "I see them now" for Ava. At 5:31 Bo unlocks his phone, and presses nothing. (I held the reply back, and froze the tab.)
- Right answer: Ava was last seen by Cy, at 5:27. SPEC.md promises "the last adult who saw each one", and NOTES.md says that's whoever last ticked, accepted or reported them. A search for her starts from that line.
- What it did: Ann's page for Ava said "Seen by Bo, now", and her history had "5:31 PM Bo ticked Ava in roll 1" above "5:27 PM Cy saw Ava". With no locking, 20 seconds without signal also puts Bo's tick after Cy's report.

### For the owner to decide

1. **Going home doesn't say that a child is missing.** Roll 1 ends with Ava not counted. Her line there, and "Who is collecting Ava?", are like anyone else's, though My group marks her in red. A sign-out turns her from a child to look for into a line with no phone button.
2. **A disabled account still counts as a working adult.** An admin disables Cy, who is Zoo's second organizer. "Share out evenly" still gives him a pupil, whom nobody can tick until another adult accepts them. Team doesn't mark him, and Ann isn't told that she's the only organizer who can sign in.
3. **With no signal, the wrong collector can't be corrected or canceled.** Bo presses Sam Reed, then Jo Reed, then Cancel. When the signal returns, the record is "Bo signed Ava out to Sam Reed", and he's told "That pupil is no longer on this trip's list." He can take it back, but the line stays in History.
4. **A soft line break in a paste joins two children's lines.** With U+2028 between `Ava: Sam Reed` and `Dee: Pat Fox, alone`, it says "Collectors saved", and Ava "May go home with Sam Reed Dee: Pat Fox, or alone". In "Add pupils", that, U+2029 or a vertical tab makes one pupil, "Eve Fay", out of two. Chromium draws these on one line, so an organizer could notice.
5. **A sign-out can't be taken back for one of two look-alikes whom the first release listed,** such as `Sam O'Neil` and `Sam O’Neil`. It's refused for the name, and after a roll neither can be renamed.

### What else I tried

These all behaved.
- Data from the first release (3d1f18f), with a roll and a handover open, opened directly and by way of 5f3fce1. Going back a release, and a second server on the same data, are both refused.
- Writes that fail in the middle of a roll, by a limit on file size. The refused ticks stayed out and the others stayed in, through a restart.
- Mail through a relay on this machine, which was down at first, and refused or put off some addresses. Staff inviting or deleting someone who outranks them, has joined or is disabled.
- Twelve adults ticking 500 pupils, with twelve tabs open. The slowest tick took 70 ms, and every tab had the total 0.3 s after the last.
- On the page: 20 minutes offline, a roll called during "Can you see Ava?", a reload in the middle of an offer, a session that ends under an open form, Back after signing out, searches with accents and apostrophes, the years 1 and 9999, far time zones and made-up addresses.

One slight flaw: at 320 pixels wide, a pupil's name that's one word of 60 letters runs off Everyone, and a trip's of 80 runs off its link's page.

I didn't try a real phone, mail over TLS, or backups, since `stet deploy docker` needs a tool that this copy of Stet lacks.
