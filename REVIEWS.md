# Reviews

## 2027-01-08, at 45269ab

I found two bugs. Neither moves a pupil, completes a roll wrongly or shows anyone what isn't theirs. In the cases below, Ann organizes Zoo, Bo has Ava, Ben and Cal, and Cy has Dee.

### Bugs, worst first

**1. Two pupils can have the same name, if the apostrophes differ.**
- Input: Ann lists `'Alia Khan`, with a straight apostrophe, and then `‘Alia Khan` (U+2018), which is how a phone or a word processor curls one that starts a word. The same happens with `Sean O'Brien` and then `Sean OʼBrien` (U+02BC) or `Sean O‘Brien`.
- Right answer: "Two pupils would be called ‘Alia Khan. Add an initial to tell them apart.", as `Sean O’Brien` (U+2019) gets. NOTES.md rules out the same name, "whatever its case, its kind of space or apostrophe, or its invisible marks, since a roll couldn't tell them apart".
- What it did: it listed both, with no warning. In a roll Bo has two boxes that read the same, so he can tick one child on seeing the other. `Mary-Jo` and `Mary‑Jo` (a non-breaking hyphen, U+2011) are both listed too, and are drawn alike, though NOTES.md doesn't mention hyphens.

**2. History can say "Di Fox is now called Di Fox."**
- Input: Di creates her account as `Di Fox `, with the space that a phone's keyboard adds after a suggested word. She's let in, and Bo offers her Ava. She opens Your account and presses "Save name" without typing.
- Right answer: "Bo offered Ava to Di Fox", with nothing under it. She saved the same name, spaces around a name don't count, and NOTES.md gives that note only for an adult whose name is now different.
- What it did: it put "Di Fox is now called Di Fox." under each earlier line that names her. (Someone who joins as ` Zed`, with a space in front, also comes before Ann on Team.)

### For the owner to decide

I saw each of these. README.md or NOTES.md allows most of them, but they could hurt someone.

1. **An adult can put another's name on a sign-out.** Bo saves the name "Cy", signs Ava out, and saves "Bo" again. From then on Going home says "Cy signed Ava out to Sam Reed", and so does Everyone if the latest roll missed her. Only the histories add "Cy is now called Bo." This bears on NOTES.md's open question: keeping the old name stops him passing the blame afterward, but not beforehand.
2. **An adult who has been removed can still change what the trip's screens say.** Di reports seeing Ava and is removed. She then saves a sentence as her name, and during a roll Ann's open Everyone screen has "Seen by Bo. She's safe with her dad, ring 07700 900999" under Ava. Nobody on the trip can undo that.
3. **An adult can be called "you".** If Cy saves that name, Ann's Everyone screen says "Dee with you", in the words that it uses for her own pupils.
4. **An open roll shuts the gate if the only organizer is out of action.** Everyone is ticked, and Ann's account is disabled before she ends the roll. A flat phone would do the same. Three hours later Bo's sign-out is still refused with "End the roll first.", which he may not do. The notice that asks for a second organizer doesn't mention going home.
5. **A mistaken sign-out can't be taken back while its adult is off the trip.** Cy signs Dee out and leaves. Ann is told "Dee can't go back to Cy, who is no longer on the trip.", so Dee is in no roll, and nobody can read her care note. Ann has to get Cy to rejoin, or list Dee afresh without the note.
6. **A rename hands one child's way home to another.** Ann types Gus over Fay, who may leave alone, and now Gus may. If she types Eve over Ava while Bo's sign-out of Ava is on its way, the record is "Bo signed Eve out to Sam Reed".
7. **A spreadsheet can give a collector to the wrong child.** "Add pupils" takes first names and surnames from two columns, but "Who may collect" doesn't. With Ava and Ava Reed both listed, the row `Ava⇥Reed⇥Sam Reed` lets "Reed" and "Sam Reed" collect Ava, and gives Ava Reed nobody. It's accepted with no warning. So are `Reed, Sam`, as two people, and `none`, as one.
8. **Two adults called Sam** are offered as "Sam, has 0" and "Sam, has 1" when a pupil is handed over, with no phone number to tell them apart.
9. **No screen lets a tick's maker take it back after a handover,** though rule 4 and the server allow it. Bo ticks Ava and Cy accepts her. Her page tells Bo "Ticked in roll 1 by you", but only Cy has a box.

### What else I tried

These all behaved.
- On the built server: a stranger and a visitor; accepting raced against withdrawing, for 500 pupils; eight changes of name at once; a sign-out repeated after its take-back and a restart; a kill during a roll; a journal cut short, which it refuses to start on; and ADMIN_EMAIL set to a member's address.
- At full size: 500 pupils ticked in each of 100 rolls. The board then took 15 ms, a restart 0.5 s, and deleting the trip 1.5 s.
- On the page: a tick and its undoing over a late, lost or repeated request; a sign-out with no signal; open forms while their adult was renamed or left; a reload while typing a name; joining while invited; odd phone numbers and pastes; and random presses by three adults.
- Double taps on "Sign out" and "Decline", with touch input in Chromium. The second is dropped within half a second. A scene's `pointer_down` and `pointer_up` get past that guard, so they show a bug that isn't there.

I didn't try a full disk, real mail, or data from an earlier release.
