# Notes

These are the app's rules. [README.md](README.md) has its limits, and says what's proved and what's tested.

## Rules that always hold
1. Every pupil on the list has exactly one responsible adult, who is on the trip.
2. A pupil's adult changes only when the receiver accepts a handover that is still open. Offering, declining and withdrawing move nobody. Not even an organizer can move a pupil in any other way.
3. A pupil is in at most one handover. Only their adult or an organizer can offer it, and only to another adult on the trip. Only those people and the receiver can end it.
4. A pupil is ticked only during the roll that the tick is for, and only by whoever is responsible for them at that moment. While the roll is open, the tick can be taken back, but only by whoever made it or by the pupil's present adult.
5. A roll is complete only when every pupil on the list has been ticked since it began. It begins with nobody ticked, its start is never rewritten, and its number is never used again. However it ends, it's complete if everyone was ticked, and otherwise it keeps the names of exactly those who weren't.
6. Nobody is taken off the list or signed out during a roll, or, short of deleting the trip, in the middle of a handover.
7. A roll that has ended never changes, and nor does the log. They go only when the whole trip is deleted. Each entry is in its maker's name and says what happened, and every move, tick, tick taken back, rename, removal from the list, change to who may collect a pupil, sign-out and sign-out taken back has one. An entry, a roll and a sign-out keep the names that their adults had then.
8. Only an organizer changes the trip, lets adults in, lists pupils or takes them off, says who may collect them, and calls or ends a roll.
9. A pupil whom the latest roll missed stays in view until the next is called, wherever they're seen or handed meanwhile. No screen says that everyone was ticked in a roll that missed someone.
   - Everyone's "Not yet counted" has each listed pupil with no tick in the latest roll. After them, in name order, is a line for each missed pupil who has since left the list, with who took them off and why, or with their sign-out. Such a line has no phone button, and doesn't add to the heading's number. "Everyone was ticked in the latest roll." shows only when there's nobody of either kind.
   - Their own adult's My group marks them "Not counted in roll 1", in red, and says "1 of yours wasn't counted." or "2 of yours weren't counted."
   - A pupil who was listed after the roll ended, or was at home from its start to its end, wasn't missed. They're under "Not yet counted", and their own page says "Not counted in roll 1", but My group doesn't mark them.
10. Only someone whom the school allows can start a trip. That's whoever ORGANIZERS names, and the site's staff and admins.
11. Whatever the record says about one child never comes to be about another. No pupil's name changes once their trip has had a roll called, or once they've ever been offered, seen or signed out. Every other rename is logged, and earlier lines keep the name that they had.
12. A child is signed out only by their own adult, in a way that an organizer allows at that moment.
13. Signing out and taking back never changes a child's adult, or gets them out of an open roll. Only the adult who signed a pupil out, or an organizer, takes that back, and a stale screen never takes back a later sign-out.
14. Only those who may read a pupil's care note see who may collect them. The notes and entries of a pupil who has gone home are kept, and shown to nobody.
15. On Your account, an adult can change only their own name. That never moves a pupil, or alters what anyone may see or do.
16. A pasted line never gives its collectors to the child on another line.
17. A press that has waited on a phone for over a minute never becomes a sighting, even if the phone was locked or its clock is wrong. That covers a tick, an acceptance and "I see them now", but not taking a tick back. Its adult is told that it wasn't saved, or, if a try had already gone out, that it may not have been, and can press again. One that left the phone in time is saved, however long the network holds it up.
18. Someone else's change never turns a tap into a tick of another child. For 0.7 seconds after a change moves the boxes on My group, a press that lands where a box has come or gone does nothing, and its adult is told "That changed just as you pressed it, so nothing was done." No other press is stopped, and a key's press never is.
19. Each kind of person sees and does only this:

| Who | Sees | Does |
|-|-|-|
| A visitor | The sign-in page | Creates an account |
| Anyone with an account | Their own trips. With a trip's link, also its name, date and organizers | Changes their own name. If rule 10 allows, starts a trip, as its organizer. With a link, asks to join |
| A chaperone | The trip's pupils, adults, phone numbers, rolls and log. The care notes, and who may collect, of pupils who are in their care, or are being offered to them | Ticks, offers and signs out their own pupils, takes back their own sign-outs, answers offers made to them, reports seeing any pupil, sets their own phone number, leaves |
| An organizer | All that, every listed pupil's care note and who may collect them, the link, and who is asking to join | All that a chaperone does but leave, and rule 8. Offers any pupil, takes back any sign-out, gives roles, removes adults, deletes the trip |
| The site's staff and admins | Accounts, and nothing of a trip that they aren't on | Start trips, and invite and disable accounts. Admins give the site's roles |

## Other rules

### Trips and their adults
- Every account has the "New trip" button. One that may not start a trip is refused with "This account can't start a trip. To join one, ask its organizer for the link."
- An empty entry in ORGANIZERS, as after a last comma, is skipped, and `anyone` is malformed as part of a list. A built server with no mail settings prints no mail, so there a blank ORGANIZERS means nobody.
- A trip can have several organizers. None can change their own role or leave, so one is always left.
- While a trip has one organizer and at least one other adult, that organizer is told "You're the only organizer. If you can't sign in, nobody can call a roll or hand over your pupils. Make another adult an organizer." It shows on Team, and, except during a roll, on My group with a link to Team.
- An adult can't leave or be removed while they have pupils, or while one is being offered to them.
- Replacing a trip's link stops the old one from working. Those who have already asked stay in the queue.
- A trip's date only sorts the list of trips. Everything works after it, since coaches run late.
- Deleting a trip removes it and all its records for everyone, and is refused during a roll.

### The list of pupils
- "Get the trip ready" shows only while nobody is listed and nobody has gone home.
- "Share out evenly" gives each new pupil to the adult who has the fewest, organizers included.
- Two pupils on the list can't have names that read the same, since a roll couldn't tell them apart.
- A rename is refused for a roll first, then for an offer or a sighting, then for a sign-out, and then for a name that's in use. One that works shows as "Ann renamed Ava to Eve", in the pupil's history and among History's handovers.
- A pupil's description and care note can be edited at any time, and that isn't logged. Nor is a change that only adds spaces around the name.
- Taking a pupil off the list needs a reason, and removes their description, their care note and who may collect them. Their name stays in the log. A pupil who is then listed afresh is a new one.

### Handovers and sightings
- An organizer may offer another adult's pupil even to themselves, so that one flat phone can't strand a group. The log names who offered.
- An offer doesn't run out, but is marked as overdue after five minutes.
- Several pupils can be offered at once, and each is accepted or declined separately.
- A pupil was last seen by whoever last ticked them, accepted them or reported seeing them. A tick that was taken back doesn't count.

### Rolls
- Calling a roll while one is open ends the old one, and everyone is counted afresh.
- A roll needs at least one pupil. One who is listed during a roll, or comes back from a sign-out during it, has to be ticked in it.
- A tick lasts through a handover, and accepting a pupil doesn't tick them.
- Everyone sees at once when the last pupil is ticked, but the roll stays open until an organizer ends it, so that a mistaken last tick can be taken back.
- History shows the newest 20 rolls, with an "Older rolls" link while there are more. Its rolls and its handovers go back separately.

### What people type
- A pupil's or a collector's name loses the spaces around it, and each run of spaces inside it becomes one.
- Two such names read the same if they differ only in case, in their kind of space, apostrophe or hyphen, or in invisible marks. The apostrophes are U+0027, U+0060, U+00B4, U+02BB, U+02BC, U+2018, U+2019 and U+2032, and the hyphens are U+002D, U+2010 to U+2015 and U+2212. Control characters other than spaces and line breaks are invisible marks.
- Wherever pupils or collectors go one to a line, a line ends at a line feed, a carriage return, those two together, a vertical tab, a form feed, U+0085, U+2028 or U+2029. Each counts once in line numbers.
- A form that opens over a screen closes on Cancel or Escape, which drop what was typed. A tap beside it does nothing.
- If what a form edits has been changed elsewhere since the typing began, the form stops once to say so.

### An adult's name
- Anyone who is signed in can change their name on Your account, at any time and with no password, and is told "Your name has been changed." Saving the same name, or another adult's, works too.
- A name that's blank, has only invisible marks or is over 100 characters is refused with "Enter a name of up to 100 characters." Your account first drops spaces of any kind around it, and keeps those inside. Creating an account and inviting someone take it as typed.
- Whatever says how things stand uses the new name at once, and sorts by it. That includes who saw a pupil last and who ticked them in the latest roll, even if that adult has left the trip.
- The filter on Pupils offers each adult on the trip, and stays with the chosen one when their name changes.
- Under a line of History, or of a pupil's history, is "Mum is now called Di Fox." for each of its adults whose name is now different. The change itself adds no line.

### Who may collect
- An entry is a collector's name, or `alone`, in any case, for a child who may leave alone. Empty entries, and those that read the same as an earlier one, are dropped before they're counted.
- On a pupil's page, a new line, a comma or a tab separates entries, so no entry has a comma.
- A paste has lines such as `Ava: Sam Reed, Jo Reed`. The pupil's name ends at the first colon or tab, and later tabs are commas. So a pupil with a colon in their name has to be edited on their own page.
- Each pasted line replaces that pupil's entries, and blank lines are skipped, but are numbered. An unlisted or repeated pupil, a name that fits two pupils, a missing colon or a broken limit refuses the whole paste, with the first bad line's number.
- Any change to the saved entries, even to their order or spelling, is logged as "Ann changed who may collect Ava". It shows in the pupil's history, but not among History's handovers, which a class's paste would bury.

### Going home
- Going home, which My group and Everyone link to, says "1 of 4 gone home", leaving out pupils who were taken off the list, and in the end "All 4 have gone home." or "The only pupil has gone home." Then come one's own pupils, everyone else's with their adult, and those who have gone, newest first.
- A sign-out takes two presses there: the pupil's button, and then one of their entries, under their care note. The choices follow an organizer's changes while they're open. During a roll or a handover, or if nobody is named, the refusal shows in their place.
- From the second press until it's saved or has failed, the pupil has no other choice and no Cancel. Their form and their line on Going home say "Signing Ava out to Sam Reed…" or "Signing Ben out to go home alone…", and the form's Close only hides it. If the server is out of reach, the message begins "Ava wasn't signed out.", and the choices come back.
- It's refused for anyone but the pupil's adult first, then for an open roll, then for a handover, then if nobody is named, and then if the chosen entry has gone.
- It's logged as "Bo signed Ava out to Sam Reed" or "Bo signed Ava out to go home alone", and taking it back as "Ann took back Ava's sign-out". Every adult reads both, on the pupil's page and among History's handovers.
- A pupil who has gone home leaves the list, their group and later rolls. Another pupil may then be given their name, and their adult may leave the trip. Their page has their name, their sign-out and their history.
- Taking a sign-out back asks first, and works even during a roll. The pupil returns with the standing that they had in the latest roll. It's refused first if their adult has left, and then while a listed pupil's name reads the same as theirs, even if an earlier release listed the two together.
