# Notes

## Open questions
1. Should the server also refuse a sighting that left the page within its minute, but that the network then held up? The page closes that request when the minute is up, but can't while the phone is locked. Refusing it would need the phone's clock to be matched to the server's, and the ticket says that anything sooner is dated by its arrival. So for now it's saved.
2. Should a sign-out be taken back for one of two look-alikes who were listed together, such as 'Alia Khan and ‘Alia Khan? Their names now count as the same, so it's refused while the other is on the list, as it already was for the first release's look-alikes. The ticket leaves that finding as it is.

## Rules that always hold
1. Every pupil on the list has exactly one responsible adult, who is on the trip.
2. A pupil's adult changes only when the receiver accepts a handover that is still open. Offering, declining and withdrawing move nobody. Not even an organizer can move a pupil in any other way.
3. A pupil is in at most one handover. Only their adult or an organizer can offer it, and only to another adult on the trip. Only those people and the receiver can end it.
4. A pupil is ticked only during the roll that the tick is for, and only by whoever is responsible for them at that moment. While the roll is open, the tick can be taken back, but only by whoever made it or by the pupil's present adult.
5. A roll is complete only when every pupil on the list has been ticked since it began. It begins with nobody ticked, its start is never rewritten, and its number is never used again. However it ends, it's complete if everyone was ticked, and otherwise it keeps the names of exactly those who weren't.
6. Nobody is taken off the list or signed out during a roll, or, short of deleting the trip, in the middle of a handover.
7. A roll that has ended never changes, and nor does the log. They go only when the whole trip is deleted. Each entry is in its maker's name and says what happened, and every move, tick, tick taken back, rename, removal from the list, change to who may collect a pupil, sign-out and sign-out taken back has one. An entry, a roll and a sign-out keep the names that their adults had then.
8. Only an organizer changes the trip, lets adults in, lists pupils or takes them off, says who may collect them, and calls or ends a roll.
9. No screen says that everyone was ticked in a roll that missed someone.
10. Every pupil whom the latest roll missed is named on the Everyone screen. Each who is still listed is also marked on their own adult's My group screen.
11. Only someone whom the school allows can start a trip. That's whoever ORGANIZERS names, and the site's staff and admins.
12. Whatever the record says about one child never comes to be about another. No pupil's name changes once their trip has had a roll called, or once they've ever been offered, seen or signed out. Every other rename is logged, and earlier lines keep the name that they had.
13. A child is signed out only by their own adult, in a way that an organizer allows at that moment.
14. Signing out and taking back never changes a child's adult, or gets them out of an open roll. Only the adult who signed a pupil out, or an organizer, takes that back, and a stale screen never takes back a later sign-out.
15. Only those who may read a pupil's care note see who may collect them. The notes and entries of a pupil who has gone home are kept, and shown to nobody.
16. On Your account, an adult can change only their own name. That never moves a pupil, or alters what anyone may see or do.
17. A pasted line never gives its collectors to the child on another line.
18. A press that has waited on a phone for over a minute never becomes a sighting.
19. Someone else's change never turns a tap into a tick of another child.
20. Each kind of person sees and does only this:

| Who | Sees | Does |
|-|-|-|
| A visitor | The sign-in page | Creates an account |
| Anyone with an account | Their own trips. With a trip's link, also its name, date and organizers | Changes their own name. If rule 11 allows, starts a trip, as its organizer. With a link, asks to join |
| A chaperone | The trip's pupils, adults, phone numbers, rolls and log. The care notes, and who may collect, of pupils who are in their care, or are being offered to them | Ticks, offers and signs out their own pupils, takes back their own sign-outs, answers offers made to them, reports seeing any pupil, sets their own phone number, leaves |
| An organizer | All that, every listed pupil's care note and who may collect them, the link, and who is asking to join | All that a chaperone does but leave, and rule 8. Offers any pupil, takes back any sign-out, gives roles, removes adults, deletes the trip |
| The site's staff and admins | Accounts, and nothing of a trip that they aren't on | Start trips, and invite and disable accounts. Admins give the site's roles |

## Other rules
- Someone who may not start a trip still has the "New trip" button, and is refused with "This account can't start a trip. To join one, ask its organizer for the link."
- An empty entry in ORGANIZERS, as after a last comma, is skipped, and `anyone` is malformed as part of a list. A built server with no mail settings prints no mail, so there a blank ORGANIZERS means nobody.
- A trip can have several organizers. None can change their own role or leave, so one is always left.
- Nobody takes over from a trip's only organizer, not even an admin. While a trip has one organizer and at least one other adult, that organizer is told "You're the only organizer. If you can't sign in, nobody can call a roll or hand over your pupils. Make another adult an organizer." It shows on Team, and, except during a roll, on My group with a link to Team. It blocks nothing.
- An adult can't leave or be removed while they have pupils, or while one is being offered to them.
- Replacing a trip's link stops the old one from working. Those who have already asked stay in the queue.
- Calling a roll while one is open ends the old one, and everyone is counted afresh.
- A roll needs at least one pupil. One who is listed during a roll has to be ticked in it, and one who is listed after it shows as not yet counted.
- Everyone sees at once when the last pupil is ticked, but the roll stays open until an organizer ends it, so that a mistaken last tick can be taken back.
- An organizer takes a pupil who is off sick off the list, with a reason. A roll that finds someone absent has to be ended as incomplete first.
- "Not yet counted" shows the pupils on the list who have no tick in the latest roll. After them, in name order, is a line for each pupil whom that roll missed and who has since been taken off, with who did that and why, or signed out, with the sign-out's line. Such a line has no phone button, doesn't add to the heading's number, and goes when the next roll is called.
- Once the latest roll has ended, My group marks each pupil whom it missed with "Not counted in roll 1", in red, and says "1 of yours wasn't counted." or "2 of yours weren't counted." under its heading. The mark moves when a handover is accepted, stays after a sighting, and goes when the next roll is called. A pupil who was listed after the roll ended has none.
- "Everyone was ticked in the latest roll." shows only when that roll missed nobody, and every pupil now on the list has a tick in it.
- An organizer may offer a pupil who is in someone else's care, even to themselves, so that one flat phone can't strand a group. The receiver still has to accept, and the log names who offered.
- Pupils are regrouped only by handovers, even before the day. One who was listed with the wrong adult can also be taken off and listed afresh, as a new pupil, and the log shows that.
- An offer doesn't run out. It stays open until it's accepted, declined or withdrawn, and is marked as overdue after five minutes.
- Several pupils can be offered at once, and each is accepted or declined separately.
- For 0.7 seconds after any change moves the boxes on My group, a press on a place that a box has come to or left does nothing, and its adult is told "That changed just as you pressed it, so nothing was done." The time runs to when the finger lands. A change that moves no box stops no press, and a key's press is never stopped.
- A tick lasts through a handover. Accepting a pupil counts as seeing them, but not as a tick.
- A pupil was last seen by whoever last ticked them, accepted them or reported seeing them. A tick that was taken back doesn't count.
- A tick, an acceptance or "I see them now" that's still waiting on the phone a minute after its press is never sent, even if the phone was locked or its clock is wrong. Its adult is told that it wasn't saved, or, if a try had already gone out, that it may not have been, and can press again. Taking a tick back has no such limit.
- Two pupils on the list can't have the same name, whatever its case, its kind of space, apostrophe or hyphen, or its invisible marks, since a roll couldn't tell them apart. The apostrophes are U+0027, U+0060, U+00B4, U+02BB, U+02BC, U+2018, U+2019 and U+2032, and the hyphens are U+002D, U+2010 to U+2015 and U+2212. Control characters other than spaces and line breaks are invisible marks. Look-alikes whom an earlier release listed stay listed.
- A rename is refused for a roll first, then for an offer or a sighting, then for a sign-out, and then for a name that's in use. One that works shows as "Ann renamed Ava to Eve", in the pupil's history and among History's handovers. It isn't a sighting, and the pupil keeps their adult and their notes.
- A pupil's description and care note can be edited at any time, and that isn't logged. Nor is a change that only adds spaces around the name.
- Wherever pupils or collectors go one to a line, a line ends at a line feed, a carriage return, those two together, a vertical tab, a form feed, U+0085, U+2028 or U+2029. Each counts once in line numbers.
- "Share out evenly" gives each new pupil to the adult who has the fewest, organizers included.
- A trip has at most 500 pupils, counting those who have gone home.
- Taking a pupil off the list removes their description, their care note and who may collect them. Their name stays in the log.
- History shows the newest 20 rolls, with an "Older rolls" link while there are more. Its rolls and its handovers go back separately.
- A form that opens over a screen closes on Cancel or Escape, which drop what was typed. A tap beside it does nothing.
- A trip's date only sorts the list of trips. Everything still works after it, since coaches run late.
- Deleting a trip removes it and all its records for everyone, and is refused during a roll.

### An adult's name
- Anyone who is signed in can change their name on Your account, at any time and with no password, and is told "Your name has been changed." Saving the same name, or another adult's, works too.
- Spaces of any kind around it are dropped before it's counted. One that's blank, has only invisible marks or is over 100 characters is refused with "Enter a name of up to 100 characters." Creating an account and inviting someone refuse such a name too.
- If the name has been changed on another device since they began typing, the form stops once to say so, as the app's other forms do.
- Whatever says how things stand uses the new name at once, and sorts by it. That includes who saw a pupil last and who ticked them in the latest roll, even if that adult has left the trip.
- The filter on Pupils offers each adult on the trip, and stays with the chosen one when their name changes.
- History's lines, "Called by" and a sign-out's line keep the name that the adult had then. Under a line of History, or of a pupil's history, is "Mum is now called Di Fox." for each of its adults whose name is now different. The change itself adds no line.

### Who may collect
- A listed pupil has up to six entries, of up to 60 characters each. An entry is a collector's name, or `alone`, in any case, for a child who may leave alone.
- Entries are tidied as pupils' names are. Empty ones and repeats are dropped before they're counted. A repeat is one that reads the same, as with pupils' names, and the first spelling is kept.
- On a pupil's page, a new line, a comma or a tab separates entries, so no entry has a comma.
- A paste has lines such as `Ava: Sam Reed, Jo Reed`. The pupil's name ends at the first colon or tab, and later tabs are commas. So a pupil with a colon in their name has to be edited on their own page.
- Each pasted line replaces that pupil's entries, and blank lines are skipped, but are numbered. An unlisted or repeated pupil, a missing colon or a broken limit refuses the whole paste, with the first bad line's number. A pupil who has gone home is unlisted. A line is also refused if its name fits two pupils whom an earlier release listed.
- Any change to the saved entries, even to their order or spelling, is logged as "Ann changed who may collect Ava", with the name that the pupil had then. It shows in the pupil's history, but not among History's handovers, which a class's paste would bury.

### Going home
- A sign-out takes two presses on Going home: the pupil's button, and then one of their entries, under their care note. The choices follow an organizer's changes while they're open. During a roll or a handover, or if nobody is named, the refusal shows in their place.
- From the second press until it's saved or has failed, the pupil has no other choice and no Cancel. Their form and their line on Going home say "Signing Ava out to Sam Reed…" or "Signing Ben out to go home alone…", and the form's Close only hides it. If the server is out of reach, the message begins "Ava wasn't signed out.", and the choices come back.
- It's refused for anyone but the pupil's adult first, then for an open roll, then for a handover, then if nobody is named, and then if the chosen entry has gone.
- It's logged as "Bo signed Ava out to Sam Reed" or "Bo signed Ava out to go home alone", and taking it back as "Ann took back Ava's sign-out". Every adult reads both, on the pupil's page and among History's handovers. Neither is a sighting.
- A pupil who has gone home leaves the list, their group and later rolls. Another pupil may then be given their name, and their adult may leave the trip.
- Taking a sign-out back asks first, and works even during a roll. The same pupil returns to the adult who signed them out, and an open roll then needs their tick. It's refused if that adult is no longer on the trip, and then if a listed pupil has the name.
- A pupil who returns has the standing that they had in the latest roll. If it was called and ended while they were at home, they show as one who was listed after it.
- Going home, which My group and Everyone link to, says "1 of 4 gone home", leaving out pupils who were taken off the list, and in the end "All 4 have gone home." or "The only pupil has gone home." Then come one's own pupils, everyone else's with their adult, and those who have gone, newest first.
- The page of a pupil who has gone home has their name, their sign-out and their history.
- "Get the trip ready" shows only while nobody is listed and nobody has gone home.
