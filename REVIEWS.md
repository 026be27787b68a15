# Reviews

The owner has answered both of these. Each bug and question is either fixed, or is under "Limits" in
README.md.

## January 9, 2027, of commit 995e9f1

I read the rules and the screens, and drove the built page in Chromium at 09:00 on Monday, March 1,
2027. I found three bugs, none of them in calling off a day.

These all went right:

- 300 generated books, with night shifts, days away, teachers' limits and groups that meet twice a
  day. A separate model agreed with 1,583 bookings, 418 extra sessions and 598 days called off, each
  day with its question, Undo and Redo.
- Calling off the same day in two tabs, and double clicks on Book, Cancel booking and Add and book.
- Replacing the book and getting it back, and backups that are empty, cut short or too new.
- A full or unreadable store, odd names, limits and addresses, Toronto's time, and the Timetable on a
  phone's screen.

### Bugs, worst first

**1. Typing a name under "Add someone else who came" marks other people present.**

- Input: in the made-up company, press **Take attendance** (Cèdre, Fri Feb 26). Tab to "Add someone
  else who came…", type `Mei`, and save. This was on Linux, with the list closed.
- Right: only Mei Tanaka is added. Attendance credits those who were there, and nobody else.
- Seen: Marcus Reid is added too, at the `M`, and ticked. Both show on the sheet, but nothing points
  him out. Once it's saved, he has completed unit 7, and that gap and its make-up are gone. Likewise,
  pressing Down three times to look through the list marks Amir Haddad, Fatima Rahman and Hannah Clarke
  present.

**2. A group that starts partway through the course is said to repeat the units before its start.**

- Input: eight units with no prerequisites. Érable has taught units 1–7 and plans 8 on Mar 2. Its
  member Ana attended 1–4 and missed 5–7. Bouleau has free places and has had no lesson yet. It plans
  5, 6, 7 and 8 on Mar 3, 5, 10 and 12, within Ana's shifts. Its member Cam already knew 1–4.
- Right: in Bouleau, Ana would repeat nothing and miss nothing, so it's her best fit. Its lessons run
  to the end of the course, and teach just what she lacks. SPEC.md compares transfers "by the units
  they'd repeat or miss".
- Seen: Bouleau's row says "Would repeat 1 2 3 4", with no "Best fit". Catch-up says "No other group
  would suit them better". Cam is also said to repeat 1–4 by staying in Bouleau. The claim about
  repeats allows this answer.

**3. Mistyping a session's date throws away its unsaved attendance sheet, without asking.**

- Input: in the made-up company, press **Take attendance** and untick Tuan Pham. Press **Edit**, change
  the date from Feb 26 to Mar 26, and save. Then press Undo, or edit the date back.
- Right: Tuan is still unticked, or the page asks first. README.md says "A sheet keeps what's been
  entered while the book changes", and that leaving a half-filled one asks.
- Seen: nothing is asked. The sheet comes back with Tuan ticked, and offers "Credit for 4 learners".

### For the owner to decide

I saw each of these. The rules allow them, but they could hurt someone.

1. **Should the page say when calling off leaves units unplanned?** Érable has only unit 2 on Mar 2 and
   unit 3 on Mar 4 left. Call off both days. Neither question mentions a unit, the two are never taught,
   and Catch-up says "Nobody has a unit to make up".
2. **Should a day that's called off be kept clear of proposals?** Call off Tue Mar 2 in the made-up
   company, and both extra sessions are proposed for that same day. That's as the ticket asks, but it
   takes a day away for every teacher to stop it, and the question doesn't say so.
3. **Are the units before a group's start "missed"?** With bug 2's Bouleau, take someone who has
   completed nothing and missed 1–3. Bouleau is their "Best fit", where "they'd miss nothing". After the
   move they have no gap, and units 1–4 stay "Still to come", though no lesson of theirs has them.
4. **May "Teach it next" drop the second half of a unit?** A lesson plans units 1 and 2, and teaches 1.
   The next two plan 1 again, and 3. The button makes those 2 and 3, and says only that plans were moved
   back. Ben, who was absent, goes from "Their own group has it again" to "No session fits".
5. **Should removing a group warn of its guests' bookings?** It says "Its planned lessons go too", and a
   guest's booking goes unmentioned. Delete and Call off both warn.
6. **How long should a lesson with no attendance count as a prerequisite?** One from January 19 still
   lets a make-up be suggested for the unit that needs it. The only sign is the usual notice to take
   attendance.
7. **How large may a book be?** These are test/large_book.py's books, scaled up. One booking on Catch-up
   took 0.4 s with 150 learners and 600 sessions, and 2.5 s with 300 and 1,200. With 500 learners, 3,000
   sessions and 5,495 gaps, it froze the page for 23 s.

## January 9, 2027, a second review, of commit e35dd37

The code is as it was for the review above, so its bugs and questions stand, and aren't repeated. I
looked at the forms, the unit picker, transfers, and rules that meet over several edits. I drove the
built page in Chromium, starting at 09:00 on Monday, March 1, 2027, and found four more bugs.

These all went right:

- About 7,400 random clicks and entries, which saved 587 changes as the days went by. Nothing
  panicked, and the screens matched a freshly opened tab. In four checks the address bar lagged behind
  the screen. That also happens after about 80 quick moves between screens, and it catches up.
- Undo in a tab that was frozen, or came back by Back, after another tab had saved. A page left open
  over a session's start, and over midnight.
- Dates and times typed key by key, a five-digit year, accents in teachers' names, dragging units,
  the register's search and Team filter, and the invitation's text.
- Double clicks on Save, Save attendance, Move them and Teach it next. The register, a learner's page
  and their form on a phone's screen.
- A new hire who lacks most of the course, among 150 learners. Their page opened in 0.25 s with 40
  units, 1.2 s with 80, and 4 s with 120.

### Bugs, worst first

**1. Pushing back two lessons, the older first, plans a unit before its prerequisite.**

- Input: five units, each needing the one before. Érable, with Ana and Ben, has had unit 1. It planned
  unit 2 on Feb 23 and unit 3 on Feb 25. It plans 4 on Mar 2, 5 on Mar 4, and nothing on Mar 9 and 11.
  Take both February sheets, with only unit 1 taught. Then press **Teach it next, and push the rest
  back** on Feb 23, and then on Feb 25.
- Right: the four March lessons plan 2, 3, 4 and 5, as they do if Feb 25 is pressed first. The group
  only fell two lessons behind, and unit 3 needs unit 2.
- Seen: they plan 3, 2, 4 and 5, and the page says only that the plans were moved back. Ana and Ben,
  who missed no lesson, each have a gap that's "Arranged, but after it's needed", and an extra session
  is proposed for them. The plans come out the same if Feb 23 is called off as a storm day, and then
  Feb 25 is pushed back.

**2. A unit that's typed but not picked is dropped without a word, and Enter can save the sheet.**

- Input: in the made-up company, press **Take attendance**. Under "Units actually taught", which says
  "Type a number or a title", type `8`. Press Tab, and then **Save attendance**.
- Right: unit 8 is credited, or the page says that it hasn't been picked. SPEC.md credits "the units
  actually taught that day".
- Seen: "Attendance saved", with `8` still in the field. Only unit 7 is credited. The line above the
  button, "Credit for 4 learners", is the one sign of that.
- Likewise, type `pause café`, `unit 6`, or the `7` that's already there, and press Enter to pick it.
  Nothing matches, and the whole sheet is saved at once, with unit 7 and everyone present.
- In **Add sessions**, choose Mar 16, type `9` under "Units planned", press Tab and choose Tue. Save adds
  13 lessons, an empty one and then units 1–12, where four were meant, for units 9–12.

**3. A booking that another one rests on is said to no longer work, with a button to cancel it.**

- Input: unit 2 needs unit 1. Érable plans them on Mar 9 and 11, and Bouleau on Mar 2 and 4. Ana, in
  Érable, is away Mar 8–12. Book her two suggested places. Then change her time away to Mar 10–12.
- Right: the Mar 2 booking isn't flagged, or the flag says that Mar 4 needs it. It still works, and the
  page itself counts it as the prerequisite for her only make-up of unit 2.
- Seen: "Ana's booking no longer works. Bouleau, Tue Mar 2, 13:00–14:00. Doesn't fill a gap." Pressing
  its **Cancel booking** asks nothing. Mar 4 is then flagged "Needs unit 1 first", and unit 2 reads "No
  session fits". Her page offers no way to book Mar 2 again, so only Undo brings it back.

**4. A session can't end at midnight.**

- Input: in **Add sessions**, enter 23:00 to 00:00, the last hour of Noah Williams's shift.
- Right: it's added. README.md rules out only a session that runs *past* midnight, and a shift can end
  at 00:00.
- Seen: "The session has to end after it starts." Ending it at 23:59 works.

### For the owner to decide

I saw each of these. The rules allow them, but they could hurt someone.

1. **Should a guest who lost their place start out ticked?** Ana's booking is flagged "No free place".
   Once the lesson starts, that flag goes, and the sheet has her present, with no warning. Saving it as
   it stands would credit her. The sheet offers "Credit for 3 learners" in a group of two places.
2. **Should a move warn that it takes a guest's place?** That's how Ana lost hers. Bouleau was Ben's
   "Best fit", and the question said only "They keep every unit that they've completed". Her flag is on
   Catch-up, and not on the page where he was moved.
3. **Should the comparison of groups count lessons that await attendance?** Ana missed unit 1, and her
   lessons on 2 and 3 have no attendance yet. Staying supposes that she had them, but Bouleau, which is
   about to start at unit 1, is her "Best fit" with no repeats. Once both sheets are saved as planned,
   she'd repeat 2 and 3 there, and it's no longer recommended.
4. **Should correcting a past lesson's teacher cost its sheet?** The attendance has to be cleared
   first, and the new sheet starts with everyone present. On Érable's Feb 25, Marcus Reid goes from
   absent to ticked. The question mentions only the units that are taken back.
5. **Should a typed number pick that unit first?** If unit 1 is "Les nombres de 1 à 20", `2` and Enter
   pick unit 1. In the made-up company, `1` and Enter pick unit 10 if unit 1 is already chosen.
6. **Where should a run start if its first lesson is a review?** Érable already has all 12 units taught
   or planned, and such a run plans all 12 again. The preview gives a count and a date, but no units.
7. **May two learners have the same name?** A second Wei Zhang is accepted, and "Add someone else who
   came" lists both with no group or team, so the wrong one could be credited.
