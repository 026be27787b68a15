# Reviews

## January 9, 2027, of commit 995e9f1

I read the rules and the screens, and drove the built page in Chromium at 09:00 on Monday, March 1,
2027. I found three bugs, none of them in calling off a day.

These all went right:

- 300 generated books, with night shifts, days away, teachers' limits and groups that meet twice a
  day. A separate model agreed with 1,583 bookings, 418 extra sessions and 598 days called off, each
  day with its question, Undo and Redo.
- Calling off the same day in two tabs, and double clicks on Book, Cancel booking and Add and book.
- Replacing the book and getting it back, and backups that are empty, cut short or too new.
- A full or unreadable store, odd names, limits and addresses, Toronto's time, and the Timetable on a
  phone's screen.

### Bugs, worst first

**1. Typing a name under "Add someone else who came" marks other people present.**

- Input: in the made-up company, press **Take attendance** (Cèdre, Fri Feb 26). Tab to "Add someone
  else who came…", type `Mei`, and save. This was on Linux, with the list closed.
- Right: only Mei Tanaka is added. Attendance credits those who were there, and nobody else.
- Seen: Marcus Reid is added too, at the `M`, and ticked. Both show on the sheet, but nothing points
  him out. Once it's saved, he has completed unit 7, and that gap and its make-up are gone. Likewise,
  pressing Down three times to look through the list marks Amir Haddad, Fatima Rahman and Hannah Clarke
  present.

**2. A group that starts partway through the course is said to repeat the units before its start.**

- Input: eight units with no prerequisites. Érable has taught units 1–7 and plans 8 on Mar 2. Its
  member Ana attended 1–4 and missed 5–7. Bouleau has free places and has had no lesson yet. It plans
  5, 6, 7 and 8 on Mar 3, 5, 10 and 12, within Ana's shifts. Its member Cam already knew 1–4.
- Right: in Bouleau, Ana would repeat nothing and miss nothing, so it's her best fit. Its lessons run
  to the end of the course, and teach just what she lacks. SPEC.md compares transfers "by the units
  they'd repeat or miss".
- Seen: Bouleau's row says "Would repeat 1 2 3 4", with no "Best fit". Catch-up says "No other group
  would suit them better". Cam is also said to repeat 1–4 by staying in Bouleau. The claim about
  repeats allows this answer.

**3. Mistyping a session's date throws away its unsaved attendance sheet, without asking.**

- Input: in the made-up company, press **Take attendance** and untick Tuan Pham. Press **Edit**, change
  the date from Feb 26 to Mar 26, and save. Then press Undo, or edit the date back.
- Right: Tuan is still unticked, or the page asks first. README.md says "A sheet keeps what's been
  entered while the book changes", and that leaving a half-filled one asks.
- Seen: nothing is asked. The sheet comes back with Tuan ticked, and offers "Credit for 4 learners".

### For the owner to decide

I saw each of these. The rules allow them, but they could hurt someone.

1. **Should the page say when calling off leaves units unplanned?** Érable has only unit 2 on Mar 2 and
   unit 3 on Mar 4 left. Call off both days. Neither question mentions a unit, the two are never taught,
   and Catch-up says "Nobody has a unit to make up".
2. **Should a day that's called off be kept clear of proposals?** Call off Tue Mar 2 in the made-up
   company, and both extra sessions are proposed for that same day. That's as the ticket asks, but it
   takes a day away for every teacher to stop it, and the question doesn't say so.
3. **Are the units before a group's start "missed"?** With bug 2's Bouleau, take someone who has
   completed nothing and missed 1–3. Bouleau is their "Best fit", where "they'd miss nothing". After the
   move they have no gap, and units 1–4 stay "Still to come", though no lesson of theirs has them.
4. **May "Teach it next" drop the second half of a unit?** A lesson plans units 1 and 2, and teaches 1.
   The next two plan 1 again, and 3. The button makes those 2 and 3, and says only that plans were moved
   back. Ben, who was absent, goes from "Their own group has it again" to "No session fits".
5. **Should removing a group warn of its guests' bookings?** It says "Its planned lessons go too", and a
   guest's booking goes unmentioned. Delete and Call off both warn.
6. **How long should a lesson with no attendance count as a prerequisite?** One from January 19 still
   lets a make-up be suggested for the unit that needs it. The only sign is the usual notice to take
   attendance.
7. **How large may a book be?** These are test/large_book.py's books, scaled up. One booking on Catch-up
   took 0.4 s with 150 learners and 600 sessions, and 2.5 s with 300 and 1,200. With 500 learners, 3,000
   sessions and 5,495 gaps, it froze the page for 23 s.
