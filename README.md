# Workplace French Catch-Up Book

A register for whoever coordinates a company's French lessons. It records what each group really
taught and who was there, and finds where each person can make up what they missed: in another
group's lesson, at an extra session, or by changing groups.

It's a web page with no server, written in Stet, whose pages are experimental. It has been tried
only in Chromium.

    stet run --watch    # serves it on port 8080
    stet test           # runs the tests, and with --scripts times a large book too
    stet prove          # proves the claims
    stet release        # writes the site to site/dist

Serve site/dist at the top of a site, and answer any unknown path with index.html.

## Using it

A first visit opens on a made-up company. **Start my own book** clears it and lists four steps.

- **Catch-up** shows everyone's gaps, with a session to book or a choice to make, and extra sessions
  that would help two or more people.
- **Timetable** schedules one lesson or a whole run. Open a session to take its attendance. If it
  didn't get to what was planned, one button pushes the group's later plans back. **Call off** deletes
  a day's sessions, as for a snowstorm, and does the same for each group that met.
- **Learners** is the register. A learner's page lists every session that teaches a gap, or why it
  won't do, draws their next two weeks over their shifts, and compares the groups they could join.
- **Teachers** holds each teacher's hours, days away and limit. It shows their coming sessions, and
  their extra time this week and next, marked if it's over the limit.
- **Groups** and **Units** hold the places, the teaching order and the prerequisites.

The book is kept in this browser only. The buttons beside the menu undo and redo up to 50 changes,
and download or open a backup. A reload, or a change in another tab, clears what can be undone.
A browser that's killed can lose its last minute of saves. A version of the page from before teachers
can't read a book that this one has saved, so reload any tab that's still open on one.

Leaving a half-filled form or attendance sheet asks first, though Cancel and Escape don't. A sheet
keeps what's been entered while the book changes, so long as its session stays in the past. A form
won't save over a record that another tab has changed since it opened.

## Picking units and people

- While a field for choosing units holds **unpicked text**, its form or sheet doesn't save. It says
  "Pick a unit from the list, or clear what you typed", and keeps what's been entered. That text counts
  as half-filled, and spaces alone don't count as text.
- If the text is **a unit's number**, Enter picks that unit. It picks nothing if the unit is already
  chosen, or can't be a prerequisite. With other text, Enter picks what's highlighted in the list.
- A field that has just been cleared lists nothing until it's clicked or an arrow is pressed.
- **Add someone else who came** adds a person only when they're clicked, tapped, or highlighted and
  confirmed with Enter. Names that begin with what's typed come first. Enter in that field never saves
  the sheet, and Save attendance goes ahead without a name that was typed but not confirmed.

This must always hold: typing never credits a person or a unit that wasn't picked, and a typed unit is
never dropped without a word.

## When a session fits

- A session **fits a learner's shifts** if it's during them, or outside them. That's chosen for each
  learner, and the default is during.
- A **day away** covers that whole day, and to its end any shift of theirs that starts on it. They're
  away for a session if any minute of it is covered, whether it's their own lesson, a booking or an
  extra session. Their two-week chart shows those hours as away. A shift that's entered as starting
  at 00:00 belongs to that new day, even if it follows another with no break.
- A make-up is **in time** if it's before the next lesson of the learner's own group that builds on
  the unit, directly or through other units that they lack. If there's no such lesson, any date will do.
- A unit and its prerequisite can be made up in one session, since a session is taken to teach its
  units in the course's order.

A gap is **unmet** if it has no suggestion, and is arranged too late or not at all. It **needs a
choice** if some session would fill it in time by the usual rules for a make-up, leaving aside what's
merely suggested. A prerequisite counts if it's completed, or if its session comes first or is the
same: one that's arranged, one that's suggested, or the one that's shown because it needs a choice
itself. The gap shows the earliest such session, with the first reason that applies:

1. "Needs unit 4 first", for the first prerequisite in the course that needs a choice, and isn't
   already arranged by the time of this session.
2. "Place suggested to Priya Nair", if all its free places are suggested to others. They're all
   named, alphabetically.
3. "Clashes with another suggestion", if it overlaps one of this learner's own.
4. "Needs unit 4 first", for a prerequisite that's only suggested so far, as when the learner has
   already booked the session that builds on it.
5. "Has a free place, but isn't suggested", in the rare case that the suggestions passed it over.

Under that, a gap that's arranged too late says "Also arranged, but after it's needed", and links to
the late session.

These gaps have their own square and their own count in the tally. They still get extra sessions, and
booking the suggestions never books them. Any other unmet gap counts as having nothing in time. It
reads "Arranged, but after it's needed", "No session fits in time", or "No session fits" if it has no
deadline.

## Bookings that are flagged

A coming booking that fills no gap is **flagged,** with a button to cancel it. But a working one isn't
flagged while one of that learner's unflagged bookings or suggestions would lose a prerequisite
without it, directly or by way of other bookings.

- Only the prerequisites of the unit that's being made up count, and not those of others that the
  session happens to teach. An extra session counts once it's booked.
- If two bookings give the same prerequisite, both are flagged until one is canceled.
- A learner's invitation lists all of their coming bookings that aren't flagged.

## A group that starts partway

A group's **start** is the earliest unit in the course that it has taught or plans. A group with
nothing taught or planned has none. When groups are compared, the units before the start are never
repeats. Each is a gap for a member who lacks it, with the usual deadline, make-ups and extra sessions,
and it counts under "Would miss".

**If you begin a book mid-course,** put each learner's earlier units under "Units they already knew".
Otherwise they all show as gaps.

This must always hold: a unit that someone lacks from before their group's start is a gap.

## Teachers

- Each has a unique **name**. Two that differ only in capitals are the same name.
- Their **hours** and days away work like a learner's shifts. With no hours, any hour will do.
- Their **limit** is on time in extra sessions from Monday to Sunday, past ones included. It's whole
  hours from 0, or blank for none.
- Each group and each session has one teacher, or none. A new lesson starts with its group's, and can
  be given a substitute. A teacher who has a group or a session, even a past one, can't be removed.
- Changing a group's teacher **hands over** those of its lessons that haven't started and had the old
  one, or had none if the group had none.
- Adding a session, or changing its time or its teacher, is **refused** if it would overlap another of
  that teacher's. One such lesson refuses a whole run or handover. Back to back is fine.
- Hours, days away and limits refuse nothing that's entered. Catch-up **flags** each coming session
  whose teacher "is away", "doesn't work then" or "has another session then", with the first of those
  that applies. The session still counts for make-ups and deadlines. With more than three flags, it
  shows the earliest three, and "Show all 49" opens the rest until you leave the screen.
- In an **older book or backup**, each different teacher's name becomes a teacher with no hours or
  limit, who has all of those groups' lessons, even two at once. Its extra sessions have none.

These must always hold:

- No edit gives a teacher two sessions at once that they didn't already have.
- All the proposals can be accepted together, and none then has a teacher who's away, not working,
  busy or over their limit.
- No change to the teachers, or to who teaches, alters attendance, a completed unit or a booking.

## Falling back

"Teach it next" and calling off a day both have a group **fall back a lesson.** What the lesson left
out, and no other lesson of the group has, goes to a later lesson. That one's plan goes to the one
after, and so on.

- It goes to the next lesson, unless it needs units that the group hasn't taught, directly or through
  other untaught ones. Then it **waits** until after the first later lesson, if any, that plans each.
  If that's the last lesson, it joins that plan. The lessons that it waits for keep their plans.
- It also waits until after any lesson that planned one of those and was recorded without it. That
  only matters while an older lesson still has no attendance.
- Units that are left out together stay together. If waiting would put one of them behind a unit that
  needs it, in that same sense, they all go next.
- A lesson that planned nothing takes what comes, and the later ones stay as they are. The last lesson
  keeps its own plan as well. With no later lesson, the units are left unplanned.
- A lesson whose attendance has been taken "has" what it taught. It keeps its plan, and is passed over.

This must always hold: a group that only falls behind, a unit a lesson, keeps its prerequisites in
order, whichever lesson is dealt with first.

## Calling off a day

Each day that has sessions, past or coming, has a **Call off** button. It asks first, and says how many
sessions and bookings would go. The day's sessions are then deleted, extra ones included, with their
bookings.

- **A session whose attendance has been taken stays,** since deleting it would erase completed units.
  The question leaves it out of its counts, and says that it stays. If the day has no other session,
  the button only says to clear the attendance first.
- Each group falls back a lesson, as above. If it met twice that day, its lessons are taken in turn,
  from the earlier.
- An extra session's unit goes nowhere. Bookings on other days stay, and are flagged if they stop
  working. The day isn't marked as closed.
- If another tab changes that day's sessions while the question is open, agreeing is refused.

These must always hold:

- Whatever a group planned for a later day is still planned for one of its lessons.
- On other days, calling off changes nothing but the later plans of the groups that lost a lesson.
- One Undo takes it all back.

## Extra sessions

An unmet gap gets an **extra session** of an hour, in the two weeks from tomorrow, with two spare
places. It starts on the hour or the half hour.

- Once the book has a teacher, an hour is **possible** only if some teacher can give all of it: within
  their hours, not away, with no other session or proposal then, and within their limit, counting
  proposals. It goes to the one with the least extra time that week, counting proposals, and then
  alphabetically.
- For each unit, the **usual hours** are tried first: weekdays, starting from 07:00 to 19:00.
- Whoever gets no proposal from those, not even a late one, and takes lessons during their shifts, is
  then tried at all the other hours, starting at 22:30 at the latest. Only such people are listed on
  these proposals, whose cards say "Outside the usual hours".
- Someone with nothing arranged can be offered a late one. Someone who has the unit arranged is
  offered only one that's in time, and doesn't count toward picking any other hour.
- A unit's best hour is the possible one that gives the most help, where someone counts double if it's
  in time for them. Ties go to one within 09:00–17:00, then one with no other session, and then the
  earliest.
- Proposals are made **one at a time**, from the units' best hours. First comes one for two or more
  people, then the one that's in time for the most people who have a deadline, then the most help, and
  then the earlier unit. They're shown with the largest first, and then in the course's order.
- An unmet gap that's left with no proposal, though some hour would do but for the teachers, also says
  "No teacher is free for an extra session".
- Accepting one cancels nothing. A late booking that's no longer needed is flagged.
- The page doesn't know when rooms are free.

## The rules, and what's proved

The rules are in site/src/rules. The ones below are proved for every book, with three limits:

- The proofs stop at the rules' answers. What the screens and forms ask, show and save is only tested.
- Undo and opening a backup replace the whole book, so they can take back a completed unit, or bring
  back a teacher's clash.
- The proofs about advice take some answers as given, such as a gap's exact deadline, and which units
  a booking gives. Those are under "Only tested".

### Completed units

- **Attendance credits what was taught.** A learner has completed a unit exactly if they were present
  at a session recorded as teaching it, or are marked as having known it already. Taking attendance
  credits those units to those people and to nobody else, whatever was planned.
- **Changing groups never erases a completed unit,** or adds one. Nor does any change to the units,
  the groups, the timetable or the bookings. A unit that someone has completed stays in the course.
- **One record doesn't disturb another.** Adding, editing or removing a learner changes nobody else's
  completed units. Clearing a session's attendance changes no other session. Adding a unit leaves the
  others as they were.
- **A new learner or unit starts with nothing.** Nobody has completed a new unit. A new learner has
  completed only what they're marked as knowing. Of the sessions already in the book, they're expected
  only at their group's coming lessons.

### Gaps and make-ups

- **No learner or missed unit is left out.** Each learner is in the advice once. A unit that they lack
  is a gap if their group has taught it, starts after it, or plans it only for when they can't come. A
  completed unit is never a gap.
- **A deadline is a coming lesson of the learner's own,** and one that they can come to. It's no later
  than the first such lesson that teaches them something new which needs the missing unit. Nor is it
  later than the deadline of another gap that needs that unit.
- **A suggested make-up fits.** Its session hasn't started, plans the unit and meets the deadline.
  Every minute of it fits the learner's shifts, night shifts included. It clashes with none of their
  bookings, their other suggestions, or the lessons of their own that they can come to.
- **A suggested make-up comes after its prerequisites.** Each is completed, or is planned for the same
  session or an earlier one that the learner can count on. That's a lesson of their own that they can
  come to, or a booking or suggestion where they fit, have a place and are ready for the unit. A past
  session counts as planned until its attendance is taken.
- **A suggested make-up has a free place.** No session is suggested to more people than it has free
  places.
- **A gap that could be booked in time never counts as having nothing in time.** That holds even if
  it's arranged for later, someone else wants the place, or a prerequisite is only suggested so far.
- **A gap needs a choice only if** the session that's shown would fill it in time, it has no
  suggestion, and the first session that's arranged for it, if any, is too late.
- **Nothing is suggested, proposed or booked on a learner's day away,** or in a shift that starts on
  one. A booking stays if the day away is entered afterward, or if its session is moved there.

### Bookings

- **A booking is made exactly if** all of these hold, and there's no other way to add a guest:
  - The session hasn't started, plans the unit, has a free place and doesn't already expect the learner.
  - It fits their shifts and days away.
  - It clashes with none of their bookings, or the lessons of their own that they can come to.
  - It comes after the unit's prerequisites.
- **Canceling a booking or removing a learner drops nobody else's booking.** A transfer drops only the
  learner's own, in their new group's coming lessons.
- **An edited lesson keeps its guests,** except those who are members of its group at its new time. If
  only its teacher changes, it keeps them all.

### Extra sessions and teachers

- **A proposed extra session fits everyone on it.** It's still to come, and is for an unmet gap of
  theirs. It fits their shifts, and comes after prerequisites that are completed or arranged. It clashes
  with none of their bookings, suggestions or other proposals, or the lessons of their own that they can
  come to. Accepting it adds a session with just those guests, and with its teacher.
- **A proposal may be late, but not for someone who already has the unit arranged.** Someone who takes
  lessons outside their shifts is offered only the usual hours.
- **The teachers can give all the proposals together.** Each is within its teacher's hours, off their
  days away, and clear of their sessions and their other proposals. In that week, their extra sessions
  and proposals add up to no more than their limit.
- **No edit gives a teacher two sessions at once,** unless they already had those two at those times.
- **A teacher's hours, days away and limit never refuse a session that you enter yourself.** Nor does a
  clash that they already have refuse a change of room or plan. That the form refuses nothing more is
  only tested.
- **A session's flag gives the first reason that applies,** and it has no flag only if none does.
- **No change to the teachers, or to who teaches, alters attendance, a completed unit or a booking.**
  A handover changes just the group's lessons that haven't started and had its old teacher. Removing a
  teacher leaves no group or session that names them.

### The timetable and transfers

- **Adding or editing a lesson is refused if it would overlap one that its group already has.**
- **Pushing plans back changes no session but the group's later lessons,** and only their plans. Each
  unit that they planned is still planned for one of them, unless the lesson that fell behind taught it.
- **Calling off a day deletes exactly that day's sessions whose attendance hasn't been taken,** and
  erases no completed unit. The only other change is to the plans of the groups that lost a lesson, in
  lessons on later days that have no attendance yet.
- **Calling off a day loses nothing that a group planned for a later day.** The day's own units are
  kept too, planned or taught in another of the group's lessons, as long as it has a lesson on a later
  day with no attendance yet.
- **A transfer's repeats include each completed unit that the group's coming lessons plan.** They
  include no other unit that the group has taught or planned, and none that isn't completed.
- **A unit from before a group's start is never a repeat,** and counts as missed there exactly if it
  isn't completed. That a later unit which is in none of the group's lessons is a repeat, unless the
  group builds on it, is only tested.

### Checked as the page runs

- A unit comes after its prerequisites in the course, so they can't go round in a circle. That's
  checked on every change to the units, and when a saved book or a backup is opened. It's proved that
  the check can't be skipped.
- The search for extra sessions checks each hour that it picks. If no learner could use it, or no
  teacher could give it, the search stops with an error and proposes nothing.

### Only tested

- That make-ups and extra sessions are found when they exist, and which ones are chosen. Extra
  sessions are compared with a plain model, on generated crews and teachers that work around the
  clock. That covers their order, who teaches each, and which gaps say that no teacher is free.
- That a unit which a group only builds on is a gap, and that nothing else is called one. Also that a
  deadline is never too early, and isn't too late when it comes through a unit that isn't a gap. These
  are compared with a plain model, on generated books with transfers, leave and stale bookings.
- Which group someone was in on a given day, which week a day is in, and that a teacher's hours are
  read as a learner's shifts are.
- That a booking which still works counts as a prerequisite. Which bookings are flagged is checked
  against really canceling each one, on generated books.
- That everyone's suggestions and extra sessions can be booked together, and then fill their gaps,
  and that no place is suggested for a gap which an existing booking would then fill.
- That a gap needs a choice when its prerequisite does, and which session and reason are shown.
- That Catch-up looks at every coming session for a flag, that teachers' names are unique, and what an
  older book turns into.
- The rest of the comparison of groups, which is checked against real transfers.
- Which units a lesson left out, and which lesson gets which plan when plans are pushed back or a day
  is called off. Calling off is compared with a plain model, which also checks the order of the sessions
  that are left. The question's counts, and that one Undo takes it all back, have page tests.
- That a group which only falls behind keeps its prerequisites in order. Generated groups have their
  lessons recorded, pushed back and called off in any order.
- Everything that the screens show and do, including saving, Undo and backups. Drawn keys are pressed
  in the sheet's fields for units and people, and each form is tried with unpicked text.

## Other things that it decides

- A **gap** is a unit that the learner lacks, and that their group has taught, starts after, builds on
  without teaching first, or plans only for when they can't come.
- A lesson whose attendance hasn't been taken credits nothing. Until it's taken, suggestions suppose
  that it went as planned for those who could come, going by today's shifts and places.
- A new learner isn't on the sheet of a lesson that had started before they were enrolled, unless
  that lesson is entered after them. So when filling in past weeks, enroll people first.
- Members and guests share a group's places. If the group grows, the guests who were booked last are
  flagged. A booking that stops working is never canceled for you.
- Learners with the fewest choices get scarce places first. That's a rule of thumb, and may not be the
  best sharing. A learner's page lets you book any session that works, even a late one.
- Three gaps is **far behind**. A group is the **best fit** if it has a place, its lessons fit the
  learner's shifts, it leaves fewer gaps, and it adds no more repeats than the gaps it saves. Of
  those, the one with the fewest repeats and gaps together wins.
- A session whose attendance has been taken can't be edited or deleted until that's cleared. That
  goes for its teacher too.
- Choosing another group for a new session resets its teacher to that group's, or to none for an extra
  session. A lesson that overlaps another of its own group is refused for that, whoever teaches it.
- A clash from an older book has to be cleared by a change of time or teacher. Moving one of its
  sessions is refused if it would still overlap.
- Teachers' names are put in alphabetical order without regard to capitals or accents.
- A backup that was edited by hand can hold what the page never writes, such as two lessons of one
  group at once. It's shown as it is, and a guest who isn't in the book still takes up a place.
- Times are the device's own, and shifts repeat weekly.

## Limits

The owner has seen these, and chosen to leave them.

- If the saved book can't be read, the page says so and shows the made-up company. A change to that
  takes the saved book's place, and no screen offers the copy that the browser keeps.
- A session ends by 23:59.
- Moving a session into the future drops its unsaved sheet, without asking.
- Correcting a past lesson's teacher means clearing its attendance, and the new sheet starts over with
  everyone present.
- A guest who has lost their place still starts out ticked on the sheet.
- Two learners can have the same name, and "Add someone else who came" doesn't tell them apart.
- Nothing warns that a move takes a guest's place, that removing a group drops its guests' bookings,
  or that calling off a day leaves units unplanned.
- Extra sessions can be proposed for a day that has been called off.
- "Teach it next" takes a unit that the lesson taught out of the plans that it moves, even if that was
  meant as the unit's second half.
- A lesson with no attendance counts for a prerequisite however old it is. The comparison of groups
  doesn't count its units as repeats.
- A run of sessions that starts with a review plans the whole course, from unit 1.
- **300 learners is slow.** With 1,200 sessions, a booking took 2.5 s to show. With 500 learners and
  3,000 sessions, it took 23 s.

With 150 learners, 40 units, 600 sessions and 845 gaps, a booking took about half a second to show on
the first screen, and 0.8 s on a busy machine, with teachers or without. test/large_book.py times both
on the built page in Chromium. It allows for a slower machine, and fails above 1.5 s, or 3 s for
booking everyone at once. Calling off a day of eight lessons took about 25 ms on the Timetable, and has
the same limit as a booking. Catch-up then took 0.9 s, with 55 bookings flagged, and fails above 3 s.

## Stet's parts

It uses the starter's look, data_table, sortable, Combobox, MultiSelect, dialog, toasts, tooltips,
menus, uploads, avatar and icons. It leaves out tabs, since each screen has its own address. The
timetable and the two-week chart are calendars, with no rows to sort, so they're drawn by hand and not
by data_table. Teachers are cards, as groups are, since each holds lists of its own.
