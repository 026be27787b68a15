# Workplace French Catch-Up Book

This page is for whoever coordinates a company's French lessons. People miss lessons when work gets
busy, and each group moves through the course at its own pace. The page records what each group
really taught and who was there. Then it finds where each person can make up what they missed: in
another group's lesson, at an extra session, or by changing groups.

## Starting it

It's a web page with no server, written in Stet, whose pages are experimental. It has been tried
only in Chromium.

    stet run --watch    # serves the page on port 8080
    stet test           # runs the tests, and with --scripts times a large book too
    stet prove          # proves the claims
    stet release        # writes the site to site/dist

To publish it, serve site/dist at the top of a site, and answer any unknown path with index.html.

A first visit opens on a made-up company. **Start my own book** clears it, and lists four steps for
setting up yours. If you begin mid-course, put each learner's earlier units under "Units they
already knew", or the page will take them all for missed.

## From attendance to a make-up

This example works on any day, in a fresh made-up company. To get one back, press **Backups** beside
the menu, then **Load the example**, and then **Replace this book**.

1. On **Catch-up**, press **Take attendance**. That opens the sheet for the latest lesson of the
   group Cèdre. It starts out as planned, with unit 7 taught and everyone there.
2. Say that Tuan Pham was absent, by unticking him. The sheet now reads "Credit for 3
   learners: 7. Au téléphone". Press **Save attendance**.
3. Go back to **Catch-up**. Tuan now has a card there, because he has a unit to make up, which is
   called a **gap**. "Au téléphone" is "Needed for unit 11". Beside it is a lesson of the group
   Bouleau, at 13:00–14:00, which is marked "Suggested".
4. Press **Book 1 place** on his card. "Suggested" changes to "Booked".
5. Click his name, and press **Copy invitation** to get a message that you can send him.

Once that lesson has started, Tuan is on its sheet as a guest. Saving the sheet fills his gap.

## The screens

- **Catch-up** shows everyone's gaps, with a session to book or a choice to make, and the extra
  sessions that would help two or more people.
- **Timetable** schedules one lesson or a whole run. Open a session there to take its attendance.
- **Learners** is the register. A learner's page lists every session that teaches one of their gaps,
  and says why if it won't do. It also draws their next two weeks over their shifts, and compares
  the groups that they could join.
- **Teachers** holds each teacher's hours, days away and limit on extra time. It shows their coming
  sessions, and their extra time this week and next, which is marked if it's over the limit.
- **Groups** and **Units** hold the places, the teaching order and the prerequisites.

## The rules

A mark covers what comes before it in its item. *(proved)* means that it holds for every book,
within the bounds under "What's proved", and *(always)* that it must hold whatever else is changed.

### The course, the groups and the timetable

The **course** is a list of **units** in teaching order. A unit's **prerequisites** are the units
that it needs first. Each learner is a **member** of one group. A **session** is one meeting, with
the units that are planned for it. It's either a group's **lesson**, or an **extra session** that
belongs to no group. It's **coming** until it starts. A learner who has a **booking** for a session
is its **guest**.

- A unit comes after its prerequisites in the course, so they can't go round in a circle. A session
  is taken to teach its units in that order, so it can give both a unit and its prerequisite.
- Members and guests share a group's places. If it grows, the guests booked last lose theirs.
- Adding or editing a lesson is refused if it would overlap one that its group already has
  *(proved)*. That's the reason that's given, whoever teaches it.
- An edited lesson keeps its guests, except those who are members of its group at its new time. If
  only its teacher changes, it keeps them all *(proved)*.

### Attendance and completed units

- A learner has **completed** a unit exactly if they were present at a session that's recorded as
  teaching it, or are marked as having known it already. Taking attendance credits those units to
  those people and to nobody else, whatever was planned *(proved)*. Until then, a session credits
  nothing.
- Changing groups never erases a completed unit, or adds one. Nor does any change to the units, the
  groups, the timetable or the bookings. A unit that someone has completed stays in the course
  *(proved)*.
- Adding, editing or removing a learner changes nobody else's completed units. Clearing a session's
  attendance changes no other session. Adding a unit leaves the others as they were *(proved)*.
- Nobody has completed a new unit, and a new learner has completed only what they're marked as
  knowing. Of the sessions already in the book, they're expected only at their group's coming
  lessons *(proved)*. They're on the sheet of a past lesson only if it's entered after them, so when
  you fill in past weeks, enroll people first.
- A session's attendance has to be cleared before it's deleted, edited or given another teacher.

### When a learner can come

- Shifts repeat weekly, and times are the device's own. A session **fits** someone's shifts if every
  minute of it is during them, or if every minute is outside them. That's chosen for each learner,
  and the default is during.
- A **day away** covers that whole day, and to its end any shift of theirs that starts on it.
  They're **away** for a session of any kind if any minute of it is covered, and their two-week
  chart shows those hours as away. A shift that's entered as starting at 00:00 belongs to that new
  day, even if it follows another with no break.
- A learner **can come** to a session if it fits their shifts and they aren't away.

### Gaps and deadlines

A **gap** is a unit that a learner hasn't completed, if their group has taught it, plans it only for
when they can't come, or builds on it without teaching it first. So is one that they lack from
before their group's **start**, the earliest unit in the course that it has taught or plans. A group
with no such unit has no start.

A gap's **deadline** is the next lesson of the learner's own that builds on its unit, directly or
through other units that they lack. A session is **in time** if it's over by then, or is that very
lesson. With no deadline, any date will do.

- The page's advice has each learner once, and never calls a completed unit a gap. It leaves out no
  gap that the group has taught, or plans only for when they can't come *(proved)*.
- It never leaves out a gap from before the group's start *(always, proved)*.
- A deadline is a coming lesson of their own that they can come to. It's no later than the first
  such lesson that teaches them something new which needs the unit, or than the deadline of another
  gap that needs it *(proved)*.

### Bookings and suggestions

A booking **works** if the learner can come, has a place, has no clash, and will have had the unit's
prerequisites. A unit is **arranged** if it's planned for a working booking, or for a lesson of
their own that they can come to. A past session counts as planned until its attendance is taken,
going by today's shifts and places.

A session **suits** a learner for a unit if it hasn't started, it plans the unit, and they can come.
It mustn't clash with their bookings, or with a lesson of their own that they can come to. And each
prerequisite has to be completed, or arranged for that session or an earlier one. For a gap with
nothing arranged in time, the page tries to **suggest** a place at such a session, as a **make-up**.

- A booking is made exactly if the session suits the learner, has a free place and doesn't already
  expect them. There's no other way to add a guest *(proved)*. Their page lets you book any such
  session, even a late one.
- A suggested session is in time and suits the learner, with their other suggestions counted as
  bookings *(proved)*.
- No session is suggested to more people than it has free places *(proved)*. Learners with the
  fewest sessions to choose from get scarce places first. That's a rule of thumb, and may not be the
  best sharing. No place is suggested for a gap that an existing booking would then fill.
- Canceling a booking or removing a learner drops nobody else's booking *(proved)*.

### Flagged bookings

A booking that stops working, as when a day away is entered or its session is moved, is never
canceled for you. A coming one that fills no gap is **flagged**, with a button to cancel it.

- A working booking isn't flagged while one of that learner's unflagged bookings or suggestions
  would lose a prerequisite without it, directly or by way of other bookings.
- Only the prerequisites of the unit that's being made up count, and not those of other units that
  the session happens to teach. An extra session counts once it's booked.
- If two bookings give the same prerequisite, both are flagged until one is canceled.
- A learner's invitation lists all of their coming bookings that aren't flagged.

### Gaps with no suggestion

A gap is **unmet** if it has no suggestion, and is arranged too late or not at all. An unmet gap
**needs a choice** if some session in time has a place and suits the learner, leaving aside the
places and times that are merely suggested. Here a prerequisite can also come from a suggestion, or
from the session that's shown because it needs a choice itself. The gap shows the earliest session
that would do, with the first of these reasons that applies:

1. It says "Needs unit 4 first" for the first prerequisite in the course that needs a choice, and
   isn't already arranged by the time of this session.
2. It says "Place suggested to Priya Nair" if all the free places are suggested to others. They're
   all named, alphabetically.
3. It says "Clashes with another suggestion" if the session overlaps one of this learner's own.
4. It says "Needs unit 4 first" for a prerequisite that's only suggested so far, as when the learner
   has already booked the session that builds on it.
5. It says "Has a free place, but isn't suggested" if the suggestions just passed it over.

Any other unmet gap has **nothing in time**. It reads "Arranged, but after it's needed" or "No
session fits in time", or just "No session fits" if it has no deadline.

- A gap needs a choice only if it's unmet, and the session that's shown would fill it in time. A gap
  that could be booked in time never has nothing in time, even if it's arranged for later, someone
  else wants the place, or a prerequisite is only suggested so far *(proved)*.
- Gaps that need a choice have their own square and their own count in the tally, and booking the
  suggestions never books them. If one is arranged too late, it says "Also arranged, but after it's
  needed" under its reason, and links to the late session.

### Changing groups

A learner with three gaps or more is **far behind**, and Catch-up says whether another group would
suit them. Groups are compared by the completed units that the learner would **repeat** there, and
by the gaps that they would have, which are shown under "Would miss".

- The repeats include each completed unit that the group's coming lessons plan. They include no
  other unit that the group has taught or planned, and none that isn't completed *(proved)*.
- A unit from before the group's start is never a repeat, and counts as missed there exactly if it
  isn't completed *(proved)*. A later completed unit that's in none of the group's lessons is a
  repeat, unless the group builds on it.
- A group can be the **best fit** if it has a place, its lessons fit the learner's shifts, it leaves
  fewer gaps, and it adds no more repeats than the gaps that it saves. Of those groups, the one with
  the fewest repeats and gaps together wins.
- A move drops only the learner's own bookings, in their new group's coming lessons *(proved)*.

### Teachers

Each group and each session has one teacher, or none. A teacher's **hours** and days away work as a
learner's do, except that with no hours, any hour will do. Their **limit** is on their time in extra
sessions from Monday to Sunday, past ones included. It's whole hours from 0, or blank for none.

- Each teacher has a name of their own, and two that differ only in capitals are the same. Names are
  put in alphabetical order without regard to capitals or accents.
- A new lesson starts with its group's teacher, and can be given a substitute. Choosing another
  group for a new session resets its teacher to that group's, or to none for an extra session.
- Changing a group's teacher **hands over** just those of its lessons that haven't started and had
  the old teacher, or had none if the group had none *(proved)*.
- A teacher who has a group or a session, even a past one, can't be removed *(proved)*.
- No edit gives a teacher two sessions at once, unless they already had those two at those times
  *(always, proved)*. So adding a session, or changing its time or its teacher, is refused if it
  would overlap another of theirs. One such lesson refuses a whole run or handover. Back to back is
  fine.
- A clash that a teacher already has doesn't refuse a change of room or plan *(proved)*. It has to
  be cleared by a change of time or teacher, and a move that would still overlap is refused.
- Hours, days away and limits never refuse a session that you enter yourself *(proved)*.
- A session's teacher is flagged with the first of these that applies, if any does: "is away",
  "doesn't work then" or "has another session then" *(proved)*. Catch-up shows the flag of each
  coming session, which still counts for make-ups and deadlines. With more than three flags, it
  shows the earliest three, and "Show all 49" opens the rest until you leave the screen.
- No change to the teachers, or to who teaches, alters attendance, a completed unit or a booking
  *(always, proved)*.

### Proposed extra sessions

For each unmet gap, even one that needs a choice, the page tries to **propose** an extra session.
That lasts an hour, starts on the hour or the half hour in the two weeks from tomorrow, and has two
spare places. The **usual hours** are on weekdays, and start from 07:00 to 19:00.

- A proposal is for an unmet gap of everyone on it, and suits them. It clashes with none of their
  suggestions or other proposals *(proved)*.
- A proposal may be late, but not for someone who already has the unit arranged *(proved)*. Such a
  person counts only toward the hours that are in time for them.
- Someone who takes lessons outside their shifts is offered only the usual hours *(proved)*. For the
  others, those are tried first for each unit. Whoever gets no proposal from them, not even a late
  one, is then tried at all the other hours, starting at 22:30 at the latest. Only such people are
  listed on these proposals, whose cards say "Outside the usual hours".
- Once the book has a teacher, an hour is **possible** only if some teacher can give all of it. The
  proposal goes to the one with the least extra time that week, counting proposals, and then to the
  first alphabetically.
- Each proposal is within its teacher's hours, off their days away, and clear of their sessions and
  their other proposals. In that week, their extra sessions and proposals add up to no more than
  their limit *(always, proved)*.
- A unit's best hour is the possible one that gives the most help, where someone counts double if
  it's in time for them. Ties go to one within 09:00–17:00, then to one with no other session, and
  then to the earliest.
- Proposals are made one at a time, from the units' best hours. First comes one for two or more
  people, then the one that's in time for the most people who have a deadline, then the most help,
  and then the earlier unit. They're shown with the largest first, and then in the course's order.
- An unmet gap that's left with no proposal, though some hour would do but for the teachers, also
  says "No teacher is free for an extra session".
- Accepting a proposal adds a session with just its guests and its teacher *(proved)*. It cancels
  nothing, so a late booking that's no longer needed is flagged.
- All the proposals can be accepted together *(always)*. Everyone's suggestions can be booked along
  with them, and each then fills its gap.

### Falling back

A lesson **has** the units that it plans, or once its attendance is taken, those that it taught. A
planned unit is **left out** if no lesson of the group has it. The lesson's page then offers **Teach
it next**, which has the group **fall back**. What was left out goes to a later lesson, whose plan
goes to the one after, and so on.

- It goes to the next lesson, unless it needs units that the group hasn't taught, directly or
  through other untaught ones. Then it **waits** until after the first later lesson, if any, that
  plans each. If that's the last lesson, it joins that plan. The lessons that it waits for keep
  their plans.
- It also waits until after any lesson that planned one of those units and was recorded without it.
  That only matters while an older lesson still has no attendance.
- Units that are left out together stay together. If waiting would put one of them behind a unit
  that needs it, in that same sense, they all go next.
- A lesson that planned nothing takes what comes, and the later ones stay as they are. One whose
  attendance has been taken keeps its plan, and is passed over. The last lesson keeps its own plan
  as well. With no later lesson, the units are left unplanned.
- "Teach it next" changes no session but the group's later lessons, and only their plans. Each unit
  that they planned is still planned for one of them, unless the lesson that fell behind taught it
  *(proved)*.
- A group that only falls behind, a unit a lesson, keeps its prerequisites in order, whichever
  lesson is dealt with first *(always)*.

### Calling off a day

Each day that has sessions, past or coming, has a **Call off** button, as for a snowstorm. It asks
first, and says how many sessions and bookings would go. If another tab changes that day's sessions
while the question is open, agreeing is refused.

- It deletes exactly that day's sessions whose attendance hasn't been taken, extra ones included,
  with their bookings. It erases no completed unit *(proved)*.
- The question leaves a session whose attendance has been taken out of its counts, and says that it
  stays. If the day has no other session, the button only says to clear the attendance first.
- Each group falls back from the lesson that it lost. If it met twice that day, its lessons are
  taken in turn, from the earlier. An extra session's unit goes nowhere.
- On other days, nothing changes but the plans of the groups that lost a lesson, in later lessons
  that have no attendance yet *(always, proved)*. So the bookings there stay, and are flagged if
  they stop working.
- Whatever a group planned for a later day is still planned for one of its lessons
  *(always, proved)*. The day's own units are kept too, planned or taught in another of the group's
  lessons, as long as it has a lesson on a later day with no attendance yet *(proved)*.
- One Undo takes it all back *(always)*.

### Forms and sheets

- Leaving a half-filled form or attendance sheet asks first, though Cancel and Escape don't. A sheet
  keeps what's been entered while the book changes, so long as its session stays in the past.
- A form won't save over a record that another tab has changed since it opened.
- Typing never credits a person or a unit that wasn't picked, and a typed unit is never dropped
  without a word *(always)*.
- While a field for choosing units holds text that hasn't been picked, its form or sheet doesn't
  save. It says "Pick a unit from the list, or clear what you typed", and keeps what's been entered.
  That text counts as half-filled, and spaces alone don't count as text.
- If the text is a unit's number, Enter picks that unit. It picks nothing if the unit is already
  chosen, or can't be a prerequisite. With other text, Enter picks what's highlighted in the list. A
  field that has just been cleared lists nothing until it's clicked or an arrow is pressed.
- "Add someone else who came" adds a person only when they're clicked, tapped, or highlighted and
  confirmed with Enter. Names that begin with what's typed come first. Enter in that field never
  saves the sheet, and Save attendance goes ahead without a name that was typed but not confirmed.

### Saving, Undo and backups

The book is kept in this browser only. The buttons beside the menu undo and redo up to 50 changes,
and download or open a backup. A reload, or a change in another tab, clears what can be undone.

- An older book or backup has only a teacher's name for each group. Each different name becomes a
  teacher with no hours or limit, who has all of those groups' lessons, even two at once. Its extra
  sessions have no teacher.
- A backup that was edited by hand can hold what the page never writes, such as two lessons of one
  group at once. It's shown as it is, and a guest who isn't in the book still takes up a place.

## What's proved, and what's only tested

The rules that are marked *(proved)* cover completed units, the gaps that can't be left out, what's
booked, suggested and proposed, teachers' clashes, and what falling back and calling off leave
alone. Their claims are beside the code, in site/src/rules, and have three bounds:

- They stop at the rules' answers. What the screens and forms ask, show and save is only tested.
- Undo and opening a backup replace the whole book, so they can take back a completed unit, or bring
  back a teacher's clash.
- The proofs about advice take some answers as given, and those are only tested. They include that a
  working booking gives its units, which group someone was in on a given day, which week a day is
  in, and that a teacher's hours are read as a learner's shifts are.

Two things are checked as the page runs:

- The order of the course is checked on every change to the units, and when a saved book or a backup
  is opened. It's proved that the check can't be skipped.
- The search for extra sessions checks each hour that it picks. If no learner could use it, or no
  teacher could give it, the search stops with an error and proposes nothing.

Everything else is only tested. That includes that make-ups and extra sessions are found when they
exist, and which ones are chosen. It also includes that a unit which a group only builds on is a
gap, that nothing else is called one, that a deadline is never too early, and that it isn't too late
when it comes through a unit that isn't a gap.

The tests compare gaps, deadlines, choices, extra sessions and calling off with plain models, on
generated books with moves, days away, broken bookings and night crews. They check flagged bookings
against really canceling each one, and the comparison of groups against real moves. They have groups
fall behind in any order. Page tests cover the screens, the forms, drawn keys on the sheet, saving,
Undo, backups and the example above.

## Limits

- If the saved book can't be read, the page says so and shows the made-up company. A change to that
  takes the saved book's place, and no screen offers the copy that the browser keeps.
- A browser that's killed can lose its last minute of saves.
- A version of the page that has no Teachers screen can't read a book that this one has saved, so
  reload any tab that's still open on one.
- A session ends by 23:59.
- The page doesn't know when rooms are free.
- Moving a session into the future drops its unsaved sheet, without asking.
- Correcting a past lesson's teacher means clearing its attendance, and the new sheet starts over
  with everyone present.
- A guest who has lost their place still starts out ticked on the sheet.
- Two learners can have the same name, and "Add someone else who came" doesn't tell them apart.
- Nothing warns that a move takes a guest's place, that removing a group drops its guests' bookings,
  or that calling off a day leaves units unplanned.
- A day that has been called off isn't marked as closed, so extra sessions can be proposed for it.
- "Teach it next" takes a unit that the lesson taught out of the plans that it moves, even if that
  was meant as the unit's second half.
- A lesson with no attendance counts for a prerequisite however old it is. The comparison of groups
  doesn't count its units as repeats.
- A run of sessions that starts with a review plans the whole course, from unit 1.
- The page is slow with 300 learners. With those and 1,200 sessions, a booking took 2.5 s to show.
  With 500 learners and 3,000 sessions, it took 23 s.

With 150 learners, 40 units, 600 sessions and 845 gaps, a booking shows in about half a second, and
calling off a day in 25 ms. test/large_book.py times both in Chromium, and fails above 1.5 s. It
allows 3 s for booking everyone at once, and for showing Catch-up with 55 bookings flagged.

## Stet's parts

The page uses the starter's look, data_table, sortable, Combobox, MultiSelect, dialog, toasts,
tooltips, menus, uploads, avatar and icons. It leaves out tabs, since each screen has its own
address. The timetable and the two-week chart are calendars, with no rows to sort, so they're drawn
by hand and not by data_table. Teachers are cards, as groups are, since each holds lists of its own.
