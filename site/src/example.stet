// A made-up company in the middle of its term, which a first visit opens on. Its dates are counted
// from the day of that visit.
import ./rules/book { Book }
import ./rules/calendar { Instant, Slot, Weekday, day_of, weekday }
import ./rules/course { UnitId }
import ./rules/people { LearnerId, Places, Profile }
import ./rules/sessions { Attendance, Lesson }
import ./rules/shifts { Availability, Shift }
import ./rules/teachers { TeacherId, Terms }

// Each title comes with the numbers of its prerequisites.
const syllabus: List<(Text, List<Int>)> = [
  ("Se présenter", []),
  ("L’heure et les horaires", [1]),
  ("Les lieux de travail", [1]),
  ("Comprendre les consignes", [3]),
  ("À la pause-café", [1]),
  ("Santé et sécurité", [4]),
  ("Au téléphone", [2]),
  ("Demander un congé", [2]),
  ("Écrire un courriel", [2]),
  ("Signaler un problème", [6]),
  ("Servir un client", [5, 7]),
  ("Participer à une réunion", [8, 9]),
]

const staff: List<(Text, Terms)> = [
  (
    "Mme Gagnon",
    Terms { shifts: [Shift { days: [1, 2, 3, 4], start: 9 * 60, end: 15 * 60 }], limit: 3 },
  ),
  (
    "M. Bélanger",
    Terms {
      shifts: [
        Shift { days: [1, 4], start: 12 * 60, end: 18 * 60 },
        Shift { days: [3, 5], start: 8 * 60, end: 12 * 60 },
      ],
      limit: 2,
    },
  ),
]

data Person { name: Text, team: Text, hours: (Int, Int) = (8, 16), missed: List<Int> = [] }

data Class {
  name: Text,
  teacher: Text,
  places: Places,
  days: List<Weekday>,
  hour: Int,
  taught: List<Int>,           // The unit that each past lesson really covered.
  is_up_to_date: Bool = true,  // Whether the latest lesson's attendance has been taken.
  people: List<Person>,
}

const classes: List<Class> = [
  Class {
    name: "Érable",
    teacher: "Mme Gagnon",
    places: 6,
    days: [2, 4],
    hour: 10,
    taught: [1, 2, 3, 4, 5, 6, 7, 8],
    people: [
      Person { name: "Priya Nair", team: "Accounting", missed: [6, 7] },
      Person { name: "Marcus Reid", team: "Shipping", hours: (9, 17), missed: [4, 5, 6, 7, 8] },
      Person { name: "Olena Koval", team: "Design", missed: [3] },
      Person { name: "Wei Zhang", team: "Design" },
      Person { name: "Hannah Clarke", team: "Sales" },
    ],
  },
  Class {
    name: "Cèdre",
    teacher: "M. Bélanger",
    places: 5,
    days: [3, 5],
    hour: 8,
    taught: [1, 2, 3, 4, 5, 6, 7],
    is_up_to_date: false,
    people: [
      Person { name: "Diego Ramírez", team: "Assembly", hours: (6, 14), missed: [3] },
      Person { name: "Grace Okafor", team: "Assembly", hours: (6, 14), missed: [2] },
      Person { name: "Tuan Pham", team: "Assembly", hours: (6, 14) },
      Person { name: "Sofia Costa", team: "Quality", hours: (7, 15), missed: [6] },
    ],
  },
  Class {
    name: "Bouleau",
    teacher: "Mme Gagnon",
    places: 7,
    days: [1, 3],
    hour: 13,
    taught: [1, 2, 3, 4, 4, 5],
    people: [
      Person { name: "Amir Haddad", team: "Shipping", hours: (9, 17), missed: [5] },
      Person { name: "Mei Tanaka", team: "Accounting", missed: [3] },
      Person { name: "Liam O’Connor", team: "Sales", missed: [2] },
      Person { name: "Fatima Rahman", team: "Quality" },
    ],
  },
  Class {
    name: "Sapin",
    teacher: "M. Bélanger",
    places: 6,
    days: [1, 4],
    hour: 16,
    taught: [1, 2, 2, 3],
    people: [
      Person { name: "Harjit Singh", team: "Finishing", hours: (15, 23) },
      Person { name: "Rosa Mendoza", team: "Finishing", hours: (15, 23) },
      Person { name: "Noah Williams", team: "Maintenance", hours: (16, 0) },
    ],
  },
]

pub fn example_book(now: Instant) -> Book {
  build(now) catch _ { panic("the example breaks one of the book's rules") }
}

fn build(now: Instant) -> Book {
  var book = Book()
  for (title, needs) in syllabus {
    book.save_unit(none, title, needs.map(number => unit_id(book, number)))
  }

  teachers = Map.of(staff, ((name, terms)) => (name, book.save_teacher(none, name, terms)))
  for class in classes { add_class(edit book, class, teachers[class.teacher], now) }
  book
}

fn unit_id(book: Book, number: Int) -> UnitId { book.course.units[number - 1].id }

fn Person.profile(self) -> Profile {
  shift = Shift { days: [1, 2, 3, 4, 5], start: @hours.0 * 60, end: @hours.1 * 60 }
  Profile { name: @name, team: @team, availability: Availability { shifts: [shift] } }
}

// The class's usual hours, for ten weeks on each side of today.
fn Class.slots(self, now: Instant) -> List<Slot> {
  days =
    List.filled_by(140, index => day_of(now) - 70 + index).filter(day => @days.has(weekday(day)))
  days.map(day => Slot { day, start: @hour * 60, end: @hour * 60 + 60 })
}

fn add_class(edit book: Book, class: Class, teacher: TeacherId, now: Instant) {
  group = book.save_group(none, class.name, class.places)
  book.hand_over(group, teacher, now)
  members = class.people.map(person => book.enroll(person.profile(), group, now))
  slots = class.slots(now)
  first = slots.count(slot => slot.starts_at() <= now) - class.taught.size
  room = if class.teacher == "Mme Gagnon" { "Salle Nelligan" } else { "Cafétéria" }

  var next_unit = 1
  for index, slot in slots[first..] {
    if next_unit > syllabus.size { break }
    planned: List<UnitId> = [unit_id(book, next_unit)]
    session = book.schedule(Lesson { host: :group(group), slot, room, planned, teacher })
    taught = class.taught.get(index) else next_unit
    next_unit = taught + 1
    if index < class.taught.size - (if class.is_up_to_date { 0 } else { 1 }) {
      book.record(session, class.attendance(members, taught, unit_id(book, taught)), now)
    }
  }
}

fn Class.attendance(self, members: [LearnerId], number: Int, unit: UnitId) -> Attendance {
  var attendance = Attendance { taught: [unit], present: [] }
  for index, person in @people {
    edit list = if person.missed.has(number) { attendance.absent } else { attendance.present }
    list.push(members[index])
  }

  attendance
}
