fn unit(id: Int, prerequisites: [Int]) -> Unit {
  Unit { id: UnitId(id), title: "Unit {id}", prerequisites: prerequisites.map(n => UnitId(n)) }
}

fn chain() -> Course { Course([unit(1, []), unit(2, [1]), unit(3, [2])]) }

test "a new unit goes last, and an edited one keeps its place" {
  course = chain().including(unit(4, [1, 3])).including(unit(2, []))
  expect course.units == [unit(1, []), unit(2, []), unit(3, [2]), unit(4, [1, 3])]
}

test "a unit can't need itself, a later unit or one that doesn't exist" {
  expect chain().including(unit(2, [each(2, 3, 9)])) fails OutOfOrder {}
}

test "a unit can be removed only if no other needs it" {
  expect chain().without(UnitId(2)) fails OutOfOrder {}
  expect chain().without(UnitId(3)).units == [unit(1, []), unit(2, [1])]
}

test "a file can't bring in prerequisites that go round in a circle" {
  expect json.try_decode<Course>(json.encode(chain())) == chain()
  circle = json.encode(chain()).replace(`"prerequisites":[1]`, `"prerequisites":[3]`)
  expect json.try_decode<Course>(circle) is none
}
