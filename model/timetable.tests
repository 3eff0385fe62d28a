import ./load
import ./scenario
import ./student { Cancellation }
import /tests/helpers/samples { all_of, art_student, college, course, on_monday, section }

const fall = 0

// Adds each course in turn in the fall, and returns the sections and the obstacles.
fn register(
  courses: [scenario.Course],
  cancellations: List<Cancellation> = [],
) -> (List<Text>, List<Obstacle>) {
  offered = load.read_catalog(college(courses, [all_of(courses.map(it => it.id).join(" "))]))
  student = Student { ..art_student(offered), cancellations }
  seats = Seats(offered, fall)
  var timetable = Timetable(), obstacles = List<Obstacle>()
  for id in 0..courses.size {
    if timetable.add(offered, student, seats, id) is some(found) { obstacles.push(found) }
  }

  names = timetable.sections.map(id => {
    "{courses[offered.sections[id].course].id} {offered.sections[id].name}"
  })

  (names.sorted(), obstacles)
}

test "a course goes in its first section that fits" {
  expect register([on_monday("A", [9]), on_monday("B", [9, 10, 11])])
    == (["A fall 9", "B fall 10"], [])
}

test "another course moves to make room" {
  expect register([on_monday("A", [9, 10]), on_monday("B", [9])]) == (["A fall 10", "B fall 9"], [])
}

test "every class moves if that's what it takes, and one that isn't in the way stays" {
  count = each(2, 6, 12)
  row = List.filled_by(count, hour => on_monday("R{hour}", [hour, hour + 1]))
  (names, obstacles) = register([on_monday("B", [21, 22])] + row + [on_monday("A", [0])])
  moved = List.filled_by(count, hour => "R{hour} fall {hour + 1}")
  expect obstacles == [] and names == (moved + ["A fall 0", "B fall 21"]).sorted()
}

test "one class moves in preference to two" {
  courses = [
    on_monday("A", [9, 10]),
    on_monday("B", [10, 11]),
    on_monday("C", [13, 14]),
    on_monday("D", [9, 13]),
  ]
  expect register(courses) == (["A fall 9", "B fall 10", "C fall 14", "D fall 13"], [])
}

test "when several classes move, each goes to a section that was cancelled least" {
  var courses: List<scenario.Course> = [
    on_monday("A", [9, 10]),
    on_monday("B", [10, 11, 12]),
    on_monday("C", [9]),
  ]
  courses[1].sections[1].min_enrollment = 20
  expect register(courses).0 == ["A fall 10", "B fall 11", "C fall 9"]
  expect register(courses, [Cancellation { course: 1, min_enrollment: 20 }]).0
    == ["A fall 10", "B fall 12", "C fall 9"]
}

test "a clash names the course that's in the way, and changes nothing" {
  expect register([on_monday("A", [9, 10]), on_monday("B", [10]), on_monday("C", [10])])
    == (["A fall 9", "B fall 10"], [:clash(2, 1, fall)])
}

test "a course may be full or out of season" {
  courses = [course("A", "", [section("spring")]), course("B", "", [section("fall", capacity: 0)])]
  expect register(courses) == ([], [:not_offered(0, fall), :full(1, fall)])
}

test "a course counts as full if its only section that fits is" {
  sections = [section("fall", 9), section("fall", 10, capacity: 0)]
  expect register([on_monday("A", [9]), course("B", "", sections)])
    == (["A fall 9"], [:full(1, fall)])
}

test "each student takes one seat" {
  var seats = Seats(load.read_catalog(college([course("A")], [all_of("A")])), fall)
  seats.occupy([0])
  expect seats.left == [98, 0]
}
