import ./load
import ./scenario
import /tests/helpers/samples { all_of, art_student, college, course, one_of, section }

const fall = 0

// The student has room for six credits.
fn choice_in_fall(
  courses: [scenario.Course],
  requirements: [scenario.Requirement],
  number: Size = 0,
) -> (Text, List<Obstacle>) {
  offered = load.read_catalog(college(courses, requirements))
  choice = choose_classes(offered, art_student(offered, number), Seats(offered, fall))
  names = choice.timetable.courses(offered).map(id => offered.courses[id].name)
  (names.sorted().join(" "), choice.refusals.map((_, refusal) => refusal.obstacle))
}

test "a student takes what unlocks most, up to their limit" {
  courses = [course("A"), course("B"), course("C"), course("D", "C")]
  expect choice_in_fall(courses, [all_of("A B C D")]) == ("A C", [:credit_limit])
}

test "a course isn't taken alongside its prerequisite" {
  expect choice_in_fall([course("A"), course("B", "A")], [all_of("B")]) == ("A", [])
}

test "a student takes no more electives than they need" {
  (names, _) = choice_in_fall([course("A"), course("B")], [one_of("A B")])
  expect names == "A" or names == "B"
}

test "a required course that isn't offered leaves room for the next" {
  courses = [course("A", "", [section("spring")]), course("B"), course("C")]
  expect choice_in_fall(courses, [all_of("A B C")]) == ("B C", [:not_offered(0, fall)])
}

test "another elective replaces one that clashes, is full or doesn't fit" {
  blocked = each(
    course("B", "", [section("fall", 9)]),
    course("B", "", [section("fall", capacity: 0), section("spring")]),
    scenario.Course { ..course("B"), credits: 4 },
  )

  courses = [course("A", "", [section("fall", 9)]), blocked, course("C")]
  (names, _) = choice_in_fall(courses, [all_of("A"), one_of("B C")], each(0..6))
  expect names == "A C"
}

test "the hour and the credits of a class that's given up are free for another" {
  // Some start with A, B, C and E. Then B is refused, and D replaces both it and A.
  courses = [
    scenario.Course { ..course("A", "", [section("fall", 9)]), credits: 1 },
    scenario.Course { ..course("B", "", [section("spring")]), credits: 1 },
    scenario.Course { ..course("C"), credits: 2 },
    scenario.Course { ..course("D"), credits: 2 },
    scenario.Course { ..course("E", "", [section("fall", 9)]), credits: 2 },
  ]

  retired = ["F", "G", "H"].map(id => course(id, "", []))
  four = scenario.Requirement { courses: ["A", "B", "C", "D"], min_credits: 4 }
  (names, obstacles) = choice_in_fall(courses[..] + retired, [four, one_of("E F G H")], each(0..40))
  expect names == "C D E" and obstacles.all(obstacle => obstacle == :not_offered(1, fall))
}

// Each refusal takes a new plan, and each plan looks at the whole catalog.
test "a student who has no free hour doesn't try for every elective" {
  courses = List.filled_by(300, at => course("E{at}", "", [section("fall", 9)]))
  two = scenario.Requirement { courses: courses.map(it => it.id), min_courses: 2 }
  (names, obstacles) = choice_in_fall(courses, [two])
  expect names.words().count() == 1 and obstacles.size < 30
}

// The required course may have to move from nine to ten, to make room for the one elective that
// fits.
test "in a catalog of any size, a few tries find the only elective that fits" (
  size: u8,
  number: u8,
) {
  all_morning = scenario.Section {
    ..section("fall"),
    meetings: [scenario.Meeting { days: [:mon], start: "9:00", end: "11:00" }],
  }

  closed = each(
    course("", "", [all_morning]),
    course("", "", [all_morning, section("fall", 11, capacity: 0)]),
    course("", "", [section("spring")]),
  )

  fitting = course("Fits", "", [section("fall", each(9, 11))])
  electives = List.filled_by(size, at => scenario.Course { ..closed, id: "E{at}" }) + [fitting]
  required = course("A", "", [section("fall", 9), section("fall", 10)])
  one = scenario.Requirement { courses: electives.map(it => it.id), min_courses: 1 }
  (names, obstacles) = choice_in_fall(electives + [required], [all_of("A"), one], number)
  expect names == "A Fits" and obstacles.size < 30
}
