import /tests/helpers/samples { all_of, college, course, going_with, one_of, section }

fn refusal(input: Scenario) -> Text {
  _ = read_catalog(input) catch e { return "{e}" }
  "accepted"
}

fn refusal_of(courses: [scenario.Course]) -> Text { refusal(college(courses, [all_of("A")])) }

fn order_of(courses: [scenario.Course]) -> Text {
  required = all_of(courses.map(each => each.id).join(" "))
  read_catalog(college(courses, [required])).courses.map(each => each.name).join(" ")
}

test parse_time {
  "0:00"  => 0
  "09:05" => 545
  "24:00" => 1440
  "24:01" => none
  "9:60"  => none
  "9:5"   => none
  "-1:00" => none
  "930"   => none
  ":30"   => none
}

test "courses come after their prerequisites" {
  expect order_of([course("C", "A|B"), course("B", "A"), course("A")]) == "A B C"
  expect order_of([course("B", "A|C"), course("C", "A|B"), course("A")]) == "A B C"
}

test "a course of no use is left out, but is still checked" {
  free = scenario.Course { ..course("Free"), credits: 0 }
  others = [course("B"), course("C"), course("D"), course("E", "D"), free]
  var input = college(others[..] + [going_with(course("A", "B"), "C")], [all_of("A")])
  expect read_catalog(input).courses.map(each => each.name).join(" ") == "B C A"

  input.degrees[0].total_credits = 1
  expect read_catalog(input).courses.map(each => each.name).join(" ") == "B C D E A"
  expect refusal_of([course("A"), course("B", "Z")]) == "course B: there is no course Z"
}

test "a meeting is kept as minutes of the week" {
  meeting = scenario.Meeting { days: [:mon, :wed], start: "9:00", end: "9:50" }
  expect read_meeting(meeting, "")
    == [Meeting { start: 540, end: 590 }, Meeting { start: 3420, end: 3470 }]
  expect read_meeting(scenario.Meeting { ..meeting, end: "9:00" }, "") fails Invalid { .. }
  expect read_meeting(scenario.Meeting { ..meeting, end: "noon" }, "") fails Invalid { .. }
  expect read_meeting(scenario.Meeting { ..meeting, days: [] }, "") fails Invalid { .. }
}

test "a course counts once in a requirement, and the total is one more requirement" {
  var input = college([course("A"), course("B"), course("C")], [all_of("B A B"), one_of("B C")])
  input.degrees[0].total_credits = 9
  expect read_catalog(input).degrees[0].requirements == [
    Requirement { courses: [0, 1], min_courses: 2, min_credits: 0 },
    Requirement { courses: [1, 2], min_courses: 1, min_credits: 0 },
    Requirement { courses: [0, 1, 2], min_courses: 0, min_credits: 9 },
  ]
}

test "a bad course is refused by name" {
  expect refusal_of([course("A"), course("A")]) == "course A: is listed twice"
  expect refusal_of([course("A", "Z")]) == "course A: there is no course Z"
  expect refusal_of([course("A", "|")]) == "course A: has an empty group of prerequisites"
  expect refusal_of([course("A", "B"), course("B", "A")])
    == "course A: can never be taken, since its prerequisites lead to a circle"
  expect refusal_of([course("A", "", [section("winter")])])
    == "A section winter: there is no season winter"
  expect refusal_of([course("A", "", [section("fall"), section("fall")])])
    == "A section fall: is listed twice"
}

test "a minimum may be as large as the capacity, and no larger" {
  (min_enrollment, answer) =
    each((100, "accepted"), (101, "A section fall: min_enrollment is more than capacity"))
  class = scenario.Section { ..section("fall", capacity: 100), min_enrollment: u32(min_enrollment) }
  expect refusal_of([course("A", "", [class])]) == answer
}

test "courses come after their corequisites, unless they list each other" {
  lab = going_with(course("A"), "B")
  expect order_of([lab, course("B")]) == "B A"
  expect order_of([course("C", "A"), lab, going_with(course("B"), "A"), course("D")]) == "D A C B"
}

test "bad corequisites are refused by name" {
  (listed, reason) = each(
    ("Z", "there is no course Z"),
    ("B |", "has an empty group of corequisites"),
    ("B|A", "lists itself as a corequisite"),
  )

  expect refusal_of([course("B"), going_with(course("A"), listed)]) == "course A: {reason}"
}

test "a course is refused if it has to come before its own corequisite, however it's taken" {
  physics = going_with(course("A"), "Calculus")
  maths = [course("Calculus", "Algebra"), course("Algebra", "A")]
  expect refusal_of([physics] + maths[..])
    == "course A: can never be taken, since its corequisites and prerequisites lead to a circle"

  partner = going_with(course("B"), "A")
  expect refusal_of([going_with(physics, "Calculus|B"), partner] + maths[..]) == "accepted"
  expect refusal_of([going_with(physics, "Calculus B"), partner] + maths[..]) != "accepted"
}

test "a degree that makes no sense is refused" {
  var input = college([course("A")], [])
  expect refusal(input) == "degree art 2026: requires nothing"
  input.degrees[0].total_credits = 4
  expect refusal(input) == "degree art 2026: needs 4 credits, but has only 3"
  input.degrees[0].requirements = [scenario.Requirement { courses: ["A", "A"], min_courses: 2 }]
  expect refusal(input) == "degree art 2026, requirement 1: needs 2 courses, but has only 1"
  input.degrees[0].requirements = [all_of("")]
  expect refusal(input) == "degree art 2026, requirement 1: has no courses"
  input.degrees.push(input.degrees[0])
  expect refusal(input) == "degree art 2026: is listed twice"
}
