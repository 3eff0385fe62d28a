// Small colleges with classes that draw too few students.

import ./helpers/outcomes { blame, fixes_for, histories, history, tally }
import ./helpers/samples {
  all_of, bound_lecture, going_with, hundred_students, in_fall, in_spring, lab, on_monday, one_of,
  open, section, with_fall_seats, with_minimum,
}
import /curriculum { rank_fixes, simulate_scenario }
import /model/report { ExtraTerm, NamedObstacle }
import /model/scenario { Cohort, Course, Degree, MajorChange, Scenario, Section }

fn cancelled(lost_in_term: Size, course: Str, season: Str) -> ExtraTerm {
  ExtraTerm { lost_in_term, obstacle: NamedObstacle { cause: :cancelled, course, season } }
}

test "a class that's one student short is cancelled, and taken the next term" (seed: u64) {
  input = hundred_students(seed, [with_minimum(open("A"), 101), open("B")], [all_of("A B")])
  expect tally(input) == ["100 B/A"]
  for student in simulate_scenario(input).students {
    expect student.credits == 6 and student.extra_terms == [cancelled(1, "A", "fall")]
  }
}

test "a class runs with just its minimum, even if that's all of its seats" (seed: u64) {
  exact = Course { ..open("A"), sections: [section("fall", capacity: each(100, 1000))] }
  input = hundred_students(seed, [with_minimum(exact, 100), open("B")], [all_of("A B")])
  expect histories(input) == ["A B"]
}

test "each section counts separately, and nobody moves to another" (seed: u64) {
  fall = section("fall", capacity: 90)
  sections = [fall, Section { ..fall, id: "second" }, section("spring", capacity: 1000)]
  split = Course { ..open("A"), sections }
  input = hundred_students(seed, [with_minimum(split, 11)], [all_of("A")])
  expect tally(input) == ["10 /A", "90 A"] and blame(input) == ["10 cancelled A fall"]
  expect histories(hundred_students(seed, [with_minimum(split, 10)], [all_of("A")])) == ["A"]
}

test "cohorts count together, and a class is cancelled for one term alone" (seed: u64) {
  var input = hundred_students(seed, [with_minimum(open("A"), 100)], [all_of("A")])
  input.cohorts[0].size = 50
  input.cohorts.push(Cohort { ..input.cohorts[0], name: "other" })
  expect histories(input) == ["A"]

  input.cohorts[1] = Cohort { ..input.cohorts[1], size: 100, year: 2027 }
  expect tally(input) == ["50 /A", "100 A"]
  expect simulate_scenario(input).cohorts.map(it => it.on_time) == [0, 100]
}

test "a cancellation isn't a failure for a change of major" (seed: u64) {
  var input = hundred_students(seed, [with_minimum(open("A"), 101), open("B")], [all_of("A B")])
  input.degrees.push(Degree { ..input.degrees[0], major: "law" })
  input.major_changes = [
    MajorChange { from: "art", to: "law", rate: 1.0, only_after_failing: true },
  ]
  expect tally(input) == ["100 B/A"]
  expect simulate_scenario(input).students.all(student => student.major == "art")
}

test "no other course takes up the credits of a cancelled one" (seed: u64) {
  courses = [with_minimum(open("A"), 101), open("B", after: "A"), open("C")]
  input = hundred_students(seed, courses, [all_of("B C")], 3, max_credits: 3)
  expect tally(input) == ["100 /A/B/C"] and blame(input) == ["100 cancelled A fall"]
}

test "a cancellation that there was time for isn't blamed" (seed: u64) {
  input = hundred_students(seed, [with_minimum(open("A"), 101)], [all_of("A")], planned_terms: 2)
  expect histories(input) == ["/A"]
}

test "a required course that never draws enough is blamed until their time is up" (seed: u64) {
  input = hundred_students(seed, [with_minimum(open("A"), 101, "fall spring")], [all_of("A")])
  expect simulate_scenario(input).cohorts[0].graduated == 0
  expect blame(input) == ["400 cancelled A fall", "300 cancelled A spring"]
}

test "a lecture goes with its cancelled lab only if it needs it, and the lab is blamed" (
  seed: u64,
) {
  (lecture, taken) = each(
    (open("Lec"), "100 Lec/Lab"),
    (bound_lecture(), "100 /Lab Lec"),
    (with_minimum(bound_lecture(), 50), "100 /Lab Lec"),
  )

  courses = [lecture, with_minimum(lab(), 101)]
  input = hundred_students(seed, each(courses[..], courses.reversed()), [all_of("Lec Lab")])
  expect tally(input) == [taken] and blame(input) == ["100 cancelled Lab fall"]
}

test "a class stays if another of the student's classes is a corequisite for it" (seed: u64) {
  courses = [lab("P|Q"), with_minimum(open("P"), 101), open("Q")]
  expect tally(hundred_students(seed, courses, [all_of("Lab P Q")])) == ["100 Lab Q/P"]
}

test "a class stays if the student passed another choice of its corequisite earlier" (seed: u64) {
  later = [Course { ..lab("P|Q"), prerequisites: [["Q"]] }, open("P", after: "Q")]
  courses = [later[0], with_minimum(later[1], 101, "spring"), open("Q")]
  expect tally(hundred_students(seed, courses, [all_of("Lab P")], 2)) == ["100 Q/Lab/P"]
}

// Everyone takes Lab and Talk. Art's 100 students take Lab with Lec, and law's 10 with Drill.
test "those who lose a corequisite no longer count toward the minimum of its course" (seed: u64) {
  (minimum, law_history, law_blame) =
    each((10, "10 Drill Lab Talk", 0), (11, "10 Drill/Lab Talk", 10))
  courses = [
    with_minimum(open("Lec"), 101),
    with_minimum(lab("Lec|Drill"), minimum),
    open("Drill"),
    going_with(open("Talk"), "Lab"),
  ]

  var input = hundred_students(seed, courses, [all_of("Lec Lab Talk")])
  requirements: List<scenario.Requirement> = [all_of("Drill Lab Talk")]
  input.degrees.push(Degree { major: "law", catalog_year: 2026, requirements })
  input.cohorts.push(Cohort { ..input.cohorts[0], name: "law", major: "law", size: 10 })
  expect tally(input) == ["100 /Lab Lec Talk", law_history]

  extra_terms = simulate_scenario(input).students.flat_map(student => student.extra_terms)
  expect extra_terms
    == List.filled(100, cancelled(1, "Lec", "fall"))
      + List.filled(law_blame, cancelled(1, "Lab", "fall"))
}

fn never_running(course: Course) -> Course { with_minimum(course, 101, "fall spring") }

test "a second cancellation puts a student off an elective" (seed: u64) {
  input = hundred_students(seed, [never_running(open("P")), open("Q")], [one_of("P Q")])
  students = simulate_scenario(input).students
  expect Set.of(students.map(history)) == Set.of(["Q", "//Q"])
  late = [cancelled(1, "P", "fall"), cancelled(2, "P", "spring")]
  for student in students {
    expect student.graduated and student.extra_terms == late[..student.terms.size - 1]
  }
}

test "a cancellation and a failure add up" (seed: u64) {
  hopeless = with_minimum(Course { ..open("P"), pass_rate: 0.0 }, 101)
  input = hundred_students(seed, [hopeless, open("Q")], [one_of("P Q")])
  expect Set.of(simulate_scenario(input).students.map(history)) == Set.of(["Q", "/P/Q"])
}

test "a student is put off the cancelled lab, and not the lecture that they lost with it" (
  seed: u64,
) {
  courses = [going_with(open("Lec"), "P|Q"), never_running(open("P")), open("Q"), open("R")]
  input = hundred_students(seed, courses, [one_of("Lec R"), one_of("P Q")], 3)
  expect histories(input).has("//Lec Q")
}

test "a student who's put off a corequisite doesn't go back to it when another is refused" (
  seed: u64,
) {
  courses = [lab("P|Q|R"), never_running(open("P")), in_spring(open("Q")), open("R")]
  expect histories(hundred_students(seed, courses, [all_of("Lab")], 3)) == ["//Lab R"]
}

fn attempts(input: Scenario) -> List<Int> {
  simulate_scenario(input).students.map(it => it.terms.sum(term => term.classes.size))
}

test "a cancellation isn't an attempt, so the same students pass at the same one" (seed: u64) {
  risky = Course { ..open("A"), pass_rate: 0.7 }
  var input = hundred_students(seed, [risky], [all_of("A")])
  input.cohorts[0].max_terms = 100
  expect attempts(Scenario { ..input, courses: [with_minimum(risky, 101)] }) == attempts(input)
}

test "a class that a fix offers keeps its minimum, and only counts if it runs" (seed: u64) {
  (minimum, saved) = each((30, 0), (10, 10))
  courses = [with_minimum(in_spring(open("A")), minimum, "spring")]
  var input = hundred_students(seed, courses, [all_of("A")])
  input.cohorts.push(Cohort { ..input.cohorts[0], name: "later", season: "spring" })
  input.cohorts[0].size = 10
  expect fixes_for(input) == ["offer A fall: {saved}"]

  ranking = rank_fixes(input, 9)
  expect ranking.extra_terms == 10 and ranking.fixes[0].peak_enrollment == saved
}

// Offering P in fall has students give up on it sooner, or try for it in place of Q.
test "a fix whose class never runs changes nothing, for better or worse" (seed: u64) {
  p = with_minimum(in_spring(open("P")), 101, "spring")
  input = each(
    hundred_students(seed, [p, open("Q", after: "Z"), open("Z")], [one_of("P Q")], 2),
    hundred_students(seed, [p, open("Q")], [one_of("P Q")], max_credits: 3),
  )

  expect fixes_for(input) == ["offer P fall: 0"]
  ranking = rank_fixes(input, 9)
  fix = ranking.fixes[0]
  expect (fix.more_on_time, fix.more_graduated, fix.peak_enrollment) == (0, 0, 0)
  expect input.courses.size == 2 or ranking.extra_terms == 400
}

test "a fix still saves terms if it's only its corequisite that runs" (seed: u64) {
  spring_only = [with_minimum(in_spring(lab()), 30, "spring"), in_spring(open("Lec"))]
  courses = spring_only[..] + [open("Next", after: "Lec")]
  var input = hundred_students(seed, courses, [all_of("Lab Next")], planned_terms: 2)
  input.cohorts.push(Cohort { ..input.cohorts[0], name: "later", season: "spring" })
  input.cohorts[0].size = 10

  ranking = rank_fixes(input, 9)
  fix = ranking.fixes.first_where(it => it.course == "Lab") else panic("Lab has a fix")
  expect fixes_for(input).has("offer Lab fall with Lec: 10")
  expect ranking.extra_terms == 10 and fix.peak_enrollment == 0
}

test "no fix is tried for a cancellation" {
  expect fixes_for(hundred_students(0, [with_minimum(open("A"), 101)], [all_of("A")])) == []
}

// A is taken first, so B is refused. With the fix, B has 100 students.
test "a class that's moved keeps its minimum" {
  (minimum, saved) = each((101, 0), (100, 100))
  courses = [on_monday("A", [9]), with_minimum(on_monday("B", [9]), minimum)]
  expect fixes_for(hundred_students(0, courses, [all_of("A B")])) == ["move B fall: {saved}"]
}

// Everyone gets the first section's added seats, which are fewer than the second one's minimum.
test "added seats may be fewer than a section's minimum" {
  large = Section { ..section("fall", 9, capacity: 500), min_enrollment: 200 }
  sections = [section("fall", capacity: 0), large, section("spring", capacity: 1000)]
  courses = [in_fall(on_monday("A", [9])), Course { ..open("B"), sections }]
  expect fixes_for(hundred_students(0, courses, [all_of("A B")])) == ["add_seats B fall: 100"]
}

// The lecture's 40 seats are all taken, until the second lab is cancelled.
test "seats are added to a corequisite that was full when registration ended" (seed: u64) {
  first = section("fall", capacity: 30)
  second = Section { ..first, id: "second", min_enrollment: 15 }
  labs = Course { ..lab(), sections: [first, second, section("spring", capacity: 1000)] }
  input = hundred_students(seed, [with_fall_seats(bound_lecture(), 40), labs], [all_of("Lec Lab")])
  expect tally(input) == ["70 /Lab Lec", "30 Lab Lec"]
  expect fixes_for(input) == ["add_seats Lab fall with Lec: 70"]
}
