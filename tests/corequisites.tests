// Small colleges with courses that are taken together.

import random
import ./helpers/colleges { random_college, with_corequisites, with_one_more_group }
import ./helpers/outcomes { blame, fixes_for, histories, tally }
import ./helpers/reach { ids_of, within_reach }
import ./helpers/samples {
  all_of, bound_lecture, credits_from, going_with, hundred_students, in_either_order, in_fall,
  in_spring, lab, on_monday, one_of, open, with_fall_seats,
}
import /curriculum { rank_fixes, simulate_scenario }
import /model/load
import /model/scenario { Course, Scenario }

fn meeting_at(course: Course, hours: [Int]) -> Course {
  Course { ..course, sections: on_monday(course.id, hours).sections }
}

test "a lab is taken with its lecture, which isn't repeated unless it's needed" (seed: u64) {
  (pass_rate, credits) = each((1.0, 7), (0.0, 4))
  courses =
    in_either_order([Course { ..open("Lec"), pass_rate }, lab(), open("Next", after: "Lab")])
  input = hundred_students(seed, courses, [all_of("Lab Next")], planned_terms: 2)
  expect histories(input) == ["Lab Lec/Next"]
  expect simulate_scenario(input).students.all(student => student.credits == credits)
}

test "those who are refused a lab still take its lecture, if they can alone" (seed: u64) {
  (lecture, late) = each((open("Lec"), "60 Lec/Lab"), (bound_lecture(), "60 /Lab Lec"))
  courses = in_either_order([lecture, with_fall_seats(lab(), 40)])
  input = hundred_students(seed, courses, [all_of("Lec Lab")])
  expect Set.of(tally(input)) == Set.of(["40 Lab Lec", late])
  expect blame(input) == ["60 full Lab fall"]
}

test "a student who's refused a corequisite leaves the course's seat for someone else" (seed: u64) {
  courses = [with_fall_seats(open("Lec"), 0), with_fall_seats(lab("Lec|B"), 10), open("B")]
  var input = hundred_students(seed, courses, [all_of("Lec Lab")])
  input.degrees.push(scenario.Degree {
    major: "law",
    catalog_year: 2026,
    requirements: [all_of("B Lab")],
  })

  input.cohorts.push(scenario.Cohort {
    ..input.cohorts[0],
    name: "law",
    major: "law",
    size: 10,
    priority: -1,
  })

  expect tally(input) == ["100 /Lab Lec", "10 B Lab"]
  expect blame(input) == ["100 full Lec fall"]
}

test "classes move to fit a course and its corequisite" (seed: u64) {
  courses = [on_monday("A", [9, 10]), on_monday("Lec", [10, 11]), meeting_at(lab(), [9])]
  input = hundred_students(seed, in_either_order(courses), [all_of("A Lab")])
  for student in simulate_scenario(input).students {
    expect student.graduated and student.terms.size == 1
    expect student.terms[0].classes.map(class => "{class.course} {class.section}").sorted()
      == ["A fall 10", "Lab fall 9", "Lec fall 11"]
  }
}

test "a lab that clashes with its lecture is taken after it" (seed: u64) {
  courses = [on_monday("A", [9, 10]), on_monday("Lec", [9]), meeting_at(lab(), [9])]
  input = hundred_students(seed, in_either_order(courses), [all_of("A Lab")])
  expect tally(input) == ["100 A Lec/Lab"] and blame(input) == ["100 clash Lab Lec fall"]
}

test "a course waits for its corequisite's prerequisite" (seed: u64) {
  physics = going_with(open("Physics"), "Calculus")
  courses = in_either_order([physics, open("Calculus", after: "Algebra"), open("Algebra")])
  input = hundred_students(seed, courses, [all_of("Physics")])
  expect tally(input) == ["100 Algebra/Calculus Physics"]
  expect blame(input) == ["100 prerequisites Algebra"]
  expect simulate_scenario(input).students.all(it => it.extra_terms[0].lost_in_term == 0)

  circle = [physics, open("Calculus", after: "Algebra"), open("Algebra", after: "Physics")]
  expect simulate_scenario(Scenario { ..input, courses: circle }) fails load.Invalid { .. }
}

test "a course's own obstacle counts ahead of its corequisite's" (seed: u64) {
  courses = [with_fall_seats(open("Lec"), 0), in_spring(lab())]
  expect blame(hundred_students(seed, courses, [all_of("Lab")])) == ["100 not_offered Lab fall"]
}

test "a pair counts as full if a full section of either would have fitted" (seed: u64) {
  var late_lab = meeting_at(lab(), [9, 10])
  late_lab.sections[1].capacity = 40
  courses = in_either_order([meeting_at(bound_lecture(), [9]), late_lab])
  expect blame(hundred_students(seed, courses, [all_of("Lec Lab")])) == ["60 full Lab fall"]
}

test "courses that can only be taken together are closed if they can't share a term" (seed: u64) {
  no_fall_seats = with_fall_seats(lab(), 0)
  (pair, max_credits) = each(
    ([bound_lecture(), lab()], 3),
    ([in_fall(bound_lecture()), in_spring(lab())], 15),
    ([in_fall(bound_lecture()), no_fall_seats], 15),
  )

  courses = in_either_order(pair[..] + [open("A"), open("B", after: "A")])
  input = hundred_students(seed, courses, [one_of("Lec B")], 2, u16(max_credits))
  expect histories(input) == ["A/B"]
}

test "a lab isn't closed if its lecture can be taken first" (seed: u64) {
  courses = [open("Lec"), lab(), open("A"), open("B", after: "A")]
  input = hundred_students(seed, courses, [one_of("Lab B")], 2, max_credits: 3)
  expect histories(input) == ["Lec/Lab"]
}

test "a lecture is taken with the lab that can share its term, even if the other is needed" (
  seed: u64,
) {
  unfit = each(in_spring(going_with(open("P", 1), "Lec")), going_with(open("P", 2), "Lec"))
  lecture = in_fall(going_with(open("Lec"), "P|Q"))
  courses = in_either_order([lecture, unfit, going_with(open("Q", 1), "Lec")])
  expect histories(hundred_students(seed, courses, [all_of("Lec")], 1, 4)) == ["Lec Q"]
  expect histories(hundred_students(seed, courses, [all_of("Lec P")], 2, 4)) == ["Lec Q/P"]
}

test "choices of corequisite that each fit by themselves have to fit together" (seed: u64) {
  labs = [("P", 2), ("Q", 1), ("R", 2), ("S", 1)].map(((id, credits)) => {
    going_with(open(id, u16(credits)), "Lec")
  })

  courses = in_either_order([going_with(open("Lec"), "P|Q R|S")] + labs[..])
  expect histories(hundred_students(seed, courses, [all_of("Lec")], 1, 6)).size == 1
}

test "nobody takes a corequisite just for an elective, if another needs nothing extra" (seed: u64) {
  courses = in_either_order([each(open("Lec"), bound_lecture()), lab(), open("B")])
  expect histories(hundred_students(seed, courses, [one_of("Lab B")])) == ["B"]
}

test "nobody takes an extra course for one choice of corequisite, if another needs none" (
  seed: u64,
) {
  back = each("", "Lab")
  choices = [going_with(open("P"), "{back} Extra"), going_with(open("Q"), back), open("Extra")]
  courses = in_either_order([lab("P|Q")] + choices[..])
  expect histories(hundred_students(seed, courses, [all_of("Lab")])) == ["Lab Q"]
}

test "an elective whose corequisite is compulsory needs nothing extra" (seed: u64) {
  courses = [open("Lec"), lab(), open("A"), going_with(open("B"), "A")]
  input = hundred_students(seed, courses, [all_of("Lec"), one_of("Lab B")])
  expect histories(input) == ["Lab Lec"]
}

test "a student takes a corequisite rather than wait for the elective that needs none" (seed: u64) {
  courses = [each(open("Lec"), bound_lecture()), lab(), with_fall_seats(open("B"), 30)]
  expect tally(hundred_students(seed, courses, [one_of("Lab B")])) == ["30 B", "70 Lab Lec"]
}

test "when one choice of corequisite is full, students take the other" (seed: u64) {
  courses = [lab("P|Q"), with_fall_seats(open("P"), 50), with_fall_seats(open("Q"), 50)]
  expect tally(hundred_students(seed, courses, [all_of("Lab")])) == ["50 Lab P", "50 Lab Q"]
}

test "when both choices of corequisite are full, the course that needs them isn't blamed" (
  seed: u64,
) {
  courses = [lab("P|Q"), with_fall_seats(open("P"), 30), with_fall_seats(open("Q"), 30)]
  input = hundred_students(seed, courses, [all_of("Lab")])
  expect tally(input) == ["40 /Lab P", "30 Lab P", "30 Lab Q"]
  expect blame(input) == ["40 full P fall"]
}

test "a choice of corequisite that's open but doesn't fit with its course is replaced" (seed: u64) {
  // Being offered just once a year makes it the more urgent, so it's taken before the lab is tried.
  unfit = each(on_monday("P", [9]), open("P", 4), in_fall(on_monday("P", [9])))
  courses = in_either_order([meeting_at(lab("P|Q"), [9]), unfit, open("Q")])
  expect histories(hundred_students(seed, courses, [all_of("Lab")], 1, 4)) == ["Lab Q"]
}

test "a choice of corequisite that was replaced has still turned students away" (seed: u64) {
  courses = [meeting_at(lab("P|Q"), [9]), on_monday("P", [9]), open("Q")]
  fixes = rank_fixes(hundred_students(seed, courses, [all_of("Lab")]), 9).fixes
  expect fixes.map(fix => "{fix.remedy.name} {fix.course}") == ["move Lab"]
}

test "every combination of choices of corequisite is open to a student" (seed: u64) {
  choices = [on_monday("P", [9]), open("Q"), on_monday("R", [9]), on_monday("S", [9])]
  input = hundred_students(seed, [lab("P|Q R|S")] + choices[..], [all_of("Lab")])
  expect histories(input) == ["Lab Q R"]
}

test "the replacement that needs nothing extra is taken, ahead of less urgent courses" (seed: u64) {
  choices = [in_spring(open("P")), going_with(open("Q", 1), "Extra"), open("Extra", 1), open("R")]
  courses = [lab("P|Q|R"), open("Next", 1, "Lab"), open("A")][..] + choices
  expect histories(hundred_students(seed, courses, [all_of("Next A")], 2, 4)) == ["Lab R/A Next"]
}

test "nobody takes a spare corequisite to avoid waiting for one that's required" (seed: u64) {
  courses = [lab("P|Q"), in_spring(open("P")), open("Q")]
  expect tally(hundred_students(seed, courses, [all_of("Lab P")])) == ["100 /Lab P"]
}

// Some start with Lab, P and Z. Then Z is refused, and Q replaces it, which makes P spare.
test "giving up a corequisite gives up the class that needed it" (seed: u64) {
  courses = [meeting_at(lab("P|Q"), [9]), open("P"), on_monday("Q", [9]), in_spring(open("Z"))]
  input = hundred_students(seed, courses, [all_of("Lab"), one_of("Q Z")])
  expect tally(input) == ["100 Q/Lab"]
}

// Lab is offered in fewer seasons, so it's tried first, while there's room.
test "the credit limit is blamed if it would have kept a pair out together" (seed: u64) {
  courses = [open("A"), open("B", 4), each(open("Lec"), bound_lecture()), in_spring(lab())]
  input = hundred_students(seed, courses, [all_of("A B Lab")], 2, max_credits: 6)
  expect blame(input).all(total => total == "100 credit_limit")
  expect blame(input).is_empty() == courses[2].corequisites.is_empty()
}

test "a chain isn't blamed if the pair that waits for it wouldn't have fitted" (seed: u64) {
  pairs = ["X", "Y"].flat_map(id => {
    [going_with(open(id, after: "A"), "{id}Lab"), going_with(open("{id}Lab", 1), id)][..]
  })

  (first_credits, blamed) = each((3, "100 prerequisites A"), (4, "100 credit_limit"))
  input = hundred_students(seed, pairs + [open("A", u16(first_credits))], [all_of("X Y")], 2, 7)
  expect blame(input) == [blamed]
}

test "a failed corequisite isn't blamed for its course's chain once that's passed" (seed: u64) {
  hopeless = Course { ..open("Lec"), pass_rate: 0.0 }
  others = [
    open("Next", after: "Lab"),
    Course { ..open("A"), pass_rate: 0.0 },
    open("B", after: "A"),
  ]
  required = each("Next B", "Lec Next B")
  input = hundred_students(seed, [hopeless, lab()][..] + others, [all_of(required)], 2)
  expect simulate_scenario(input).students.all(it => it.extra_terms[0].obstacle.course == "A")
}

test "a failed corequisite is blamed if its credits were needed" (seed: u64) {
  var input = hundred_students(
    seed,
    [Course { ..open("Lec"), pass_rate: 0.0 }, lab(), open("A")],
    [all_of("Lab")],
  )
  input.degrees[0].total_credits = 4
  expect Set.of(blame(input).map(total => total.ends_with("failed Lec"))).keys() == [true]
}

test "courses that go with each other are offered by one fix" (seed: u64) {
  courses = in_either_order([in_spring(bound_lecture()), in_spring(lab())])
  input = hundred_students(seed, courses, [all_of("Lec Lab")])
  expect tally(input) == ["100 /Lab Lec"]
  expect fixes_for(input) == ["offer Lab fall with Lec: 100"]
}

test "seats are added to a corequisite if it filled a class" (seed: u64) {
  (seats, fix) = each((40, "add_seats Lab fall with Lec: 60"), (50, "add_seats Lab fall: 10"))
  courses =
    in_either_order([with_fall_seats(bound_lecture(), u32(seats)), with_fall_seats(lab(), 40)])
  expect fixes_for(hundred_students(seed, courses, [all_of("Lec Lab")])) == [fix]
}

test "a fix offers just the corequisites that have no alternative and no section, in turn" {
  needed = [going_with(open("Lec"), "Drill"), open("Drill", 1), open("P"), lab("Lec P|Q Open")]
  courses = needed.map(course => in_spring(course)) + [open("Q"), open("Open")]
  found = fixes_for(hundred_students(0, courses, [all_of("Lab")]))
  expect found[0] == "offer Lab fall with Drill Lec: 100"
  expect found[1..].sorted()
    == ["offer Drill fall: 0", "offer Lec fall with Drill: 0", "offer P fall: 0"]
}

test "a scenario is refused just if it has a course that nobody could take, and that's named" (
  seed: u64,
) {
  var rng = random.stream(seed, 0)
  input = with_one_more_group(with_corequisites(random_college(seed)), edit rng)
  closed = ids_of(input.courses).difference(within_reach(input, ids_of(input.courses)))
  _ = load.read_catalog(input) catch e {
    expect closed.has(e.place.trim_prefix("course "))
    return
  }

  expect closed.is_empty()
}

test "one course stands in for a pair, though the requirement could spare either of them" (
  seed: u64,
) {
  pair = [going_with(open("Lec", 1), "Lab"), lab()]
  input = hundred_students(seed, pair[..] + [open("A"), open("B", 1)], [
    all_of("A"),
    credits_from(4, "A B Lec Lab"),
  ])
  expect histories(input) == ["A B"]
}

// There are 3^12 ways to choose, and each is a credit too many.
test "a student doesn't try every way to go over their limit" {
  groups = List.filled_by(12, at => ["a", "b", "c"].map(it => "{it}{at}"))
  labs = groups.flat_map(group => group.map(id => going_with(open(id, 1), "Lec")))
  lecture = going_with(open("Lec"), groups.map(group => group.join("|")).join(" "))
  courses = [lecture, open("A"), open("B", after: "A")][..] + labs
  var input = hundred_students(0, courses, [one_of("Lec B")], 2, max_credits: 14)
  input.cohorts[0].size = 1
  expect histories(input) == ["A/B"]
}
