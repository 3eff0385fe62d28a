// Small colleges in which it's easy to take a course for nothing.

import ./helpers/outcomes { histories, history }
import ./helpers/samples {
  all_of, cohort, course, credits_from, hundred_students, names, one_of, open, section,
}
import /curriculum { rank_fixes, simulate_scenario }
import /model/scenario { Cohort, Course, Degree, Scenario }

fn certificate(seed: u64) -> Scenario {
  core = [open("Core1"), open("Core2", after: "Core1")]
  electives = [open("E1"), open("E2"), open("E3"), open("E4"), open("S1", 1), open("S2", 1)]
  requirements = [all_of("Core1 Core2"), credits_from(6, "E1 E2 E3 E4 S1 S2")]
  hundred_students(seed, core[..] + electives, requirements, planned_terms: 2, max_credits: 6)
}

test "nobody takes a seminar that their other electives make up for" (seed: u64) {
  input = certificate(seed)
  expect histories(input).all(taken => not taken.contains("S"))
  expect simulate_scenario(input).students.all(it => it.terms.size == 2 and it.credits == 12)
}

test "a seminar's seats are left for those who need it" (seed: u64) {
  var input = certificate(seed)
  for edit class in input.courses[6].sections { class.capacity = 10 }
  input.degrees.push(Degree { major: "law", catalog_year: 2026, requirements: [all_of("S1")] })
  other = Cohort { ..cohort(1, size: 10), name: "other", major: "law", max_credits: 15 }
  input.cohorts.push(Cohort { ..other, priority: -1 })

  expect histories(input).filter(taken => taken.contains("S")) == ["S1"]
  expect simulate_scenario(input).students[100..].all(student => history(student) == "S1")
  expect rank_fixes(input, 10).fixes.all(fix => fix.remedy is not :add_seats)
}

test "a total of credits isn't padded" (seed: u64) {
  var input = hundred_students(seed, [open("A", 1), open("B", 4), open("C", 4), open("D", 4)], [])
  input.degrees[0].total_credits = 6
  expect histories(input) == ["B C", "B D", "C D"]
}

test "an elective's prerequisite stands in for an earlier choice" (seed: u64) {
  courses = [open("A"), open("B"), open("C", after: "B"), open("D", after: "B")]
  input = hundred_students(seed, courses, [one_of("A B"), one_of("C D")], planned_terms: 2)
  expect histories(input) == ["B/C", "B/D"]
}

test "an elective that meets two requirements stands in for an earlier choice" (seed: u64) {
  input = hundred_students(seed, [open("A"), open("B"), open("C")], [one_of("A B"), one_of("B C")])
  expect histories(input) == ["A C", "B"]
}

test "a course is given up when the replacement for another makes it spare" (seed: u64) {
  courses = [open("A", 1), open("B", 2), open("C"), open("D")]
  var input = hundred_students(seed, courses, [credits_from(6, "A B C D")])
  input.courses[1].sections[0].capacity = 0
  expect histories(input) == ["C D"]
}

// Everyone starts with P and A. After that C is as easy to reach as B, and would do A's job too.
fn with_shortcut(seed: u64, b: Course, planned_terms: u16) -> Scenario {
  courses = [open("P"), open("A"), b, open("C", after: "P")]
  requirements = [all_of("P"), one_of("A C"), one_of("B C")]
  hundred_students(seed, courses, requirements, planned_terms, max_credits: 6)
}

test "a passed course isn't wasted by a change of mind" (seed: u64) {
  expect histories(with_shortcut(seed, open("B"), 2)) == ["A P/B"]
}

// Q looks the easier at first, but its four prerequisites need a fifth term.
test "a passed course is wasted to save a term" (seed: u64) {
  core = [open("A1"), open("A2", after: "A1"), open("A3", after: "A2"), open("A4", after: "A3")]
  by_p = [open("F", after: "A2"), open("P", after: "F")]
  by_q = names("B1 B2 B3 B4").map(id => open(id))
    + [open("C", after: "B1 B2 B3 B4"), open("Q", after: "C")]
  input =
    hundred_students(seed, core[..] + by_p + by_q, [all_of("A4"), one_of("P Q")], 4, max_credits: 6)
  expect histories(input).all(taken => taken.count("/") == 3 and taken.ends_with("/A3 F/A4 P"))
}

test "a passed course may be wasted to get around a setback" (seed: u64) {
  full_in_spring = course("B", "", [section("fall"), section("spring", capacity: 0)])
  expect histories(with_shortcut(seed, full_in_spring, 2)) == ["A P/C"]
  expect histories(with_shortcut(seed, Course { ..open("B"), pass_rate: 0.0 }, 4))
    == ["A P/B/B/C", "A P/B/C"]
}

test "a small course is taken if the credits need it" (seed: u64) {
  input = hundred_students(seed, [open("A", 1), open("B"), open("C")], [credits_from(7, "A B C")])
  expect histories(input) == ["A B C"]
}

test "a small course is taken if another course needs it" (seed: u64) {
  courses = [open("A", 1), open("B"), open("C", after: "A")]
  input = hundred_students(seed, courses, [credits_from(6, "A B C")], planned_terms: 2)
  expect histories(input) == ["A B/C"]
}
