// Checks that a chain runs through the planned choice that a student could finish soonest.

import ./corequisites { in_either_order, tally, with_fall_seats }
import ./obstacles { blame, in_spring }
import ./spare { histories, hundred_students, open }
import /curriculum { simulate_scenario }
import /model/samples { all_of, going_with }
import /model/scenario { Course, Scenario }

fn calculus(seed: u64, calc1: Course, before_stats: Str) -> Scenario {
  courses = [calc1, open("Calc2", after: "Calc1"), open("Stats", after: before_stats)]
  hundred_students(seed, in_either_order(courses), [all_of("Calc2 Stats")], planned_terms: 2)
}

fn either_calculus() -> Text { each("Calc1|Calc2", "Calc2|Calc1") }

// The different terms in which students lost one.
pub fn terms_lost_in(input: Scenario) -> List<Size> {
  extra_terms = simulate_scenario(input).students.flat_map(student => student.extra_terms)
  Set.of(extra_terms.map(extra => extra.lost_in_term)).keys().sorted()
}

test "a missing season isn't blamed on a chain through the later choice" (seed: u64) {
  input = calculus(seed, in_spring(open("Calc1")), either_calculus())
  expect tally(input) == ["100 /Calc1/Calc2 Stats"]
  expect blame(input) == ["100 not_offered Calc1 fall"] and terms_lost_in(input) == [1]
}

test "nor is a full class" (seed: u64) {
  input = calculus(seed, with_fall_seats(open("Calc1"), 60), either_calculus())
  expect simulate_scenario(input).cohorts[0].on_time == 60
  expect blame(input) == ["40 full Calc1 fall"]
}

test "nor a failure" (seed: u64) {
  found = blame(calculus(seed, Course { ..open("Calc1"), pass_rate: 0.5 }, either_calculus()))
  expect found.size == 1 and found[0].ends_with(" failed Calc1")
}

test "nor a course that's never offered" (seed: u64) {
  input = calculus(seed, Course { ..open("Calc1"), sections: [] }, either_calculus())
  expect blame(input) == ["300 not_offered Calc1 fall", "300 not_offered Calc1 spring"]
}

test "a chain that has no shorter way through is still blamed" (seed: u64) {
  input = calculus(seed, open("Calc1"), "Calc2")
  expect blame(input) == ["100 prerequisites Calc1"] and terms_lost_in(input) == [0]
}

// Stats goes with Calc1 in the first term, and Next follows it.
test "a chain runs through the sooner choice of corequisite too" (seed: u64) {
  stats = going_with(open("Stats"), either_calculus())
  maths = [in_spring(open("Calc1")), open("Calc2", after: "Calc1")]
  courses = in_either_order(maths[..] + [stats, open("Next", after: "Stats")])
  input = hundred_students(seed, courses, [all_of("Calc2 Stats Next")], planned_terms: 2)
  expect tally(input) == ["100 /Calc1 Stats/Calc2 Next"]
  expect blame(input) == ["100 not_offered Calc1 fall"]
}

// There's room for one course a term, and A unlocks three where Calc1 unlocks two.
test "a chain that doesn't exist makes no course more urgent" (seed: u64) {
  others = [open("A"), open("B", after: "A"), open("C", after: "A"), open("D", after: "A")]
  maths = [open("Calc1"), open("Calc2", after: "Calc1"), open("Stats", after: either_calculus())]
  courses = in_either_order(maths[..] + others)
  input = hundred_students(seed, courses, [all_of("B C D Calc2 Stats")], 7, max_credits: 3)
  expect histories(input).all(taken => taken.starts_with("A/Calc1/"))
}
