// Checks that a course that nobody could use changes no answer.

import json
import random
import ./helpers/colleges { any_college }
import ./helpers/samples { hundred_students, in_fall, in_spring, names, one_of, open, section }
import /curriculum { rank_fixes, simulate_scenario }
import /model/scenario { Course, Requirement, Scenario }

const sample: [u8] = embed "../go/cmd/planner/college.json"

fn retired(credits: u16) -> Course { Course { id: "PE", credits, pass_rate: 1.0 } }

fn check_same_answers(input: Scenario, courses: List<Course>) {
  other = Scenario { ..input, courses }
  expect simulate_scenario(other) == simulate_scenario(input)
  expect rank_fixes(other, 3) == rank_fixes(input, 3)
}

test "a retired course that nothing names changes nobody's classes" (seed: u64) {
  courses = [in_fall(open("A")), open("B"), in_fall(open("C")), in_spring(open("D", 4))]
  two = Requirement { courses: names("A B D"), min_courses: 2 }
  input = hundred_students(seed, courses, [one_of("C D"), two], 2, max_credits: 4)
  check_same_answers(input, each(courses[..] + [retired(1)], [retired(1)] + courses[..]))
}

test "a course with no credits that nothing names changes no answer, where degrees have a total" {
  input = json.decode_strict<Scenario>(sample)
  check_same_answers(input, input.courses + [retired(0)])
}

// Such a course may have sections, and may itself name others, even another of no use.
test "a course of no use changes no answer, wherever it is in the list" (seed: u64) {
  set_time_limit(120s)
  var input = any_college(seed), rng = random.stream(seed, 11)
  has_totals = rng.chance(0.5)
  for edit degree in input.degrees {
    if not has_totals { degree.total_credits = 0 }
  }

  var courses = copy input.courses
  for number in 0..rng.between(1, 2) {
    ids = courses.map(it => it.id)
    unused = Course {
      id: "unused {number}",
      credits: u16(if has_totals { 0 } else { rng.below(3) }),
      pass_rate: 1.0,
      prerequisites: List.filled_by(rng.below(2), _ => rng.sample(ids, rng.between(1, 2))),
      corequisites: List.filled_by(rng.below(2), _ => rng.sample(ids, rng.between(1, 2))),
      sections: rng.sample(input.seasons, rng.below(2)).map(season => section(season)),
    }

    courses.insert(rng.below(courses.size + 1), unused)
  }

  check_same_answers(input, courses)
}
