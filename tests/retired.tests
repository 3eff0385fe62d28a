// Checks that a student finds their way around courses that nobody can take.

import random
import ./helpers/colleges {
  college_without_minimums, random_college, with_corequisites, with_more_choice, with_more_circles,
  with_nothing_in_the_way,
}
import ./helpers/reach { ids_of, is_open, within_reach }
import ./helpers/records { finishes }
import /curriculum { simulate_scenario }
import /model/scenario { Cohort, Scenario }

// The same college, where some courses have no sections, no seats or too many credits. Nothing else
// is in anyone's way.
fn with_closed_courses(college: Scenario) -> Scenario {
  var rng = random.stream(college.seed, 2), input = with_nothing_in_the_way(college)
  for edit course in input.courses {
    match rng.below(12) {
      0 | 1 => course.sections.clear()
      2 => for edit section in course.sections { section.capacity = 0 }
      3 => course.credits += 5
      else => {}
    }
  }

  input
}

// The courses that a student of this cohort has any way to take.
fn open_to(input: Scenario, cohort: Cohort) -> Set<Text> {
  within_reach(input, ids_of(input.courses.filter(it => is_open(it, cohort))), cohort: cohort)
}

// Each student has to graduate if, and only if, the open courses are enough for their last major.
fn check_graduation(input: Scenario) {
  students = simulate_scenario(input).students
  for cohort in input.cohorts {
    open = open_to(input, cohort)
    for student in students.filter(it => it.cohort == cohort.name) {
      expect student.graduated == finishes(input, student.major, cohort.year, open)
    }
  }
}

fn check_closed_courses(seed: u64) {
  plain = random_college(seed)
  input = each(plain, with_more_choice(plain), with_more_circles(plain))
  check_graduation(with_closed_courses(input))
}

test "where some courses are closed, everyone who could graduate does" (seed: u64) {
  check_closed_courses(seed)
}

test "where courses have corequisites and some are closed, everyone who could graduate does" (
  seed: u64,
) {
  plain = random_college(seed)
  check_graduation(with_closed_courses(with_corequisites(each(plain, with_more_choice(plain)))))
}

test "a closed course doesn't hide a way in through a circle" {
  check_closed_courses(each(505, 1323))
}

test "given time, all who could graduate do, though they fail, clash, wait and change major" (
  seed: u64,
) {
  var input = college_without_minimums(seed)

  // Courses that always clash aren't closed, and those that go together may then never be had.
  if input.courses.any(course => not course.corequisites.is_empty()) {
    for edit course in input.courses {
      for edit section in course.sections { section.meetings.clear() }
    }
  }

  college = copy input
  for edit cohort in input.cohorts {
    cohort.size = min(cohort.size, 2)

    // Time is no help to those who have no way to either major.
    open = open_to(college, cohort)
    if ["art", "law"].any(major => finishes(college, major, cohort.year, open)) {
      cohort.max_terms = 300
    }
  }

  check_graduation(input)
}
