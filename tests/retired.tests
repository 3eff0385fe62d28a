// Checks that a student finds their way around courses that nobody can take.

import random
import ./audit { any_college, routes_for, with_nothing_in_the_way }
import ./colleges { random_college, with_more_choice, with_more_circles }
import ./routes { courses_named, includes }
import /curriculum { simulate_scenario }
import /model/scenario { Cohort, Course, Scenario }

// The same college, where some courses have no sections, no seats or too many credits. Nothing else
// is in anyone's way.
fn with_closed_courses(college: Scenario) -> Scenario {
  var rng = random.stream(college.seed, 2), input = with_nothing_in_the_way(college)
  for edit course in input.courses {
    match rng.below(12) {
      0 | 1 => course.sections.clear()
      2 => for edit section in course.sections { section.capacity = 0 }
      3 => course.credits += 5
      else => {}
    }
  }

  input
}

pub fn is_open(course: Course, cohort: Cohort) -> Bool {
  course.credits <= cohort.max_credits and course.sections.any(section => section.capacity > 0)
}

// Each student has to graduate if, and only if, the open courses are enough for their last major.
fn check_graduation(input: Scenario) {
  students = simulate_scenario(input).students
  for cohort in input.cohorts {
    open = courses_named(input, input.courses.filter(it => is_open(it, cohort)).map(it => it.id))
    routes = routes_for(input, cohort)
    for student in students.filter(it => it.cohort == cohort.name) {
      could_graduate = routes[student.major].any(route => includes(open, route.courses))
      expect student.graduated == could_graduate
    }
  }
}

fn check_closed_courses(seed: u64) {
  plain = random_college(seed)
  input = each(plain, with_more_choice(plain), with_more_circles(plain))
  check_graduation(with_closed_courses(input))
}

test "where some courses are closed, everyone who could graduate does" (seed: u64) {
  check_closed_courses(seed)
}

test "a closed course doesn't hide a way in through a circle" {
  check_closed_courses(each(505, 1323))
}

test "given time, so do those who also fail, clash, wait and change major" (seed: u64) {
  var input = any_college(seed)
  for edit cohort in input.cohorts {
    cohort.size = min(cohort.size, 2)
    cohort.max_terms = 300
  }

  check_graduation(input)
}
