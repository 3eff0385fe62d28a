// Checks that a clash only turns a student away if no choice of sections would cure it.

import random
import ./helpers/colleges { any_college, college_with_corequisites, with_busy_day }
import ./helpers/reach { any_set }
import ./helpers/records { has_prerequisites }
import ./helpers/samples { all_of, cohort, college, course, on_monday }
import ./helpers/turns { fits_beside, has_timetable, names_of, open_sections, passed_before }
import /curriculum { simulate_scenario }
import /model/campus { Turn, watch_run }
import /model/catalog { Catalog }
import /model/load
import /model/scenario { Cohort, Scenario }

fn three_in_a_morning(seed: u64) -> Scenario {
  courses = [on_monday("A", [9, 10]), on_monday("B", [10, 11]), on_monday("C", [9])]
  entering = Cohort { ..cohort(1, size: 100), max_credits: 9 }
  Scenario { ..college(courses, [all_of("A B C")], [entering]), seed }
}

test "two classes move to make room for a third, however the courses are listed" (seed: u64) {
  var input = three_in_a_morning(seed)
  if each(false, true) { input.courses.reverse() }
  for student in simulate_scenario(input).students {
    expect student.graduated and student.terms.size == 1
    expect student.terms[0].classes.map(class => "{class.course} {class.section}").sorted()
      == ["A fall 10", "B fall 11", "C fall 9"]
  }
}

test "a class doesn't move to a section that has no seats" (seed: u64) {
  var input = three_in_a_morning(seed)
  input.courses[1].sections[1].capacity = 0
  for student in simulate_scenario(input).students {
    expect student.graduated and student.terms.size == 2
    expect student.extra_terms.map(extra => extra.obstacle.cause) == [:clash]
  }
}

fn check_clashes(input: Scenario) {
  offered = load.read_catalog(input)
  for turn in watch_run(offered, input).flat_map(turns => turns) {
    held = turn.choice.timetable.courses(offered)
    for id, refusal in turn.choice.refusals {
      if refusal.obstacle is not :clash(..) { continue }
      wanted = Set.of([id] + refusal.partners + held).keys()
      if wanted.size > 8 { continue }
      expect not has_timetable(wanted.map(it => open_sections(input, offered, turn, it)))
    }
  }
}

// A program of up to ten required courses, which students try to take all at once.
fn one_busy_term(seed: u64) -> Scenario {
  var rng = random.stream(seed, 0)
  courses = List.filled_by(rng.between(3, 10), at => course("C{at}"))
  entering = Cohort { ..cohort(1, size: 6), max_credits: 30 }
  required = all_of(courses.map(it => it.id).join(" "))
  with_busy_day(Scenario { ..college(courses, [required], [entering]), seed }, hours: courses.size)
}

test "a student of up to eight classes is only refused if no timetable would fit" (seed: u64) {
  check_clashes(one_busy_term(seed))
}

test "a student who replaces courses is only refused for a clash if no timetable would fit" (
  seed: u64,
) {
  check_clashes(any_college(seed))
}

// Tries every set of planned corequisites, and every choice of sections, for each course left out.
fn check_nothing_else_fits(input: Scenario, offered: Catalog, turn: Turn) {
  passed = Set.of(passed_before(offered, turn))
  held = names_of(offered, turn.choice.timetable.courses(offered))
  planned = names_of(offered, turn.choice.plan.steps.map(step => step.course))
  left_out = input.courses.filter(course => {
    planned.has(course.id) and not held.has(course.id) and has_prerequisites(course, passed)
  })

  for wanted in left_out {
    others = left_out.filter(it => it.id != wanted.id)
    expect not any_set([wanted], others, Set.of(held).union(passed), courses => {
      fits_beside(input, offered, turn, held, courses)
    })
  }
}

test "a planned course is only left out if it wouldn't fit with any planned corequisites" (
  seed: u64,
) {
  input = college_with_corequisites(seed)
  offered = load.read_catalog(input)
  for turn in watch_run(offered, input).flat_map(turns => turns) {
    check_nothing_else_fits(input, offered, turn)
  }
}
