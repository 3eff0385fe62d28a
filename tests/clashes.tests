// Checks that a clash only turns a student away if no choice of sections would cure it.

import random
import ./audit {
  any_college, college_with_corequisites, course_named, credits_of, has_prerequisites, overlap,
}
import ./helpers/colleges { with_busy_day }
import ./helpers/reach { any_set }
import ./helpers/samples { all_of, cohort, college, course, on_monday }
import ./plans { names_of, passed_before }
import /curriculum { simulate_scenario }
import /model/campus { Turn, watch_run }
import /model/catalog { Catalog, CourseId }
import /model/load
import /model/scenario { Cohort, Course, Scenario, Section }

fn three_in_a_morning(seed: u64) -> Scenario {
  courses = [on_monday("A", [9, 10]), on_monday("B", [10, 11]), on_monday("C", [9])]
  entering = Cohort { ..cohort(1, size: 100), max_credits: 9 }
  Scenario { ..college(courses, [all_of("A B C")], [entering]), seed }
}

test "two classes move to make room for a third, however the courses are listed" (seed: u64) {
  var input = three_in_a_morning(seed)
  if each(false, true) { input.courses.reverse() }
  for student in simulate_scenario(input).students {
    expect student.graduated and student.terms.size == 1
    expect student.terms[0].classes.map(class => "{class.course} {class.section}").sorted()
      == ["A fall 10", "B fall 11", "C fall 9"]
  }
}

test "a class doesn't move to a section that has no seats" (seed: u64) {
  var input = three_in_a_morning(seed)
  input.courses[1].sections[1].capacity = 0
  for student in simulate_scenario(input).students {
    expect student.graduated and student.terms.size == 2
    expect student.extra_terms.map(extra => extra.obstacle.cause) == [:clash]
  }
}

// Whether each course has a section that overlaps none of the others, by trying every choice.
fn has_timetable(courses: [List<Section>], chosen: [Section] = []) -> Bool {
  next = courses.first() else return true
  next.any(section => {
    not chosen.any(it => overlap(it, section)) and has_timetable(courses[1..], chosen + [section])
  })
}

fn open_sections(input: Scenario, offered: Catalog, turn: Turn, id: CourseId) -> List<Section> {
  course = offered.courses[id]
  open = course.sections.filter(it => turn.seats.left[it] > 0).map(it => offered.sections[it].name)
  course_named(input, course.name).sections.filter(section => open.has(section.id))
}

fn check_clashes(input: Scenario) {
  offered = load.read_catalog(input)
  for turn in watch_run(offered, input).flat_map(turns => turns) {
    held = turn.choice.timetable.courses(offered)
    for id, refusal in turn.choice.refusals {
      if refusal.obstacle is not :clash(..) { continue }
      wanted = Set.of([id] + refusal.partners + held).keys()
      if wanted.size > 8 { continue }
      expect not has_timetable(wanted.map(it => open_sections(input, offered, turn, it)))
    }
  }
}

// A program of up to ten required courses, which students try to take all at once.
fn one_busy_term(seed: u64) -> Scenario {
  var rng = random.stream(seed, 0)
  courses = List.filled_by(rng.between(3, 10), at => course("C{at}"))
  entering = Cohort { ..cohort(1, size: 6), max_credits: 30 }
  required = all_of(courses.map(it => it.id).join(" "))
  with_busy_day(Scenario { ..college(courses, [required], [entering]), seed }, hours: courses.size)
}

test "a student of up to eight classes is only refused if no timetable would fit" (seed: u64) {
  check_clashes(one_busy_term(seed))
}

test "so is one who replaces courses and gives up classes" (seed: u64) {
  check_clashes(any_college(seed))
}

// Tries every set of planned corequisites, and every choice of sections, for each course left out.
fn check_nothing_else_fits(input: Scenario, offered: Catalog, turn: Turn) {
  passed = Set.of(passed_before(offered, turn))
  held = names_of(offered, turn.choice.timetable.courses(offered))
  planned = names_of(offered, turn.choice.plan.steps.map(step => step.course))
  left_out = input.courses.filter(course => {
    planned.has(course.id) and not held.has(course.id) and has_prerequisites(course, passed)
  })

  for wanted in left_out {
    others = left_out.filter(it => it.id != wanted.id)
    expect not any_set([wanted], others, Set.of(held).union(passed), courses => {
      fits_beside(input, offered, turn, held, courses)
    })
  }
}

// Whether these courses and the `held` ones make a load of up to eight classes that all have seats.
pub fn fits_beside(
  input: Scenario,
  offered: Catalog,
  turn: Turn,
  held: [Text],
  courses: [Course],
) -> Bool {
  names = held + courses.map(it => it.id)
  sections = names.map(name => {
    id = offered.courses.find_where(it => it.name == name) else panic("no such course")
    open_sections(input, offered, turn, id)
  })

  credits_of(input, names) <= turn.student.cohort.max_credits
    and names.size <= 8
    and has_timetable(sections)
}

test "a planned course is only left out if it wouldn't fit with any planned corequisites" (
  seed: u64,
) {
  input = college_with_corequisites(seed)
  offered = load.read_catalog(input)
  for turn in watch_run(offered, input).flat_map(turns => turns) {
    check_nothing_else_fits(input, offered, turn)
  }
}
