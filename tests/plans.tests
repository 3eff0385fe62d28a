// Checks the plans that students make in random colleges, by trying to do without each course.

import ./audit { finishes, has_prerequisites, with_nothing_in_the_way }
import ./colleges { random_college, with_more_choice }
import /curriculum { simulate_scenario }
import /model/catalog { Catalog, CourseId }
import /model/choose { Choice, choose_classes }
import /model/load
import /model/obstacle { Obstacle }
import /model/plan { outlook }
import /model/samples { art_student }
import /model/scenario { Scenario }
import /model/timetable { Seats }

// Whether a student could take all of these courses, in some order, and graduate by them.
fn is_enough(input: Scenario, major: Str, year: Int, courses: Set<Text>) -> Bool {
  var passed = Set<Text>()
  for _ in 0..courses.size {
    next = input.courses.first_where(course => {
      courses.has(course.id) and not passed.has(course.id) and has_prerequisites(course, passed)
    }) else return false

    passed.add(next.id)
  }

  finishes(input, major, year, passed)
}

fn names_of(offered: Catalog, courses: [CourseId]) -> List<Text> {
  courses.map(id => offered.courses[id].name)
}

// One art student's turn at registration, and the courses that they had passed by then.
type Turn { passed: List<CourseId>, choice: Choice }

fn turns_in(input: Scenario, offered: Catalog, number: Size) -> List<Turn> {
  var student = art_student(offered, number), turns = List<Turn>(), so_far = List<CourseId>()
  student.cohort = Frozen.of(input.cohorts[0])
  student.plan = outlook(offered, student)
  while not student.has_left() {
    choice = choose_classes(offered, student, Seats(offered, turns.size % offered.seasons.size))
    turns.push(Turn { passed: so_far, choice })

    taken = choice.timetable.courses(offered)
    passed = taken.filter(id => student.luck.passes(offered.courses[id], student.times_failed(id)))
    student.failures.extend(taken.filter(id => not passed.has(id)))
    student.transcript.add_term(offered, choice.timetable.sections, passed, none)
    student.plan = choice.plan.after_term(offered, student, passed.size < taken.size)
    so_far.extend(passed)
  }

  turns
}

fn check_plans(seed: u64) {
  input = each(random_college(seed), with_more_choice(random_college(seed)))
  offered = load.read_catalog(input)
  for turn in turns_in(input, offered, each(0..4)) {
    planned = names_of(offered, turn.choice.plan.steps.map(step => step.course))
    whole = Set.of(names_of(offered, turn.passed) + planned)
    expect is_enough(input, "art", 2026, whole)

    spare = planned.filter(name => is_enough(input, "art", 2026, whole.filter(it => it != name)))
    expect spare == []
  }
}

test "a plan is enough to graduate, and wouldn't be without any one of its courses" (seed: u64) {
  check_plans(seed)
}

// Whether what turned the student away from this course is still in their way.
fn is_in_the_way(offered: Catalog, choice: Choice, course: CourseId, obstacle: Obstacle) -> Bool {
  match obstacle {
    :credit_limit => offered.courses[course].credits > choice.room
    :clash(_, other, _) => choice.timetable.courses(offered).has(other)
    else => true
  }
}

fn check_timetables(seed: u64) {
  input = each(random_college(seed), with_more_choice(random_college(seed)))
  offered = load.read_catalog(input)
  for turn in turns_in(input, offered, each(0..4)) {
    choice = turn.choice
    planned = choice.plan.steps.map(step => step.course)
    enrolled = choice.timetable.courses(offered)
    expect enrolled.filter(id => not planned.has(id)) == []

    credits = enrolled.sum(id => Int(offered.courses[id].credits))
    expect choice.room == input.cohorts[0].max_credits - credits
    for id, refusal in choice.refusals {
      expect not enrolled.has(id) and is_in_the_way(offered, choice, id, refusal.obstacle)
    }

    passed = Set.of(names_of(offered, turn.passed))
    for course in input.courses {
      id = planned.first_where(it => offered.courses[it].name == course.id) else continue
      expect enrolled.has(id) or choice.refusals.has(id) or not has_prerequisites(course, passed)
    }
  }
}

test "a student enrolls in just those of their plan's courses that nothing keeps them from" (
  seed: u64,
) {
  check_timetables(seed)
}

test "a class that a replacement made spare isn't kept" { check_timetables(245761) }

fn check_records(seed: u64) {
  input =
    with_nothing_in_the_way(each(random_college(seed), with_more_choice(random_college(seed))))
  for student in simulate_scenario(input).students {
    taken = Set.of(student.terms.flat_map(term => term.classes.map(class => class.course)))
    unneeded = taken.keys().filter(name => {
      is_enough(input, student.major, student.catalog_year, taken.filter(it => it != name))
    })

    expect student.graduated and unneeded == []
  }
}

test "with nothing in their way, nobody graduates with a course that they didn't need" (seed: u64) {
  check_records(seed)
}

test "planning afresh doesn't waste a passed course" { check_records(12) }

test "a full load is no reason to waste a passed course" { check_records(9980720328602858585) }
