// Checks the plans that students make in random colleges, by trying to do without each course.

import ./audit { any_college, finishes, has_prerequisites, with_nothing_in_the_way }
import ./colleges { random_college, with_more_choice }
import ./waste { has_saved_a_term, has_wasted_more }
import /curriculum { simulate_scenario }
import /model/campus { Turn, watch_run }
import /model/catalog { Catalog, CourseId }
import /model/choose { Choice, choose_classes }
import /model/load
import /model/obstacle { Obstacle }
import /model/plan { outlook }
import /model/samples { art_student }
import /model/scenario { Scenario }
import /model/timetable { Seats }

// Whether a student could take all of these courses, in some order, and graduate by them.
pub fn is_enough(input: Scenario, major: Str, year: Int, courses: Set<Text>) -> Bool {
  var passed = Set<Text>()
  for _ in 0..courses.size {
    next = input.courses.first_where(course => {
      courses.has(course.id) and not passed.has(course.id) and has_prerequisites(course, passed)
    }) else return false

    passed.add(next.id)
  }

  finishes(input, major, year, passed)
}

pub fn names_of(offered: Catalog, courses: [CourseId]) -> List<Text> {
  courses.map(id => offered.courses[id].name)
}

pub fn passed_before(offered: Catalog, turn: Turn) -> List<Text> {
  names_of(offered, turn.student.transcript.terms.flat_map(term => term.passed))
}

// The turns of an art student who has the college to themselves.
fn turns_alone(input: Scenario, offered: Catalog, number: Size) -> List<Turn> {
  var student = art_student(offered, number), turns = List<Turn>()
  student.cohort = Frozen.of(input.cohorts[0])
  student.plan = outlook(offered, student)
  while not student.has_left() {
    seats = Seats(offered, turns.size % offered.seasons.size)
    choice = choose_classes(offered, student, seats)
    turns.push(Turn { student, seats, choice })

    taken = choice.timetable.courses(offered)
    passed = taken.filter(id => student.luck.passes(offered.courses[id], student.times_failed(id)))
    student.failures.extend(taken.filter(id => not passed.has(id)))
    student.transcript.add_term(offered, choice.timetable.sections, passed, none)
    student.plan = choice.plan.after_term(offered, student, passed.size < taken.size)
  }

  turns
}

fn check_plans(input: Scenario, offered: Catalog, turns: [Turn]) {
  for turn in turns {
    major = offered.major_name(turn.student.transcript.degree)
    year = turn.student.transcript.catalog_year
    planned = names_of(offered, turn.choice.plan.steps.map(step => step.course))
    whole = Set.of(passed_before(offered, turn) + planned)
    expect is_enough(input, major, year, whole)

    spare = planned.filter(name => is_enough(input, major, year, whole.filter(it => it != name)))
    expect spare == []
  }
}

test "a plan is enough to graduate, and wouldn't be without any one of its courses" (seed: u64) {
  input = each(random_college(seed), with_more_choice(random_college(seed)))
  offered = load.read_catalog(input)
  check_plans(input, offered, turns_alone(input, offered, each(0..4)))
}

// Whether what turned the student away from this course is still in their way.
fn is_in_the_way(offered: Catalog, choice: Choice, course: CourseId, obstacle: Obstacle) -> Bool {
  match obstacle {
    :credit_limit => offered.courses[course].credits > choice.room
    :clash(_, other, _) => choice.timetable.courses(offered).has(other)
    else => true
  }
}

fn check_timetables(input: Scenario, offered: Catalog, turns: [Turn]) {
  for turn in turns {
    choice = turn.choice
    planned = choice.plan.steps.map(step => step.course)
    enrolled = choice.timetable.courses(offered)
    expect enrolled.filter(id => not planned.has(id)) == []

    credits = enrolled.sum(id => Int(offered.courses[id].credits))
    expect choice.room == turn.student.cohort.max_credits - credits
    for id, refusal in choice.refusals {
      expect not enrolled.has(id) and is_in_the_way(offered, choice, id, refusal.obstacle)
    }

    passed = Set.of(passed_before(offered, turn))
    for course in input.courses {
      id = planned.first_where(it => offered.courses[it].name == course.id) else continue
      expect enrolled.has(id) or choice.refusals.has(id) or not has_prerequisites(course, passed)
    }
  }
}

fn check_timetables_alone(seed: u64) {
  input = each(random_college(seed), with_more_choice(random_college(seed)))
  offered = load.read_catalog(input)
  check_timetables(input, offered, turns_alone(input, offered, each(0..4)))
}

test "a student enrolls in just those of their plan's courses that nothing keeps them from" (
  seed: u64,
) {
  check_timetables_alone(seed)
}

test "a class that a replacement made spare isn't kept" { check_timetables_alone(245761) }

test "plans and timetables are as sound for those who compete for seats and change major" (
  seed: u64,
) {
  input = any_college(seed)
  offered = load.read_catalog(input)
  for turns in watch_run(offered, input) {
    check_plans(input, offered, turns)
    check_timetables(input, offered, turns)
  }
}

fn wasted_to_save_a_term(input: Scenario, offered: Catalog, turns: [Turn]) -> Bool {
  for at in 1..turns.size {
    if has_wasted_more(input, offered, turns[at - 1], turns[at])
        and has_saved_a_term(input, offered, turns[at - 1], turns[at]) {
      return true
    }
  }

  false
}

fn check_records(seed: u64) {
  input =
    with_nothing_in_the_way(each(random_college(seed), with_more_choice(random_college(seed))))
  offered = load.read_catalog(input)
  turns = watch_run(offered, input)
  for number, student in simulate_scenario(input).students {
    expect student.graduated
    if wasted_to_save_a_term(input, offered, turns[number]) { continue }

    taken = Set.of(student.terms.flat_map(term => term.classes.map(class => class.course)))
    unneeded = taken.keys().filter(name => {
      is_enough(input, student.major, student.catalog_year, taken.filter(it => it != name))
    })

    expect unneeded == []
  }
}

test "with nothing in their way, nobody graduates with a needless course, unless they saved a term" (
  seed: u64,
) {
  check_records(seed)
}

test "planning afresh doesn't waste a passed course" { check_records(12) }

test "a full load is no reason to waste a passed course" { check_records(9980720328602858585) }

test "a shorter plan is a reason to waste one" { check_records(361551100772796669) }
