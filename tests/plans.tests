// Checks the plans that students make in random colleges, by trying to do without each course.

import ./helpers/colleges { any_college, random_college, with_more_choice }
import ./helpers/reach { any_set, is_enough, within_reach }
import ./helpers/records { finishes, has_prerequisites }
import ./helpers/samples { art_student }
import ./helpers/turns { names_of, passed_before }
import /model/campus { Turn, watch_run }
import /model/catalog { Catalog }
import /model/choose { Choice, Refusal, choose_classes }
import /model/load
import /model/plan { outlook }
import /model/scenario { Cohort, Scenario }
import /model/timetable { Seats }

// The turns of an art student who has the college to themselves.
fn turns_alone(input: Scenario, offered: Catalog, number: Size) -> List<Turn> {
  var student = art_student(offered, number), turns = List<Turn>()
  student.cohort = Frozen.of(input.cohorts[0])
  student.plan = outlook(offered, student)
  while not student.has_left() {
    seats = Seats(offered, turns.size % offered.seasons.size)
    choice = choose_classes(offered, student, seats)
    turns.push(Turn { student, seats, choice })

    taken = choice.timetable.courses(offered)
    passed = taken.filter(id => student.luck.passes(offered.courses[id], student.times_failed(id)))
    student.failures.extend(taken.filter(id => not passed.has(id)))
    student.transcript.add_term(offered, choice.timetable.sections, passed, none)
    student.plan = choice.plan.after_term(offered, student, passed.size < taken.size)
  }

  turns
}

fn check_plans(input: Scenario, offered: Catalog, turns: [Turn]) {
  for turn in turns {
    major = offered.major_name(turn.student.transcript.degree)
    year = turn.student.transcript.catalog_year
    planned = names_of(offered, turn.choice.plan.steps.map(step => step.course))
    passed = Set.of(passed_before(offered, turn))
    whole = Set.of(planned).union(passed)
    expect is_enough(input, major, year, whole, passed)

    // A course may go along with those that depend on it, unless that leaves another to be taken
    // with more than fits in a term.
    cohort: Cohort = turn.student.cohort
    spare = planned.filter(name => {
      rest = within_reach(input, whole.filter(it => it != name), passed)
      finishes(input, major, year, rest)
        and within_reach(input, rest, passed, cohort)
          == within_reach(input, whole, passed, cohort).intersection(rest)
    })

    expect spare == []
  }
}

test "a plan is enough to graduate, and wouldn't be without any one of its courses" (seed: u64) {
  input = each(random_college(seed), with_more_choice(random_college(seed)))
  offered = load.read_catalog(input)
  check_plans(input, offered, turns_alone(input, offered, each(0..4)))
}

// Whether what turned the student away from this course is still in their way.
fn is_in_the_way(offered: Catalog, choice: Choice, refusal: Refusal) -> Bool {
  enrolled = choice.timetable.courses(offered)
  wanted = [refusal.step.course] + refusal.partners
  match refusal.obstacle {
    :credit_limit =>
      offered.credits_of_courses(wanted.filter(id => not enrolled.has(id))) > choice.room
    :clash(_, other, _) => enrolled.has(other) or wanted.has(other)
    else => true
  }
}

fn check_timetables(input: Scenario, offered: Catalog, turns: [Turn]) {
  for turn in turns {
    choice = turn.choice
    planned = choice.plan.steps.map(step => step.course)
    enrolled = choice.timetable.courses(offered)
    expect enrolled.filter(id => not planned.has(id)) == []

    credits = enrolled.sum(id => Int(offered.courses[id].credits))
    expect choice.room == turn.student.cohort.max_credits - credits
    for id, refusal in choice.refusals {
      expect not enrolled.has(id) and is_in_the_way(offered, choice, refusal)
    }

    passed = Set.of(passed_before(offered, turn))
    ready = input.courses.filter(course => {
      names_of(offered, planned).has(course.id) and has_prerequisites(course, passed)
    })

    for course in ready {
      id = planned.first_where(it => offered.courses[it].name == course.id) else continue
      others = ready.filter(it => it.id != course.id)
      expect enrolled.has(id)
        or choice.refusals.has(id)
        or not any_set([course], others, passed, _ => true)
    }
  }
}

fn check_timetables_alone(seed: u64) {
  input = each(random_college(seed), with_more_choice(random_college(seed)))
  offered = load.read_catalog(input)
  check_timetables(input, offered, turns_alone(input, offered, each(0..4)))
}

test "a student enrolls in just those of their plan's courses that nothing keeps them from" (
  seed: u64,
) {
  check_timetables_alone(seed)
}

test "a class that a replacement made spare isn't kept" { check_timetables_alone(245761) }

test "plans and timetables are sound for those who compete for seats and change major" (seed: u64) {
  input = any_college(seed)
  offered = load.read_catalog(input)
  for turns in watch_run(offered, input) {
    check_plans(input, offered, turns)
    check_timetables(input, offered, turns)
  }
}
