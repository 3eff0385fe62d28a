// Checks when a student with no setback moves to a plan that wastes a course that they've passed.

import ./helpers/chains { most_terms }
import ./helpers/colleges {
  any_college, random_college, with_more_choice, with_nothing_in_the_way, with_wide_route,
}
import ./helpers/reach { is_enough, meets, within_reach }
import ./helpers/records { course_named, credits_of, finishes }
import ./helpers/turns { names_of, passed_before }
import /curriculum { simulate_scenario }
import /model/campus { Turn, watch_run }
import /model/catalog { Catalog }
import /model/load
import /model/plan { Plan, outlook }
import /model/scenario { Scenario }

fn planned_in(offered: Catalog, plan: Plan) -> List<Text> {
  names_of(offered, plan.steps.map(step => step.course)).sorted()
}

fn best_case(input: Scenario, offered: Catalog, turn: Turn, plan: Plan) -> Int {
  credits = credits_of(input, planned_in(offered, plan))
  max(plan.steps[0].chain, credits.ceil_div(turn.student.cohort.max_credits))
}

// The courses that the student has passed, but could graduate without by these planned ones.
fn unneeded(input: Scenario, offered: Catalog, turn: Turn, planned: [Text]) -> Set<Text> {
  record = turn.student.transcript
  passed = Set.of(passed_before(offered, turn))
  whole = Set.of(planned).union(passed)
  waived = passed_without_corequisites(input, offered, turn)
  passed.filter(name => {
    rest = within_reach(input, whole.filter(it => it != name), waived)
    is_last = rest.size == whole.size - 1 or not course_named(input, name).corequisites.is_empty()
    is_last and finishes(input, offered.major_name(record.degree), record.catalog_year, rest)
  })
}

fn passed_without_corequisites(input: Scenario, offered: Catalog, turn: Turn) -> Set<Text> {
  var passed = Set<Text>(), found = Set<Text>()
  for term in turn.student.transcript.terms {
    names = names_of(offered, term.passed)
    passed.extend(names)
    found.extend(names.filter(name => not meets(course_named(input, name).corequisites, passed)))
  }

  found
}

// What's left of the plan that the student registered by in their last turn.
fn left_of_plan(offered: Catalog, last: Turn, turn: Turn) -> List<Text> {
  passed = passed_before(offered, turn)
  planned_in(offered, last.choice.plan).filter(name => not passed.has(name))
}

// Whether they came to this turn with a plan that wastes a course that their last one didn't.
fn has_wasted_more(input: Scenario, offered: Catalog, last: Turn, turn: Turn) -> Bool {
  wasted = unneeded(input, offered, turn, planned_in(offered, turn.student.plan))
  not unneeded(input, offered, turn, left_of_plan(offered, last, turn)).has_all(wasted)
}

fn has_saved_a_term(input: Scenario, offered: Catalog, last: Turn, turn: Turn) -> Bool {
  passed = Set.of(passed_before(offered, turn))
  best_case(input, offered, turn, turn.student.plan)
    < most_terms(input, turn.student.cohort, left_of_plan(offered, last, turn), passed)
}

fn check_change_of_plan(input: Scenario, offered: Catalog, last: Turn, turn: Turn) {
  term = turn.student.transcript.terms.last() else panic("it isn't their first turn")
  if term.passed.size < term.sections.size or term.next_degree != term.degree { return }
  if not last.lost.is_empty() { return }

  expect best_case(input, offered, turn, turn.student.plan)
    <= best_case(input, offered, turn, outlook(offered, turn.student))
  expect has_saved_a_term(input, offered, last, turn)
    or not has_wasted_more(input, offered, last, turn)
}

test "between terms, a passed course is wasted if and only if that saves a term" (seed: u64) {
  input = if each(false, true) {
    with_nothing_in_the_way(with_wide_route(random_college(seed)))
  } else {
    any_college(seed)
  }

  offered = load.read_catalog(input)
  for turns in watch_run(offered, input) {
    for at in 1..turns.size {
      check_change_of_plan(input, offered, turns[at - 1], turns[at])
    }
  }
}

fn wasted_to_save_a_term(input: Scenario, offered: Catalog, turns: [Turn]) -> Bool {
  for at in 1..turns.size {
    if has_wasted_more(input, offered, turns[at - 1], turns[at])
        and has_saved_a_term(input, offered, turns[at - 1], turns[at]) {
      return true
    }
  }

  false
}

fn check_records(seed: u64) {
  input =
    with_nothing_in_the_way(each(random_college(seed), with_more_choice(random_college(seed))))
  offered = load.read_catalog(input)
  turns = watch_run(offered, input)
  for number, student in simulate_scenario(input).students {
    expect student.graduated
    if wasted_to_save_a_term(input, offered, turns[number]) { continue }

    taken = Set.of(student.terms.flat_map(term => term.classes.map(class => class.course)))
    unneeded = taken.keys().filter(name => {
      is_enough(input, student.major, student.catalog_year, taken.filter(it => it != name))
    })

    expect unneeded == []
  }
}

test "with nothing in their way, nobody graduates with a needless course, unless they saved a term" (
  seed: u64,
) {
  check_records(seed)
}

test "planning afresh doesn't waste a passed course" { check_records(12) }

test "a full load is no reason to waste a passed course" { check_records(9980720328602858585) }

test "a shorter plan is a reason to waste a passed course" { check_records(361551100772796669) }
