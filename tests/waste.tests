// Checks when a student with no setback moves to a plan that wastes a course that they've passed.

import ./audit { any_college, credits_of, with_nothing_in_the_way }
import ./colleges { random_college, with_wide_route }
import ./detours { most_terms }
import ./plans { is_enough, names_of, passed_before }
import /model/campus { Turn, watch_run }
import /model/catalog { Catalog }
import /model/load
import /model/plan { Plan, outlook }
import /model/scenario { Scenario }

fn planned_in(offered: Catalog, plan: Plan) -> List<Text> {
  names_of(offered, plan.steps.map(step => step.course)).sorted()
}

fn best_case(input: Scenario, offered: Catalog, turn: Turn, plan: Plan) -> Int {
  credits = credits_of(input, planned_in(offered, plan))
  max(plan.steps[0].chain, credits.ceil_div(turn.student.cohort.max_credits))
}

// The courses that the student has passed, but could graduate without by these planned ones.
fn unneeded(input: Scenario, offered: Catalog, turn: Turn, planned: [Text]) -> Set<Text> {
  record = turn.student.transcript
  passed = Set.of(passed_before(offered, turn))
  whole = Set.of(planned).union(passed)
  passed.filter(name => {
    is_enough(
      input,
      offered.major_name(record.degree),
      record.catalog_year,
      whole.filter(it => it != name),
    )
  })
}

fn check_change_of_plan(input: Scenario, offered: Catalog, last: Turn, turn: Turn) {
  term = turn.student.transcript.terms.last() else panic("it isn't their first turn")
  if term.passed.size < term.sections.size or term.next_degree != term.degree { return }

  plan = turn.student.plan
  terms = best_case(input, offered, turn, plan)
  expect terms <= best_case(input, offered, turn, outlook(offered, turn.student))

  passed = Set.of(passed_before(offered, turn))
  kept = planned_in(offered, last.choice.plan).filter(name => not passed.has(name))
  wasted = unneeded(input, offered, turn, planned_in(offered, plan))
  expect unneeded(input, offered, turn, kept).has_all(wasted)
    or terms < most_terms(input, turn.student.cohort, kept, passed)
}

test "between terms, a passed course is wasted if and only if that saves a term" (seed: u64) {
  input = if each(false, true) {
    with_nothing_in_the_way(with_wide_route(random_college(seed)))
  } else {
    any_college(seed)
  }

  offered = load.read_catalog(input)
  for turns in watch_run(offered, input) {
    for at in 1..turns.size {
      check_change_of_plan(input, offered, turns[at - 1], turns[at])
    }
  }
}
