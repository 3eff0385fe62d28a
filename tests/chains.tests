// Checks that a chain runs through the planned choice that a student could finish soonest.

import ./helpers/colleges {
  any_college, random_college, with_corequisites, with_long_core, with_more_circles,
  with_nothing_in_the_way,
}
import ./helpers/outcomes { blame, histories, tally, terms_lost_in }
import ./helpers/reach { meets, soonest_terms }
import ./helpers/records { course_named }
import ./helpers/samples {
  all_of, going_with, hundred_students, in_either_order, in_spring, one_of, open, with_fall_seats,
}
import ./helpers/turns { names_of, passed_before }
import /curriculum { simulate_scenario }
import /model/campus { Turn, watch_run }
import /model/catalog { Catalog }
import /model/load
import /model/plan { Plan }
import /model/scenario { Course, Scenario }

fn calculus(seed: u64, calc1: Course, before_stats: Str) -> Scenario {
  courses = [calc1, open("Calc2", after: "Calc1"), open("Stats", after: before_stats)]
  hundred_students(seed, in_either_order(courses), [all_of("Calc2 Stats")], planned_terms: 2)
}

fn either_calculus() -> Text { each("Calc1|Calc2", "Calc2|Calc1") }

test "a missing season isn't blamed on a chain through the later choice" (seed: u64) {
  input = calculus(seed, in_spring(open("Calc1")), either_calculus())
  expect tally(input) == ["100 /Calc1/Calc2 Stats"]
  expect blame(input) == ["100 not_offered Calc1 fall"] and terms_lost_in(input) == [1]
}

test "a full class isn't blamed on a chain through the later choice" (seed: u64) {
  input = calculus(seed, with_fall_seats(open("Calc1"), 60), either_calculus())
  expect simulate_scenario(input).cohorts[0].on_time == 60
  expect blame(input) == ["40 full Calc1 fall"]
}

test "a failure isn't blamed on a chain through the later choice" (seed: u64) {
  found = blame(calculus(seed, Course { ..open("Calc1"), pass_rate: 0.5 }, either_calculus()))
  expect found.size == 1 and found[0].ends_with(" failed Calc1")
}

test "a course that's never offered isn't blamed on a chain through the later choice" (seed: u64) {
  input = calculus(seed, Course { ..open("Calc1"), sections: [] }, either_calculus())
  expect blame(input) == ["300 not_offered Calc1 fall", "300 not_offered Calc1 spring"]
}

test "a chain that has no shorter way through is still blamed" (seed: u64) {
  input = calculus(seed, open("Calc1"), "Calc2")
  expect blame(input) == ["100 prerequisites Calc1"] and terms_lost_in(input) == [0]
}

// Stats goes with Calc1 in the first term, and Next follows it.
test "a chain runs through the sooner choice of corequisite too" (seed: u64) {
  stats = going_with(open("Stats"), either_calculus())
  maths = [in_spring(open("Calc1")), open("Calc2", after: "Calc1")]
  courses = in_either_order(maths[..] + [stats, open("Next", after: "Stats")])
  input = hundred_students(seed, courses, [all_of("Calc2 Stats Next")], planned_terms: 2)
  expect tally(input) == ["100 /Calc1 Stats/Calc2 Next"]
  expect blame(input) == ["100 not_offered Calc1 fall"]
}

// There's room for one course a term, and A unlocks three where Calc1 unlocks two.
test "a chain that doesn't exist makes no course more urgent" (seed: u64) {
  others = [open("A"), open("B", after: "A"), open("C", after: "A"), open("D", after: "A")]
  maths = [open("Calc1"), open("Calc2", after: "Calc1"), open("Stats", after: either_calculus())]
  courses = in_either_order(maths[..] + others)
  input = hundred_students(seed, courses, [all_of("B C D Calc2 Stats")], 7, max_credits: 3)
  expect histories(input).all(taken => taken.starts_with("A/Calc1/"))
}

// A and B are as easy, until A is refused.
test "an open choice could be finished sooner than one that was refused" (seed: u64) {
  retired = Course { ..open("R"), sections: [] }
  courses = [in_spring(open("A")), open("B"), retired, open("F"), open("X", after: "A|B")]
  input = hundred_students(seed, courses, [all_of("A F X"), one_of("B R")], 8, max_credits: 3)
  expect histories(input).all(taken => taken.starts_with("B/"))
}

// A student's planned courses, each with the first term in which they could finish it.
type Schedule { terms: Map<Text, Int>, passed: Set<Text> }

// Whether the course is in a group that isn't met yet, and no other could meet that one sooner.
fn Schedule.is_soonest_in(self, groups: [List<Text>], name: Str) -> Bool {
  groups.any(group => {
    group.has(name)
      and not meets([group], @passed)
      and group.filter_map(it => @terms.get(it)).min() == @terms[name]
  })
}

// The longest chain from this course through the others, where each is a soonest choice of the
// next.
fn Schedule.soonest_chain_from(self, input: Scenario, first: Str, others: [Text]) -> Int {
  rest = others.filter(name => name != first)
  chains = rest.filter_map(name => {
    course = course_named(input, name)
    is_before = @is_soonest_in(course.prerequisites, first)
    if not is_before and not @is_soonest_in(course.corequisites, first) { return none }
    Int(is_before) + @soonest_chain_from(input, name, rest)
  })

  chains.max() else 1
}

fn check_chains(input: Scenario, offered: Catalog, turn: Turn, plan: Plan) {
  planned = names_of(offered, plan.steps.map(step => step.course))
  passed = Set.of(passed_before(offered, turn))
  schedule = Schedule { terms: soonest_terms(input, turn.student.cohort, planned, passed), passed }

  // There's no soonest way to a course that can never be had.
  if schedule.terms.size < planned.size { return }

  for at, step in plan.steps {
    expect step.chain <= schedule.soonest_chain_from(input, planned[at], planned)
  }

  // A corequisite adds no term to a chain, even one that has to be taken a term ahead.
  if planned.all(name => course_named(input, name).corequisites.is_empty()) {
    expect schedule.terms.values().max() == Int(plan.steps[0].chain)
  }
}

fn check_every_plan(input: Scenario) {
  offered = load.read_catalog(input)
  for turn in watch_run(offered, input).flat_map(turns => turns) {
    check_chains(input, offered, turn, turn.student.plan)
    if turn.choice.plan != turn.student.plan {
      check_chains(input, offered, turn, turn.choice.plan)
    }
  }
}

test "each chain of every plan runs through the choices that could be finished soonest" (
  seed: u64,
) {
  check_every_plan(any_college(seed))
}

test "chains run through the soonest choices where students plan many that would do" (seed: u64) {
  college = with_long_core(with_more_circles(random_college(seed)))
  input = each(college, with_corequisites(college))
  check_every_plan(each(input, with_nothing_in_the_way(input)))
}
