// Checks that each extra term's obstacle is one that its student really met. The evidence is the
// scenario, the report and the courses that the student was planning at the time.

import ./helpers/chains { longest_chain_from }
import ./helpers/colleges { any_college, with_nothing_in_the_way }
import ./helpers/outcomes { blame }
import ./helpers/reach { any_set, soonest_terms, total_credits }
import ./helpers/records {
  course_named, credits_of, has_prerequisites, major_after, overlap, passed_in_first, section_of,
}
import ./helpers/routes { Route, courses_named, includes, plans_after, routes_for }
import ./helpers/samples { credits_from, hundred_students, in_spring, one_of, open }
import ./helpers/turns { as_registered, names_of }
import /curriculum { rank_fixes, simulate_scenario }
import /model/campus { Turn, watch_run }
import /model/catalog { Catalog }
import /model/delays { Delay }
import /model/load
import /model/report { ClassRecord, NamedObstacle, Report, StudentRecord, TermRecord }
import /model/scenario { Cohort, Course, MajorChange, Scenario, Section }

// The courses that a student meant to take, in one term.
type Plans {
  // As they came to register, and once they had.
  before: List<Text>,
  after: List<Text>,
  // Those that they tried for in between, if a plan with no spare course could have had them.
  // Where there are corequisites, it's all that they tried for.
  substitutes: List<Text>,
  // The fewest terms that they could have needed as they came to register.
  terms_left: Int,
  // Whether the longest chain had grown by the time that they had registered.
  has_longer_chain: Bool,
  // The length of the chain that each course starts, if it was planned in the end or refused.
  chains: Map<Text, Int>,
  refusals: List<Refused>,
}

// A course that was refused, the one that its obstacle names, and the last plan that had it if it
// was replaced.
type Refused { course: Text, blamed: Text, old_plan: List<Text> }

// In `student`, a class that was lost to a cancellation shows as failed. `attended` leaves it out.
type Case { cohort: Cohort, student: StudentRecord, attended: List<TermRecord>, plans: List<Plans> }

fn cohort_of(input: Scenario, student: StudentRecord) -> Cohort {
  input.cohorts.first_where(cohort => cohort.name == student.cohort) else panic("no such cohort")
}

// Whether this obstacle kept the student's first plan from fitting in that many terms.
fn was_too_long(input: Scenario, case: Case, obstacle: NamedObstacle, terms: Int) -> Bool {
  plan = case.plans[0].before
  if obstacle.cause is :credit_limit {
    return credits_of(input, plan) > terms * case.cohort.max_credits
  }

  first = obstacle.course else return false
  soonest = soonest_terms(input, case.cohort, plan, Set())
  obstacle.cause is :prerequisites
    and not plan.all(name => soonest.has(name) and soonest[name] <= terms)
    and plan.has(first)
    and course_named(input, first).prerequisites.is_empty()
    and longest_chain_from(input, first, plan, Set()) > terms
}

// A student's place in the order of registration for their term at that position, but for the
// lottery. The highest goes first.
fn standing(input: Scenario, student: StudentRecord, at: Int) -> (Int, Int) {
  (cohort_of(input, student).priority, credits_of(input, passed_in_first(student, at).keys()))
}

// The standing of each student who had a seat in that class.
fn seat_holders(
  input: Scenario,
  cases: [Case],
  year: Int,
  course: Str,
  section: Str,
) -> List<(Int, Int)> {
  cases.filter_map(case => {
    student = case.student
    at = try student.terms.find_where(term => {
      term.year == year and term.classes.any(it => it.course == course and it.section == section)
    })

    standing(input, student, at)
  })
}

fn has_run(cases: [Case], year: Int, class: ClassRecord) -> Bool {
  cases.any(case => case.attended.any(term => {
    term.year == year
      and term.classes.any(it => it.course == class.course and it.section == class.section)
  }))
}

fn sections_in(course: Course, term: TermRecord) -> List<Section> {
  course.sections.filter(section => section.season == term.season)
}

// The courses that were left waiting for a prerequisite, in the student's term at that position.
fn waiting_in(input: Scenario, case: Case, at: Int) -> List<Course> {
  passed = passed_in_first(case.student, at)
  planned = case.plans[at].after.map(name => course_named(input, name))
  ready = planned.filter(course => has_prerequisites(course, passed))
  planned.filter(course => {
    not has_prerequisites(course, passed)
      or not any_set([course], apart_from(course, ready), passed, _ => true)
  })
}

fn apart_from(course: Course, courses: [Course]) -> List<Course> {
  courses.filter(it => it.id != course.id)
}

// The course, and those of the others that its corequisites lead to.
fn along_with_corequisites(course: Course, others: [Course]) -> List<Course> {
  var found: List<Course> = [course]
  for _ in others {
    for other in others {
      is_listed = found.any(it => it.corequisites.any(group => group.has(other.id)))
      if is_listed and not found.any(it => it.id == other.id) { found.push(other) }
    }
  }

  found
}

// Whether the student met this obstacle in their term at that position.
fn was_met(input: Scenario, cases: [Case], case: Case, obstacle: NamedObstacle, at: Int) -> Bool {
  term = case.student.terms[at]
  if obstacle.cause is :major_change {
    major = major_after(case.student, at + 1)
    return obstacle.major == major and major != term.major
  }

  plans = case.plans[at]
  passed = passed_in_first(case.student, at)
  taken = term.classes.map(class => class.course)
  room = case.cohort.max_credits - credits_of(input, taken)
  wanted = plans.before + plans.after + plans.substitutes
  missed = wanted.map(name => course_named(input, name)).filter(course => {
    has_prerequisites(course, passed) and not taken.has(course.id)
  })

  waiting = waiting_in(input, case, at)
  left = plans.after.filter(name => not taken.has(name)).map(name => course_named(input, name))
  would_have_fitted = waiting.any(course => {
    any_set(
      [course],
      apart_from(course, left),
      Set.of(taken).union(passed),
      it => total_credits(it) <= room,
    )
  })

  if obstacle.cause is :credit_limit {
    return missed.any(course => total_credits(along_with_corequisites(course, missed)) > room)
      or (waiting.size > 0 and not would_have_fitted)
  }

  course = course_named(input, obstacle.course else return false)
  if passed.has(course.id) or not has_prerequisites(course, passed) { return false }

  sections = sections_in(course, term)
  was_refused = obstacle.season == term.season and missed.any(it => it.id == course.id)
  match obstacle.cause {
    :not_offered => was_refused and sections.is_empty()
    :full => was_refused and sections.any(section => {
      holders = seat_holders(input, cases, term.year, course.id, section.id)
      holders.size == section.capacity
        and holders.all(holder => holder >= standing(input, case.student, at))
    })
    :clash => {
      other = course_named(input, obstacle.other_course else return false)
      tried = wanted.map(name => course_named(input, name))
      go_together = tried.any(it => {
        found = along_with_corequisites(it, tried).map(each => each.id)
        found.has(course.id) and found.has(other.id) and missed.any(each => found.has(each.id))
      })

      ((was_refused and taken.has(other.id)) or (go_together and obstacle.season == term.season))
        and sections_in(other, term).any(a => sections.any(b => overlap(a, b)))
    }
    :cancelled => obstacle.season == term.season and term.classes.any(class => {
      class.course == course.id
        and section_of(input, class).min_enrollment > 0
        and not has_run(cases, term.year, class)
    })
    :failed =>
      case.attended[at].classes.any(class => class.course == course.id and not class.passed)
    :prerequisites => would_have_fitted
      and plans.after.has(course.id)
      and longest_chain_from(input, course.id, plans.after, passed) > 1
    :credit_limit | :major_change => false
  }
}

fn plans_of(input: Scenario, offered: Catalog, turn: Turn, routes: [Route]) -> Plans {
  passed = names_of(offered, turn.student.transcript.terms.flat_map(term => term.passed))
  possible = plans_after(routes, courses_named(input, passed))
  has_corequisites = input.courses.any(course => not course.corequisites.is_empty())
  steps = turn.choice.refusals.map((_, refusal) => refusal.step) + turn.choice.plan.steps
  Plans {
    chains: Map.of(steps, step => (offered.courses[step.course].name, Int(step.chain))),
    refusals: turn.choice.refusals.filter_map((id, refusal) => match refusal.obstacle {
      :not_offered(named, _) | :full(named, _) | :clash(named, _, _) => Refused {
        course: offered.courses[id].name,
        blamed: offered.courses[named].name,
        old_plan: names_of(offered, refusal.old_plan),
      }
      else => none
    }),
    before: names_of(offered, turn.student.plan.steps.map(step => step.course)),
    after: names_of(offered, turn.choice.plan.steps.map(step => step.course)),
    substitutes: names_of(offered, turn.choice.refusals.keys()).filter(name => {
      course = courses_named(input, [name])
      has_corequisites or possible.any(plan => includes(plan, course))
    }),
    terms_left: turn.student.plan.length_by_needed_credits()
      .fewest_terms(turn.student.cohort.max_credits),
    has_longer_chain: turn.choice.plan.steps[0].chain > turn.student.plan.steps[0].chain,
  }
}

fn cases_in(input: Scenario, written: Report) -> List<Case> {
  offered = load.read_catalog(input)
  routes = Map.of(input.cohorts, cohort => (cohort.name, routes_for(input, cohort)))
  var cases = List<Case>()
  for number, turns in watch_run(offered, input) {
    attended = written.students[number].terms
    student = as_registered(offered, written.students[number], turns)
    plans = List.filled_by(turns.size, at => {
      plans_of(input, offered, turns[at], routes[student.cohort][student.terms[at].major])
    })

    cases.push(Case { cohort: cohort_of(input, student), student, attended, plans })
  }

  cases
}

fn check_extra_terms(seed: u64) {
  input = any_college(seed)
  cases = cases_in(input, simulate_scenario(input))
  for case in cases {
    planned_terms = case.cohort.planned_terms
    expect case.student.extra_terms.size == max(0, case.student.terms.size - planned_terms)
    for earlier, extra in case.student.extra_terms {
      if extra.lost_in_term == 0 {
        expect was_too_long(input, case, extra.obstacle, planned_terms + earlier)
      } else {
        expect was_met(input, cases, case, extra.obstacle, extra.lost_in_term - 1)
      }
    }
  }
}

test "each extra term has one obstacle, which that student really met" (seed: u64) {
  check_extra_terms(seed)
}

test "a change of plan isn't blamed on the credit limit" {
  check_extra_terms(each(392, 6790, 65091, 84047, 334130, 436718, 14741213617660415563))
}

test "a substitute that was refused too may be blamed" { check_extra_terms(each(907, 1578, 2388)) }

test "the credit limit is blamed when the courses that wait for a chain wouldn't have fitted" {
  check_extra_terms(each(41, 528, 2319))
}

fn check_room_for_refusals(seed: u64) {
  input = any_college(seed)
  for case in cases_in(input, simulate_scenario(input)) {
    for extra in case.student.extra_terms {
      if extra.obstacle.cause is not (:not_offered | :full | :clash) { continue }
      plans = case.plans[extra.lost_in_term - 1]
      taken = case.student.terms[extra.lost_in_term - 1].classes.map(class => class.course)
      expect plans.refusals.any(refused => {
        urgent = taken.filter(name => {
          could_be_replacement = not refused.old_plan.is_empty() and not refused.old_plan.has(name)
          plans.chains[name] >= plans.chains[refused.course] and not could_be_replacement
        })

        extra.obstacle.course == refused.blamed
          and credits_of(input, urgent + [refused.course, refused.blamed])
            <= case.cohort.max_credits
      })
    }
  }
}

test "a refused course is only blamed if it would have fitted beside those as urgent" (seed: u64) {
  check_room_for_refusals(seed)
}

test "a refused corequisite is only blamed if it would have fitted, though its course was replaced" {
  check_room_for_refusals(each(64, 2747))
}

test "a corequisite that the student takes isn't blamed for being full" {
  check_extra_terms(each(1102, 1605))
}

// Whether being refused this course, in their term at that position, cost the student anything.
fn was_costly(input: Scenario, case: Case, name: Str, at: Int) -> Bool {
  plans = case.plans[at]
  if not plans.after.has(name) {
    return plans.has_longer_chain
      or credits_of(input, plans.after) > credits_of(input, plans.before)
  }

  taken = case.student.terms[at].classes.map(class => class.course)
  if credits_of(input, taken + ["{name}"]) <= case.cohort.max_credits { return true }

  // Its place was filled, so it can only have held up a chain.
  next = case.plans[at + 1].before
  planned = if next.has(name) { next } else { plans.after }
  passed = passed_in_first(case.student, if next.has(name) { at + 1 } else { at })
  longest_chain_from(input, name, planned, passed) >= plans.terms_left
}

fn check_blame_for_failures(seed: u64) {
  input = any_college(seed)
  for case in cases_in(input, simulate_scenario(input)) {
    for extra in case.student.extra_terms {
      if extra.obstacle.cause is not (:not_offered | :full | :clash) { continue }
      at = extra.lost_in_term - 1
      failed = case.student.terms[at].classes.filter(class => not class.passed)
      if credits_of(input, failed.map(class => class.course)) == 0 { continue }

      expect was_costly(input, case, extra.obstacle.course else panic("it names a course"), at)
    }
  }
}

test "a refusal that cost nothing doesn't take the blame for a failed course" (seed: u64) {
  check_blame_for_failures(seed)
}

test "a refusal that cost nothing isn't blamed for a failure where prerequisites form a circle" {
  check_blame_for_failures(15903685687468072942)
}

// What went wrong in this turn and left the student with more credits to earn, as of the next turn.
fn credit_setbacks(offered: Catalog, turn: Turn, next: Turn) -> List<Delay> {
  record = next.student.transcript
  term = record.terms.size
  passed = record.terms[term - 1].passed
  var setbacks = turn.choice.timetable.courses(offered).filter_map(id => {
    // A corequisite may not be needed any more, once its course is passed.
    has_served = passed.any(it => offered.courses[it].corequisites.any(group => group.has(id)))
    is_lost = not passed.has(id) and offered.courses[id].credits > 0 and not has_served
    if is_lost { Delay { term, obstacle: turn.lost.get(id) else :failed(id) } } else { none }
  })

  left =
    max(0, turn.choice.plan.needed_credits - passed.sum(id => Int(offered.courses[id].credits)))
  if record.degree != turn.student.transcript.degree and next.student.plan.needed_credits > left {
    setbacks.push(Delay { term, obstacle: :major_change(offered.degrees[record.degree].major) })
  }

  setbacks
}

test "the credit limit is only blamed once each setback that cost credits has been" (seed: u64) {
  var input = any_college(seed)
  for edit change in input.major_changes {
    change = MajorChange { from: change.from, to: change.to, rate: 0.5, within_terms: 2 }
  }

  if each(false, true) { input = with_nothing_in_the_way(input) }
  offered = load.read_catalog(input)
  for turns in watch_run(offered, input) {
    var unblamed = List<Delay>()
    for term in 1..turns.size {
      blamed = turns[term].student.delays.extra_terms
      unblamed += credit_setbacks(offered, turns[term - 1], turns[term])
      unblamed.retain(setback => not blamed.has(setback))
      expect unblamed == [] or not blamed.has(Delay { term, obstacle: :credit_limit })
    }
  }
}

test "a refused course isn't measured against the classes that replaced it" (seed: u64) {
  courses = [in_spring(open("P", 4)), open("Q"), open("R")]
  input = hundred_students(seed, courses, [credits_from(4, "P Q R")], max_credits: 4)
  expect simulate_scenario(input).students.all(it => it.graduated and it.terms.size == 2)

  fix = rank_fixes(input, 9).fixes[0]
  saved = fix.extra_terms_saved
  expect fix.course == "P" and 0 < saved < 100
  expect Set.of(blame(input))
    == Set.of(["{saved} not_offered P fall", "{100 - saved} credit_limit"])
}

// Those who try for P and Y end up with Q and Z. P wouldn't have fitted beside Z, nor Y beside Q.
test "a refused course is measured against a class that replaced another course" (seed: u64) {
  first = [in_spring(open("P", 4)), open("Q"), open("R")]
  second = [in_spring(open("Y", 4)), open("Z")]
  requirements = [credits_from(4, "P Q R"), one_of("Y Z")]
  input = hundred_students(seed, first[..] + second, requirements, max_credits: 6)
  expect blame(input).all(total => total.ends_with("credit_limit"))
}
