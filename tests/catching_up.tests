// Checks who's blamed when a student's classes would have made up a lost term, and then went wrong.

import ./helpers/colleges {
  any_college, random_college, with_corequisites, with_major_changes, with_minimums,
  with_more_choice, with_wide_route,
}
import ./helpers/outcomes { blame, history, terms_lost_in }
import ./helpers/records { finishes }
import ./helpers/samples { all_of, hundred_students, in_spring, one_of, open, with_minimum }
import ./helpers/turns { names_of, passed_before }
import /curriculum { simulate_scenario }
import /model/campus { Turn, watch_run }
import /model/catalog { Catalog }
import /model/delays { Delay }
import /model/load
import /model/plan { Plan }
import /model/scenario { Course, Degree, MajorChange, Scenario }
import /model/student { Student }

// Those who'd like P have a credit too many in their first plan, and take Q.
fn one_full_term(seed: u64, a: Course) -> Scenario {
  courses = [a, open("B"), open("C"), open("D"), open("P", 4), open("Q")]
  hundred_students(seed, courses, [all_of("A B C D"), one_of("P Q")])
}

fn risky(course: Course) -> Course { Course { ..course, pass_rate: 0.5 } }

fn blames_only(input: Scenario, obstacle: Str) -> Bool {
  found = blame(input)
  found.size == 1 and found[0].ends_with(" {obstacle}")
}

test "a failure isn't blamed on a first plan that the student gave up" (seed: u64) {
  input = one_full_term(seed, risky(open("A")))
  expect simulate_scenario(input).students.all(it => history(it).starts_with("A B C D Q"))
  expect blames_only(input, "failed A")
}

test "a cancellation isn't blamed on a first plan that the student gave up" (seed: u64) {
  input = one_full_term(seed, with_minimum(open("A"), 101))
  expect blame(input) == ["100 cancelled A fall"] and terms_lost_in(input) == [1]
}

// Everyone takes Next in their second term, in either major. Law needs one more after that.
test "a change of major isn't blamed on a first plan that the student gave up" (seed: u64) {
  var input = one_full_term(seed, open("A"))
  input.courses += [open("Next", 15, "A"), open("Torts", after: "Next")]
  input.degrees[0].requirements.push(all_of("Next"))
  input.degrees.push(Degree { major: "law", catalog_year: 2026, requirements: [all_of("Torts")] })
  input.cohorts[0].planned_terms = 2
  expect blame(input) == []

  input.major_changes = [MajorChange { from: "art", to: "law", rate: 1.0 }]
  expect blame(input) == ["100 major_change"]
}

// Those who'd like P plan three terms, until it's refused. S has to wait for spring, and there's
// room for it then, unless Z is failed and has to be taken again before Y.
test "a failure that costs a made-up term is blamed, though a refusal wasted more credits" (
  seed: u64,
) {
  core = [risky(open("Z", 1)), open("Y", 2, "Z"), in_spring(open("S", 4))]
  electives = [in_spring(open("P", 6)), open("Q", 1)]
  input =
    hundred_students(seed, core[..] + electives, [all_of("Y S"), one_of("P Q")], 2, max_credits: 6)
  expect blames_only(input, "failed Z")
}

// The first plan reaches X by P, and is a credit too long. Once A is passed, Q is as easy.
test "a term that the next plan saves is lost to a failure in the same term" (seed: u64) {
  chain = [open("Z", 4), open("Y", 4, "Z"), open("W", 4, "Y")]
  others = [open("A", 4), open("P", 9), open("Q", 1, "A"), open("X", after: "Q|P")]
  var input = hundred_students(seed, chain[..] + others, [all_of("A W X")], 3, max_credits: 9)
  expect blame(input) == []

  input.courses[0].pass_rate = 0.5
  expect blames_only(input, "failed Z")
}

fn is_mishap_in(delay: Delay, term: Int) -> Bool {
  delay.term == term and delay.obstacle is :failed(_) | :cancelled(..) | :major_change(_)
}

test "if a term's classes would finish the degree, any later term is blamed on their mishap" (
  seed: u64,
) {
  input = any_college(seed)
  offered = load.read_catalog(input)
  for turns in watch_run(offered, input) {
    for term in 1..turns.size {
      Turn { student, choice, .. } = turns[term - 1]
      record = student.transcript
      hoped = passed_before(offered, turns[term - 1])
        + names_of(offered, choice.timetable.courses(offered))
      major = offered.major_name(record.degree)
      if not finishes(input, major, record.catalog_year, Set.of(hoped)) { continue }

      later = turns[term].student.delays.extra_terms[max(0, term - student.cohort.planned_terms)..]
      expect later.all(delay => is_mishap_in(delay, term))
    }
  }
}

// The same college, where any class that has a seat has one for everyone. So no student's classes
// depend on another's.
fn with_seats_for_all(college: Scenario) -> Scenario {
  var input = copy college
  for edit course in input.courses {
    for edit section in course.sections {
      if section.capacity > 0 { section.capacity = 99 }
    }
  }

  input
}

// The same college, where nobody fails, loses a class or changes major.
fn without_mishaps(college: Scenario) -> Scenario {
  var input = Scenario { ..college, major_changes: [] }
  for edit course in input.courses {
    course.pass_rate = 1.0
    for edit section in course.sections { section.min_enrollment = 0 }
  }

  input
}

fn turns_in(input: Scenario) -> List<List<Turn>> { watch_run(load.read_catalog(input), input) }

// Whether the student failed or lost a class, or changed major, between this turn and the next.
fn had_mishap(turn: Turn, next: Turn) -> Bool {
  term = next.student.transcript.terms.last() else panic("they've had a term")
  term.passed.size < turn.choice.timetable.sections.size or term.next_degree != term.degree
}

// How many extra terms the student's plan comes to, as they come to register.
fn extra_terms_ahead(turn: Turn) -> Int {
  Student { cohort, plan, transcript, .. } = turn.student
  forecast =
    transcript.terms.size + plan.length_by_needed_credits().fewest_terms(cohort.max_credits)
  min(forecast, Int(cohort.max_terms)) - cohort.planned_terms
}

// Whether the `lucky` plan is what one of these comes to, once the turn's classes are passed.
fn is_left_of(offered: Catalog, lucky: Plan, turn: Turn, plans: [Plan]) -> Bool {
  enrolled = turn.choice.timetable.courses(offered)
  plans.any(plan => {
    planned = plan.steps.map(step => step.course)
    earned = offered.credits_of_courses(planned.filter(id => enrolled.has(id)))
    Set.of(planned).difference(Set.of(enrolled)) == Set.of(lucky.steps.map(step => step.course))
      and plan.needed_credits - earned == lucky.needed_credits
  })
}

// Up to a student's first mishap, the two runs are the same. A plan that they'd only have thought
// of without it doesn't count.
fn check_first_mishaps(input: Scenario) {
  offered = load.read_catalog(input)
  lucky_runs = turns_in(without_mishaps(input))
  for number, turns in turns_in(input) {
    mishaps = List.filled_by(turns.size - 1, at => had_mishap(turns[at], turns[at + 1]))
    at = mishaps.find(true) else continue
    lucky = lucky_runs[number].get(at + 1)?.student else continue
    next = turns[at + 1].student
    is_same_major = next.transcript.degree == lucky.transcript.degree
    plans = [turns[at].choice.plan] + if is_same_major { [next.plan][..] } else { [] }
    if not is_left_of(offered, lucky.plan, turns[at], plans) { continue }

    without = lucky.delays.extra_terms.size
    if without < min(extra_terms_ahead(turns[at]), next.delays.extra_terms.size) {
      expect next.delays.extra_terms[without..].all(delay => is_mishap_in(delay, at + 1))
    }
  }
}

test "a term that a student makes up without their mishap is blamed on it" (seed: u64) {
  set_time_limit(120s)
  plain = random_college(seed)
  college = each(with_more_choice(plain), with_wide_route(plain))
  input = with_seats_for_all(each(college, with_corequisites(college)))
  check_first_mishaps(with_minimums(with_major_changes(input)))
}
