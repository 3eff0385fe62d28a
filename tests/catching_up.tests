// Checks who's blamed when a student's classes would have made up a lost term, and then went wrong.

import ./cancellations { with_minimum }
import ./chains { terms_lost_in }
import ./obstacles { blame, in_spring }
import ./spare { history, hundred_students, open }
import /curriculum { simulate_scenario }
import /model/samples { all_of, one_of }
import /model/scenario { Course, Degree, MajorChange, Scenario }

// Those who'd like P have a credit too many in their first plan, and take Q.
fn one_full_term(seed: u64, a: Course) -> Scenario {
  courses = [a, open("B"), open("C"), open("D"), open("P", 4), open("Q")]
  hundred_students(seed, courses, [all_of("A B C D"), one_of("P Q")])
}

fn risky(course: Course) -> Course { Course { ..course, pass_rate: 0.5 } }

fn blames_only(input: Scenario, obstacle: Str) -> Bool {
  found = blame(input)
  found.size == 1 and found[0].ends_with(" {obstacle}")
}

test "a failure isn't blamed on a first plan that the student gave up" (seed: u64) {
  input = one_full_term(seed, risky(open("A")))
  expect simulate_scenario(input).students.all(it => history(it).starts_with("A B C D Q"))
  expect blames_only(input, "failed A")
}

test "nor is a cancellation" (seed: u64) {
  input = one_full_term(seed, with_minimum(open("A"), 101))
  expect blame(input) == ["100 cancelled A fall"] and terms_lost_in(input) == [1]
}

// Everyone takes Next in their second term, in either major. Law needs one more after that.
test "nor a change of major" (seed: u64) {
  var input = one_full_term(seed, open("A"))
  input.courses += [open("Next", 15, "A"), open("Torts", after: "Next")]
  input.degrees[0].requirements.push(all_of("Next"))
  input.degrees.push(Degree { major: "law", catalog_year: 2026, requirements: [all_of("Torts")] })
  input.cohorts[0].planned_terms = 2
  expect blame(input) == []

  input.major_changes = [MajorChange { from: "art", to: "law", rate: 1.0 }]
  expect blame(input) == ["100 major_change"]
}

// Those who'd like P plan three terms, until it's refused. S has to wait for spring, and there's
// room for it then, unless Z is failed and has to be taken again before Y.
test "the failure is blamed, though a refusal that cost no term wasted more credits" (seed: u64) {
  core = [risky(open("Z", 1)), open("Y", 2, "Z"), in_spring(open("S", 4))]
  electives = [in_spring(open("P", 6)), open("Q", 1)]
  input =
    hundred_students(seed, core[..] + electives, [all_of("Y S"), one_of("P Q")], 2, max_credits: 6)
  expect blames_only(input, "failed Z")
}

// The first plan reaches X by P, and is a credit too long. Once A is passed, Q is as easy.
test "a term that the next plan saves is lost to a failure in the same term" (seed: u64) {
  chain = [open("Z", 4), open("Y", 4, "Z"), open("W", 4, "Y")]
  others = [open("A", 4), open("P", 9), open("Q", 1, "A"), open("X", after: "Q|P")]
  var input = hundred_students(seed, chain[..] + others, [all_of("A W X")], 3, max_credits: 9)
  expect blame(input) == []

  input.courses[0].pass_rate = 0.5
  expect blames_only(input, "failed Z")
}
