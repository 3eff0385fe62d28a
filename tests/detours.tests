// Checks that nobody takes a prerequisite just for an elective, if another needs nothing extra.

import ./audit { any_college, course_named, credits_of, has_prerequisites }
import ./obstacles { chain_from }
import ./plans { is_enough, names_of, passed_before }
import ./retired { is_open }
import ./spare { histories, hundred_students, open }
import /model/campus { Turn, watch_run }
import /model/catalog { Catalog }
import /model/load
import /model/plan { outlook }
import /model/samples { all_of, one_of }
import /model/scenario { Cohort, Course, Scenario }

test "an elective whose prerequisite is compulsory is preferred" (seed: u64) {
  courses =
    ["A", "B", "R", "S"].map(id => open(id)) + [open("P", after: "A"), open("Q", after: "B")]
  input = hundred_students(seed, courses, [all_of("A R S"), one_of("P Q")], 2, max_credits: 6)
  expect histories(input) == ["A R/P S"]
}

test "so is such a choice of prerequisite" (seed: u64) {
  core = [open("A1"), open("A2", after: "A1"), open("X", after: "Q|P")]
  courses = core[..] + [open("P", after: "A2"), open("B"), open("Q", after: "B")]
  input = hundred_students(seed, courses, [all_of("A2 X")], 4, max_credits: 3)
  expect histories(input) == ["A1/A2/P/X"]
}

test "but not if it would need another term" (seed: u64) {
  core = [open("A1"), open("A2", after: "A1"), open("A3", after: "A2")]
  courses = core[..] + [open("P", after: "A3"), open("B"), open("Q", after: "B")]
  input = hundred_students(seed, courses, [all_of("A3"), one_of("P Q")], 3, max_credits: 6)
  expect histories(input) == ["A1 B/A2 Q/A3"]
}

// The courses that the degree requires outright, and the prerequisites that they leave no choice
// of.
fn must_take(input: Scenario, major: Str, year: Int, passed: Set<Text>) -> Set<Text> {
  published = input.degrees.filter(degree => degree.major == major and degree.catalog_year <= year)
  degree = published.max_by(it => it.catalog_year) else panic("the major has no catalog")
  outright = degree.requirements.filter(it => it.min_courses == 0 and it.min_credits == 0)
  var needed = Set.of(outright.flat_map(it => it.courses))
  for _ in input.courses {
    groups = needed.keys()
      .filter(it => not passed.has(it))
      .flat_map(name => { course_named(input, name).prerequisites })

    needed.extend(groups.filter(group => group.size == 1).map(group => group[0]))
  }

  needed
}

// No way of linking these courses to their prerequisites gives a longer best case than this.
fn most_terms(input: Scenario, cohort: Cohort, planned: [Text], passed: Set<Text>) -> Int {
  chain = planned.map(name => chain_from(input, name, planned, passed)).max() else 0
  max(chain, credits_of(input, planned).ceil_div(cohort.max_credits))
}

// Tries every other course in place of each planned one and its prerequisite.
fn check_no_detour(input: Scenario, offered: Catalog, turn: Turn) {
  student = turn.student
  cohort = student.cohort
  major = offered.major_name(student.transcript.degree)
  passed = Set.of(passed_before(offered, turn))
  steps = outlook(offered, student).steps
  planned = names_of(offered, steps.map(step => step.course))
  terms = max(steps[0].chain, credits_of(input, planned).ceil_div(cohort.max_credits))

  is_put_off = planned.any(name => not is_open(course_named(input, name), cohort))
    or student.failures.any(id => student.times_failed(id) > 1)
  if is_put_off { return }

  anyway = must_take(input, major, cohort.year, passed).union(passed)
  for other in input.courses {
    if passed.has(other.id) or planned.has(other.id) { continue }
    if not is_open(other, cohort) or not has_prerequisites(other, anyway) { continue }
    for choice in planned {
      groups =
        course_named(input, choice).prerequisites.filter(it => not passed.has_any(Set.of(it)))
      for extra in planned.filter(name => groups.any(group => group == [name])) {
        rest = planned.filter(name => name != choice and name != extra) + [other.id]
        expect not is_enough(input, major, cohort.year, passed.union(Set.of(rest)))
          or most_terms(input, cohort, rest, passed) > terms
      }
    }
  }
}

fn check_no_detours(input: Scenario) {
  offered = load.read_catalog(input)
  for turn in watch_run(offered, input).flat_map(turns => turns) {
    check_no_detour(input, offered, turn)
  }
}

test "no fresh plan has a prerequisite that an easier choice would spare" (seed: u64) {
  check_no_detours(any_college(seed))
}
