// Checks that nobody takes a prerequisite just for an elective, if another needs nothing extra.

import ./helpers/chains { most_terms }
import ./helpers/colleges { any_college }
import ./helpers/outcomes { histories }
import ./helpers/reach { is_enough, is_open, meets, within_reach }
import ./helpers/records { course_named, credits_of, passed_in_first }
import ./helpers/samples { all_of, credits_from, hundred_students, names, one_of, open }
import ./helpers/turns { names_of, passed_before }
import /curriculum { simulate_scenario }
import /model/campus { Turn, watch_run }
import /model/catalog { Catalog }
import /model/load
import /model/plan { outlook }
import /model/scenario { Cohort, Course, Requirement, Scenario }

test "an elective whose prerequisite is compulsory is preferred" (seed: u64) {
  courses =
    ["A", "B", "R", "S"].map(id => open(id)) + [open("P", after: "A"), open("Q", after: "B")]
  input = hundred_students(seed, courses, [all_of("A R S"), one_of("P Q")], 2, max_credits: 6)
  expect histories(input) == ["A R/P S"]
}

test "a choice of prerequisite whose own prerequisite is compulsory is preferred" (seed: u64) {
  core = [open("A1"), open("A2", after: "A1"), open("X", after: "Q|P")]
  courses = core[..] + [open("P", after: "A2"), open("B"), open("Q", after: "B")]
  input = hundred_students(seed, courses, [all_of("A2 X")], 4, max_credits: 3)
  expect histories(input) == ["A1/A2/P/X"]
}

test "an elective whose prerequisite is compulsory isn't preferred if it needs another term" (
  seed: u64,
) {
  core = [open("A1"), open("A2", after: "A1"), open("A3", after: "A2")]
  courses = core[..] + [open("P", after: "A3"), open("B"), open("Q", after: "B")]
  input = hundred_students(seed, courses, [all_of("A3"), one_of("P Q")], 3, max_credits: 6)
  expect histories(input) == ["A1 B/A2 Q/A3"]
}

// The different sets of courses that students graduate with. Each word is a course, which may be
// followed by its groups of prerequisites, as in "X:A,B|C".
fn courses_taken(catalog: Str, requirements: [Requirement], max_credits: u16 = 3) -> List<Text> {
  courses = catalog.words().map(word => {
    (id, after) = word.cut(':')
    open(id, after: (after else "").replace(",", " "))
  })

  passed_by_graduates(hundred_students(0, courses, requirements, 8, max_credits))
}

fn passed_by_graduates(input: Scenario) -> List<Text> {
  students = simulate_scenario(input).students
  expect students.all(student => student.graduated)
  records = students.map(it => passed_in_first(it, it.terms.size).keys().sorted().join(" "))
  Set.of(records).keys().sorted()
}

test "a course has to be taken anyway if the compulsory ones leave no way around it" {
  p_or_q = [all_of("X"), one_of("P Q")]
  expect courses_taken("A X:A P:A B Q:B", p_or_q) == ["A P X"]
  expect courses_taken("A C:A D:A X:C|D P:A B Q:B", p_or_q) == ["A C P X"]
  expect courses_taken("A C X:A|C P:A|C B Q:B", p_or_q) == ["A P X"]
  expect courses_taken("A X P:A B Q:B", [credits_from(6, "A X"), one_of("P Q")]) == ["A P X"]
}

test "students follow their taste if each elective needs a course that they could avoid" {
  expect courses_taken("A C X:A|C P:A B Q:B", [all_of("X"), one_of("P Q")], 9).has("A B Q X")
}

test "students follow their taste if an elective's prerequisite counts toward a requirement" {
  requirements = [all_of("A"), one_of("P Q"), one_of("B Y Z")]
  expect courses_taken("A P:A B Q:B Y Z", requirements).has("A B Q")
}

test "electives that share a prerequisite are replaced together" {
  two = Requirement { courses: names("P1 P2 Q1 Q2"), min_courses: 2 }
  catalog = each("A1 A2:A1 P1:A2 P2:A2 B Q1:B Q2:B", "A1 A2:A1 A3:A2 P1:A3 P2:A3 B Q1:B Q2:Q1")
  core = if catalog.contains("A3") { "A1 A2 A3" } else { "A1 A2" }
  expect courses_taken(catalog, [all_of(core), two]) == ["{core} P1 P2"]
}

test "a whole chain goes with its elective, and the first choice that's listed takes its place" {
  catalog = "A1 A2:A1 A3:A2 P:A3 R:A3 B C:B Q:C X:Q|R|P"
  expect courses_taken(catalog, [all_of("A3 X")]) == ["A1 A2 A3 R X"]
}

test "an elective with too many credits is passed over for the next that needs nothing extra" {
  electives = [open("Big", 9, "A"), open("P", after: "A"), open("Q", 1, "B")]
  courses = [open("A"), open("R", 9), open("B", 1)][..] + electives
  input = hundred_students(0, courses, [all_of("A R"), one_of("Big P Q")], 8, max_credits: 10)
  expect passed_by_graduates(input).filter(it => it.contains("Q")) == []
}

test "a closed course or repeated failures put a student off the route that needs nothing extra" {
  p = open("P", after: "A")
  off = each(
    Course { ..p, sections: [] },
    Course { ..p, credits: 7 },
    Course { ..p, pass_rate: 0.0 },
  )
  courses = [open("A"), off, open("B"), open("Q", after: "B")]
  input = hundred_students(0, courses, [all_of("A"), one_of("P Q")], 8, max_credits: 6)
  expect passed_by_graduates(input) == ["A B Q"]
}

test "failing a compulsory course puts a student off a route through it, if another avoids it" {
  (needs, takes_b) = each(("B", true), ("A B", false))
  courses = [
    Course { ..open("A"), pass_rate: 0.0 },
    open("P", after: "A"),
    open("B"),
    open("Q", after: needs),
  ]
  input = hundred_students(0, courses, [all_of("A"), one_of("P Q")], 8, max_credits: 6)
  for student in simulate_scenario(input).students {
    expect not passed_in_first(student, 2).has("B")
      and passed_in_first(student, 3).has("B") == takes_b
  }
}

fn groups_of(course: Course) -> List<List<Text>> { course.prerequisites + course.corequisites }

// The courses that the degree requires outright, and the others that they leave no choice
// of.
fn must_take(input: Scenario, major: Str, year: Int, passed: Set<Text>) -> Set<Text> {
  published = input.degrees.filter(degree => degree.major == major and degree.catalog_year <= year)
  degree = published.max_by(it => it.catalog_year) else panic("the major has no catalog")
  outright = degree.requirements.filter(it => it.min_courses == 0 and it.min_credits == 0)
  var needed = Set.of(outright.flat_map(it => it.courses))
  for _ in input.courses {
    groups = needed.keys()
      .filter(it => not passed.has(it))
      .flat_map(name => groups_of(course_named(input, name)))

    needed.extend(groups.filter(group => group.size == 1).map(group => group[0]))
  }

  needed
}

fn fits_in_terms(input: Scenario, cohort: Cohort, passed: Set<Text>, planned: [Text]) -> Bool {
  whole = Set.of(planned).union(passed)
  within_reach(input, whole, passed, cohort) == whole
}

// Tries every other course in place of each planned one and its prerequisite.
fn check_no_detour(input: Scenario, offered: Catalog, turn: Turn) {
  student = turn.student
  cohort = student.cohort
  major = offered.major_name(student.transcript.degree)
  passed = Set.of(passed_before(offered, turn))
  steps = outlook(offered, student).steps
  planned = names_of(offered, steps.map(step => step.course))
  terms = max(steps[0].chain, credits_of(input, planned).ceil_div(cohort.max_credits))

  thwarted = student.failures + student.cancellations.map(it => it.course)
  is_put_off = planned.any(name => not is_open(course_named(input, name), cohort))
    or Set.of(thwarted).size < thwarted.size
  if is_put_off { return }

  // Courses that go together may be closed too.
  if not fits_in_terms(input, cohort, passed, planned) { return }

  anyway = must_take(input, major, cohort.year, passed).union(passed)
  for other in input.courses {
    if passed.has(other.id) or planned.has(other.id) { continue }
    if not is_open(other, cohort) or not meets(groups_of(other), anyway) { continue }
    for choice in planned {
      groups = groups_of(course_named(input, choice)).filter(it => not passed.has_any(Set.of(it)))
      for extra in planned.filter(name => groups.any(group => group == [name])) {
        rest = planned.filter(name => name != choice and name != extra) + [other.id]
        expect not is_enough(input, major, cohort.year, passed.union(Set.of(rest)), passed)
          or not fits_in_terms(input, cohort, passed, rest)
          or most_terms(input, cohort, rest, passed) > terms
      }
    }
  }
}

fn check_no_detours(input: Scenario) {
  offered = load.read_catalog(input)
  for turn in watch_run(offered, input).flat_map(turns => turns) {
    check_no_detour(input, offered, turn)
  }
}

test "no fresh plan has a prerequisite that an easier choice would spare" (seed: u64) {
  check_no_detours(any_college(seed))
}

test "no fresh plan has a corequisite that an easier choice would spare" {
  check_no_detours(any_college(each(2003, 2170, 9766232580823731331, 18214357060179894166)))
}
