// Finds every way to graduate from a small college, by trying each set of its courses. It shares no
// code with the library's planner.

import ./samples { college, course, names, one_of }
import /model/scenario { Cohort, Scenario }

// A set of courses, with a bit for each position in the scenario's list.
pub type Courses = Int

pub fn courses_named(input: Scenario, names: [Text]) -> Courses {
  var courses = 0
  for at, course in input.courses {
    if names.has(course.id) { courses |= 1 << at }
  }

  courses
}

pub fn names_in(input: Scenario, courses: Courses) -> List<Text> {
  positions_in(courses).map(at => input.courses[at].id)
}

pub fn includes(whole: Courses, part: Courses) -> Bool { (whole & part) == part }

fn positions_in(courses: Courses) -> List<Int> {
  var positions = List<Int>(), at = 0
  while (courses >> at) > 0 {
    if includes(courses, 1 << at) { positions.push(at) }
    at += 1
  }

  positions
}

// For each set of courses, whether a student could take just those, in some order.
fn possible_records(input: Scenario) -> List<Bool> {
  groups = input.courses.map(it => it.prerequisites.map(group => courses_named(input, group)))
  var is_possible = List.filled(1 << input.courses.size, false)
  is_possible[0] = true
  for passed in 0..is_possible.size {
    if not is_possible[passed] { continue }
    for next, needs in groups {
      if needs.all(group => (group & passed) != 0) { is_possible[passed | (1 << next)] = true }
    }
  }

  is_possible
}

// The credits of each set of courses.
fn credit_table(input: Scenario) -> List<Int> {
  var credits: List<Int> = [0]
  for course in input.courses { credits += credits.map(without => without + course.credits) }
  credits
}

// Courses that a student could take and graduate by, and those that they could each do without.
pub data Route { courses: Courses, spare: Courses }

pub fn routes_to(input: Scenario, major: Str, year: Int) -> List<Route> {
  published = input.degrees.filter(degree => degree.major == major and degree.catalog_year <= year)
  degree = published.max_by(it => it.catalog_year) else panic("the major has no catalog")
  credits = credit_table(input)

  var is_enough = possible_records(input)
  for courses, edit enough in is_enough {
    enough = enough and credits[courses] >= degree.total_credits
  }

  for needed in degree.requirements {
    listed = courses_named(input, needed.courses)
    needs_all = needed.min_courses == 0 and needed.min_credits == 0
    min_courses = if needs_all { listed.count_ones() } else { Int(needed.min_courses) }
    for courses, edit enough in is_enough {
      done = courses & listed
      enough = enough and done.count_ones() >= min_courses and credits[done] >= needed.min_credits
    }
  }

  var routes = List<Route>()
  for courses, enough in is_enough {
    if not enough { continue }
    spare = positions_in(courses).filter(at => is_enough[courses ^ (1 << at)]).sum(at => 1 << at)
    routes.push(Route { courses, spare })
  }

  routes
}

// Each plan that's enough for a student who has passed these courses, and has none to spare.
pub fn plans_after(routes: [Route], passed: Courses) -> List<Courses> {
  routes.filter_map(route => {
    is_plan = includes(route.courses, passed) and includes(passed, route.spare)
    if is_plan { route.courses ^ passed } else { none }
  })
}

test "the plans are the ways to graduate that have no spare course" {
  courses = [course("A"), course("B"), course("C", "A|B"), course("D"), course("E")]
  input = college(courses, [one_of("C D")])
  (passed, expected) = each(("", "A C/B C/D"), ("B E", "C/D"), ("D", ""))

  plans = plans_after(routes_to(input, "art", 2026), courses_named(input, names(passed)))
  expect plans.map(plan => names_in(input, plan).join(" ")).join("/") == expected
}

// The routes to each major, for the students of one cohort.
pub fn routes_for(input: Scenario, cohort: Cohort) -> Map<Text, List<Route>> {
  majors = Set.of(input.degrees.map(degree => degree.major)).keys()
  Map.of(majors, major => (major, routes_to(input, major, cohort.year)))
}
