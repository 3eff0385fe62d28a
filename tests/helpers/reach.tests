// Finds the courses that a student could take, by trying each set of them as one term's classes. It
// shares no code with the library.

import graph
import ./records { finishes }
import /model/scenario { Cohort, Course, Scenario }

pub fn meets(groups: [List<Text>], courses: Set<Text>) -> Bool {
  groups.all(group => group.any(name => courses.has(name)))
}

pub fn ids_of(courses: [Course]) -> Set<Text> { Set.of(courses.map(course => course.id)) }

// Whether some of these courses, beside the `chosen` ones, have all their corequisites among
// themselves and those `at_hand`, and are accepted.
pub fn any_set(
  chosen: [Course],
  others: [Course],
  at_hand: Set<Text>,
  accept: fn([Course]) -> Bool,
) -> Bool {
  listed = others.filter(other => {
    (chosen + others).any(it => it.corequisites.any(group => group.has(other.id)))
  })

  for bits in 0..1 << listed.size {
    var courses = copy chosen
    for at, course in listed {
      if ((bits >> at) & 1) == 1 { courses.push(course) }
    }

    had = ids_of(courses).union(at_hand)
    if courses.all(course => meets(course.corequisites, had)) and accept(courses) { return true }
  }

  false
}

pub fn total_credits(courses: [Course]) -> Int { courses.sum(course => Int(course.credits)) }

pub fn is_open(course: Course, cohort: Cohort) -> Bool {
  course.credits <= cohort.max_credits and course.sections.any(section => section.capacity > 0)
}

fn could_share_term(input: Scenario, cohort: Cohort, courses: [Course]) -> Bool {
  courses.size == 1
    or (total_credits(courses) <= cohort.max_credits and input.seasons.any(season => {
      courses.all(course => course.sections.any(it => it.season == season and it.capacity > 0))
    }))
}

// Those of the courses that could be taken in some order, if the `waived` ones need no
// corequisites. Given a cohort, courses that are taken together have to fit in one of its terms.
pub fn within_reach(
  input: Scenario,
  courses: Set<Text>,
  waived: Set<Text> = Set(),
  cohort: Cohort? = none,
) -> Set<Text> {
  var taken = Set<Text>()
  loop {
    ready = input.courses.filter(course => {
      courses.has(course.id) and not taken.has(course.id) and meets(course.prerequisites, taken)
    })

    alone = ready.filter(course => waived.has(course.id) or meets(course.corequisites, taken))
    next = if not alone.is_empty() {
      alone
    } else {
      ready.filter(
        course => any_set([course], ready.filter(it => it.id != course.id), taken, set => {
          cohort.map(it => could_share_term(input, it, set)) else true
        })
      )
    }

    if next.is_empty() { return taken }
    taken.add_all(ids_of(next))
  }
}

// For each course, those that its corequisites lead to, along with itself.
fn corequisites_reached(input: Scenario) -> Map<Text, Set<Text>> {
  listed = Map.of(input.courses, it => (it.id, it.corequisites.flat_map(group => group)))
  Map.of(input.courses, it => (it.id, graph.reachable([it.id], name => listed[name])))
}

// The first term in which each of these courses could be finished, counting from 1, by a student
// who has `passed` others and takes all that they can. Only courses whose corequisites lead to
// each other have to fit in a term. It leaves out any that the student could never reach.
pub fn soonest_terms(
  input: Scenario,
  cohort: Cohort,
  courses: [Text],
  passed: Set<Text>,
) -> Map<Text, Int> {
  reached = corequisites_reached(input)
  var terms = Map<Text, Int>(), taken = passed
  for term in 1..=courses.size {
    ready = input.courses.filter(course => {
      courses.has(course.id)
        and is_open(course, cohort)
        and not taken.has(course.id)
        and meets(course.prerequisites, taken)
    })

    next = ready.filter(course => {
      others = ready.filter(it => it.id != course.id)
      meets(course.corequisites, taken) or any_set([course], others, taken, set => {
        set.all(one => {
          bound = set.filter(it => reached[one.id].has(it.id) and reached[it.id].has(one.id))
          could_share_term(input, cohort, bound)
        })
      })
    })

    if next.is_empty() { break }
    for course in next { terms[course.id] = term }
    taken.add_all(ids_of(next))
  }

  terms
}

pub fn can_all_be_taken(input: Scenario) -> Bool {
  within_reach(input, ids_of(input.courses)).size == input.courses.size
}

// Whether a student could take all of these courses, in some order, and graduate by them. The
// `waived` ones need no corequisites.
pub fn is_enough(
  input: Scenario,
  major: Str,
  year: Int,
  courses: Set<Text>,
  waived: Set<Text> = Set(),
) -> Bool {
  within_reach(input, courses, waived) == courses and finishes(input, major, year, courses)
}
