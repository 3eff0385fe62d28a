// Works out whether, and in what order, a student could take some courses. Sections and credit
// limits don't come into it.

import ./catalog { Catalog, CourseId }

// The stage at which each course is taken. Courses of one stage are taken in the same term.
pub type Route = Map<CourseId, Size>

pub spec fn covers(is_covered: [Bool], course: Int) -> Bool {
  0 <= course < is_covered.size and is_covered[course]
}

// Whether a student could take the route's courses at its stages. A course that `is_passed` stays
// passed whatever became of its corequisites.
pub spec fn is_route(catalog: Catalog, is_passed: [Bool], route: Route) -> Bool {
  every course, stage in route {
    course < catalog.courses.size
      and are_met_before(route, catalog.courses[course].prerequisites, stage)
      and (covers(is_passed, course)
        or are_met_before(route, catalog.courses[course].corequisites, stage + 1))
  }
}

pub spec fn are_met_before(route: Route, groups: [List<CourseId>], stage: Int) -> Bool {
  every group in groups {
    any option in group { route.has(option) and route[option] < stage }
  }
}

// Puts each course after enough of the others to meet its prerequisites, and no earlier than enough
// to meet its corequisites, or else leaves it out.
pub fn in_order_of_taking(catalog: Catalog, is_passed: [Bool], courses: [CourseId]) -> Route {
  var taken = Route()
  loop {
    before = taken.size
    for id in courses {
      if taken.has(id) or not has_prerequisites(catalog, taken, id) { continue }
      stage = taken.size
      if is_passed[id] or catalog.courses[id].corequisites.is_empty() {
        taken[id] = stage
      } else {
        for it in next_stage(catalog, is_passed, courses, taken, id) { taken[it] = stage }
      }
    }

    if taken.size == before or courses.all(id => taken.has(id)) { return taken }
  }
}

fn has_prerequisites(catalog: Catalog, taken: Route, course: CourseId) -> Bool {
  catalog.courses[course].prerequisites.all(group => group.any(option => taken.has(option)))
}

// Of `first` and the corequisites that it leads to, all that could be taken together now. None of
// them is passed.
fn next_stage(
  catalog: Catalog,
  is_passed: [Bool],
  courses: [CourseId],
  taken: Route,
  first: CourseId,
) -> List<CourseId> {
  var found: List<CourseId> = [first], done = 0
  while done < found.size {
    for group in catalog.courses[found[done]].corequisites {
      for id in group {
        is_new = not is_passed[id] and not taken.has(id) and not found.has(id)
        if is_new and courses.has(id) and has_prerequisites(catalog, taken, id) { found.push(id) }
      }
    }

    done += 1
  }

  keeping_corequisites(catalog, found, id => taken.has(id))
}

// What's left of these courses once each has gone that lacks a corequisite, both among the rest and
// among those that are `at_hand`.
pub fn keeping_corequisites(
  catalog: Catalog,
  take courses: List<CourseId>,
  at_hand: fn(CourseId) -> Bool,
) -> List<CourseId> {
  loop {
    decreases courses.size

    lacking = courses.find_where(id => {
      not catalog.courses[id].has_corequisites(it => at_hand(it) or courses.has(it))
    }) else return courses

    _ = courses.remove(lacking)
  }
}
