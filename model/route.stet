// Works out whether, and in what order, a student could take some courses. Sections and credit
// limits don't come into it.

part proofs/route

import ./catalog { Catalog, CourseId }

// The stage at which each course is taken. Courses of one stage are taken in the same term.
pub type Route = Map<CourseId, Size>

pub spec fn covers(is_covered: [Bool], course: Int) -> Bool {
  0 <= course < is_covered.size and is_covered[course]
}

// Whether a student could take the route's courses at its stages. A course that `is_passed` stays
// passed whatever became of its corequisites.
pub spec fn is_route(catalog: Catalog, is_passed: [Bool], route: Route) -> Bool {
  every course, stage in route {
    course < catalog.courses.size
      and are_met_before(route, catalog.courses[course].prerequisites, stage)
      and (covers(is_passed, course)
        or are_met_before(route, catalog.courses[course].corequisites, stage + 1))
  }
}

pub spec fn are_met_before(route: Route, groups: [List<CourseId>], stage: Int) -> Bool {
  every group in groups {
    any option in group { route.has(option) and route[option] < stage }
  }
}

// Puts each course after enough of the others to meet its prerequisites, and no earlier than enough
// to meet its corequisites, or else leaves it out.
pub fn in_order_of_taking(catalog: Catalog, is_passed: [Bool], courses: [CourseId]) -> Route {
  claim is_route(catalog, is_passed, result)
  claim every id, _ in result { courses.has(id) }
  claim every id in courses { is_settled(catalog, is_passed, courses, result, id) }

  var taken = Route()
  loop {
    invariant is_under_way(catalog, is_passed, courses, taken)

    before = taken.size
    for at, id in courses {
      invariant is_under_way(catalog, is_passed, courses, taken)
      invariant taken.size >= before
      invariant taken.size > before
        or every it in courses[..at] { is_settled(catalog, is_passed, courses, taken, it) }

      if taken.has(id) or not has_prerequisites(catalog, taken, id) { continue }
      spec earlier = taken
      if is_passed[id] or catalog.courses[id].corequisites.is_empty() {
        taken[id] = taken.size
      } else {
        add_stage(edit taken, next_stage(catalog, is_passed, courses, taken, id))
      }

      proof one_more_stage(catalog, is_passed, courses, earlier, taken)
    }

    if taken.size == before or courses.all(id => taken.has(id)) { return taken }
  }
}

fn add_stage(edit route: Route, courses: [CourseId]) {
  proved require every id in courses { not route.has(id) }
  claim every id: CourseId { route.has(id) == ((old route).has(id) or courses.has(id)) }
  claim every id, stage in route { stage == ((old route).get(id) else old route.size) }
  claim if courses.is_empty() { identical(route, old route) } else { route.size > old route.size }

  stage = route.size
  for id in courses { route[id] = stage }
}

fn has_prerequisites(catalog: Catalog, taken: Route, course: CourseId) -> Bool {
  claim result == is_open_to(catalog, taken, course)

  catalog.courses[course].prerequisites.all(group => group.any(option => taken.has(option)))
}

// Of `first` and the corequisites that it leads to, all that could be taken together now. None of
// them is passed.
fn next_stage(
  catalog: Catalog,
  is_passed: [Bool],
  courses: [CourseId],
  taken: Route,
  first: CourseId,
) -> List<CourseId> {
  proved require is_ready(catalog, is_passed, courses, taken, first)
  claim is_stage(catalog, is_passed, courses, taken, result)
  claim every stage: List<CourseId> {
    if is_stage(catalog, is_passed, courses, taken, stage) and stage.has(first) {
      result.has(first)
    }
  }

  var found: List<CourseId> = [first], done = 0
  while done < found.size {
    invariant every id in found { is_ready(catalog, is_passed, courses, taken, id) }
    invariant every id in found[..done] {
      every group in catalog.courses[id].corequisites {
        every it in group {
          found.has(it) or not is_ready(catalog, is_passed, courses, taken, it)
        }
      }
    }

    found += ready_corequisites(catalog, is_passed, courses, taken, found[done])
      .filter(id => not found.has(id))
    done += 1
  }

  spec reached = found
  kept = keeping_corequisites(catalog, found, id => taken.has(id))
  prove every stage: List<CourseId> {
    if is_stage(catalog, is_passed, courses, taken, stage) {
      every id in stage.filter(it => reached.has(it)) { kept.has(id) }
    }
  }

  kept
}

fn ready_corequisites(
  catalog: Catalog,
  is_passed: [Bool],
  courses: [CourseId],
  taken: Route,
  course: CourseId,
) -> List<CourseId> {
  claim every id in result { is_ready(catalog, is_passed, courses, taken, id) }
  claim every group in catalog.courses[course].corequisites {
    every id in group {
      result.has(id) or not is_ready(catalog, is_passed, courses, taken, id)
    }
  }

  var ready = List<CourseId>()
  for group in catalog.courses[course].corequisites {
    for id in group {
      if is_passed[id] or taken.has(id) or not courses.has(id) { continue }
      if has_prerequisites(catalog, taken, id) { ready.push_unique(id) }
    }
  }

  ready
}

// What's left of these courses once each has gone that lacks a corequisite, both among the rest and
// among those that are `at_hand`.
pub fn keeping_corequisites(
  catalog: Catalog,
  take courses: List<CourseId>,
  at_hand: fn(CourseId) -> Bool,
) -> List<CourseId> {
  claim every id in result { (old courses).has(id) }
  claim every id in result {
    id < catalog.courses.size and every group in catalog.courses[id].corequisites {
      any it in group { at_hand(it) or result.has(it) }
    }
  }

  // None goes that could have stayed.
  claim every kept: List<CourseId> {
    if every id in kept {
      (old courses).has(id)
        and id < catalog.courses.size
        and every group in catalog.courses[id].corequisites {
          any it in group { at_hand(it) or kept.has(it) }
        }
    } {
      every id in kept { result.has(id) }
    }
  }

  loop {
    decreases courses.size
    invariant every id in courses { (old courses).has(id) }
    invariant every kept: List<CourseId> {
      if every id in kept {
        (old courses).has(id)
          and id < catalog.courses.size
          and every group in catalog.courses[id].corequisites {
            any it in group { at_hand(it) or kept.has(it) }
          }
      } {
        every id in kept { courses.has(id) }
      }
    }

    lacking = courses.first_where(id => {
      not catalog.courses[id].has_corequisites(it => at_hand(it) or courses.has(it))
    }) else return courses

    courses.retain(id => id != lacking)
  }
}
