// Why `in_order_of_taking` leaves out no course that some route could take.

part of route

// Whether the taken courses meet this one's prerequisites.
pub spec fn is_open_to(catalog: Catalog, taken: Route, course: Int) -> Bool {
  0 <= course < catalog.courses.size and every group in catalog.courses[course].prerequisites {
    any option in group { taken.has(option) }
  }
}

// Whether this is one of the courses, and lacks nothing but corequisites.
pub spec fn is_ready(
  catalog: Catalog,
  is_passed: [Bool],
  courses: [CourseId],
  taken: Route,
  id: CourseId,
) -> Bool {
  courses.has(id)
    and not taken.has(id)
    and not covers(is_passed, id)
    and is_open_to(catalog, taken, id)
}

// Whether these could all be taken together next.
pub spec fn is_stage(
  catalog: Catalog,
  is_passed: [Bool],
  courses: [CourseId],
  taken: Route,
  stage: [CourseId],
) -> Bool {
  every id in stage {
    is_ready(catalog, is_passed, courses, taken, id)
      and every group in catalog.courses[id].corequisites {
        any option in group { taken.has(option) or stage.has(option) }
      }
  }
}

// Whether this course has been taken, or else couldn't be next.
pub spec fn is_settled(
  catalog: Catalog,
  is_passed: [Bool],
  courses: [CourseId],
  taken: Route,
  id: CourseId,
) -> Bool {
  if taken.has(id) or not is_open_to(catalog, taken, id) { return true }
  not covers(is_passed, id) and every stage: List<CourseId> {
    not (is_stage(catalog, is_passed, courses, taken, stage) and stage.has(id))
  }
}

spec fn is_under_way(
  catalog: Catalog,
  is_passed: [Bool],
  courses: [CourseId],
  taken: Route,
) -> Bool {
  is_route(catalog, is_passed, taken)
    and every id, stage in taken { courses.has(id) and stage < taken.size }
}

// A route stays one when it gets a last stage, of courses that are open and have their
// corequisites.
proof fn one_more_stage(
  catalog: Catalog,
  is_passed: [Bool],
  courses: [CourseId],
  before: Route,
  after: Route,
) {
  require is_under_way(catalog, is_passed, courses, before) and after.size >= before.size
  require every id, stage in before { after.has(id) and after[id] == stage }
  require every id, stage in after {
    before.has(id)
      or (stage == before.size
        and stage < after.size
        and courses.has(id)
        and is_open_to(catalog, before, id))
  }

  require every id, _ in after {
    before.has(id) or covers(is_passed, id) or every group in catalog.courses[id].corequisites {
      any option in group { after.has(option) }
    }
  }

  claim is_under_way(catalog, is_passed, courses, after)
}

// Once no more of the courses can be taken, no other route would have got any further. This is for
// its stages before `end`.
pub proof fn route_is_taken(
  catalog: Catalog,
  is_passed: [Bool],
  courses: [CourseId],
  taken: Route,
  route: Route,
  end: Int,
) {
  require every id in courses { is_settled(catalog, is_passed, courses, taken, id) }
  require is_route(catalog, is_passed, route) and every id, _ in route { courses.has(id) }
  claim every id, stage in route { stage >= end or taken.has(id) }

  if end > 0 {
    route_is_taken(catalog, is_passed, courses, taken, route, end - 1)
    spec left = route.keys().filter(id => route[id] < end and not taken.has(id))
    prove every id in left { is_ready(catalog, is_passed, courses, taken, id) }
    prove is_stage(catalog, is_passed, courses, taken, left)
  }
}
