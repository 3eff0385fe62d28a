// Finds the courses that a student could graduate without.

part proofs/spare

import ./catalog { Catalog, CourseId, Requirement }
import ./route { Route, covers, in_order_of_taking, is_route, route_is_taken }

// Whether there's an order in which a student could take just the covered courses.
pub spec fn has_route(catalog: Catalog, is_passed: [Bool], is_covered: [Bool]) -> Bool {
  any route: Route { is_route_through(catalog, is_passed, route, is_covered) }
}

pub spec fn is_route_through(
  catalog: Catalog,
  is_passed: [Bool],
  route: Route,
  is_covered: [Bool],
) -> Bool {
  is_route(catalog, is_passed, route)
    and (every course, _ in route { covers(is_covered, course) })
    and every course, is_in in is_covered { not is_in or route.has(course) }
}

pub spec fn credits_covered(catalog: Catalog, is_covered: [Bool], courses: [CourseId]) -> Int {
  courses.sum(id => {
    if covers(is_covered, id) and id < catalog.courses.size {
      Int(catalog.courses[id].credits)
    } else {
      0
    }
  })
}

pub spec fn would_meet(catalog: Catalog, is_covered: [Bool], requirement: Requirement) -> Bool {
  requirement.courses.count(id => covers(is_covered, id)) >= requirement.min_courses
    and credits_covered(catalog, is_covered, requirement.courses) >= requirement.min_credits
}

// Whether a student could take all of the covered courses, and graduate by them.
pub spec fn is_enough(
  catalog: Catalog,
  requirements: [Requirement],
  is_passed: [Bool],
  is_covered: [Bool],
) -> Bool {
  has_route(catalog, is_passed, is_covered)
    and every requirement in requirements { would_meet(catalog, is_covered, requirement) }
}

pub spec fn is_spare(
  catalog: Catalog,
  requirements: [Requirement],
  is_passed: [Bool],
  is_covered: [Bool],
  course: Int,
) -> Bool {
  covers(is_covered, course)
    and is_enough(catalog, requirements, is_passed, is_covered.with_item_at(course, false))
}

// `is_covered` says which courses are passed or planned, which together meet the requirements.
// Returns those that could each be left out, though perhaps not all at once.
pub fn spare_courses(
  catalog: Catalog,
  requirements: [Requirement],
  is_passed: [Bool],
  is_covered: [Bool],
) -> List<CourseId> {
  claim every id in 0..is_covered.size {
    if is_spare(catalog, requirements, is_passed, is_covered, id) { result.has(id) }
  }

  var is_needed = List.filled(is_covered.size, false)
  for requirement in requirements {
    (counted, credits) = counted_toward(catalog, is_covered, requirement)
    for id in counted {
      credits_without = credits - catalog.courses[id].credits
      if counted.size == requirement.min_courses or credits_without < requirement.min_credits {
        proof one_fewer(catalog, is_covered, requirement.courses, id)
        prove not would_meet(catalog, is_covered.with_item_at(id, false), requirement)
        is_needed[id] = true
      }
    }
  }

  covered = covered_courses(is_covered)
  var is_alternative = List.filled(is_covered.size, false)
  for id in covered {
    invariant are_needed(catalog, requirements, is_passed, is_covered, is_needed)

    for group in catalog.courses[id].prerequisites {
      mark_options(is_covered, id, group, edit is_needed, edit is_alternative)
    }

    if is_passed[id] { continue }
    for group in catalog.courses[id].corequisites {
      mark_options(is_covered, id, group, edit is_needed, edit is_alternative)
    }
  }

  // The other choices for a prerequisite are no help if they're waiting for this one themselves.
  covered.filter(id => {
    if is_needed[id] { return false }
    if not is_alternative[id] { return true }
    can_take_all_but(catalog, is_passed, is_covered, id)
  })
}

// Marks the options in one of a covered course's groups. If only one is covered, it's the only way
// in to that course, so the rest have no route without it.
fn mark_options(
  is_covered: [Bool],
  course: CourseId,
  group: [CourseId],
  edit is_needed: List<Bool>,
  edit is_alternative: List<Bool>,
) {
  has_choice = group.count(option => is_covered[option]) > 1
  for option in group {
    if has_choice {
      is_alternative[option] = true
    } else if option != course {
      is_needed[option] = true
    }
  }
}

// The requirement's courses that are covered, and their credits.
fn counted_toward(
  catalog: Catalog,
  is_covered: [Bool],
  requirement: Requirement,
) -> (List<CourseId>, Int) {
  claim result.0 == requirement.courses.filter(id => covers(is_covered, id))
  claim result.1 == credits_covered(catalog, is_covered, requirement.courses)

  var counted = List<CourseId>(), credits = 0
  for id in requirement.courses {
    if not is_covered[id] { continue }
    counted.push(id)
    credits += catalog.courses[id].credits
  }

  (counted, credits)
}

pub fn could_graduate(
  catalog: Catalog,
  requirements: [Requirement],
  is_passed: [Bool],
  is_covered: [Bool],
) -> Bool {
  claim result == is_enough(catalog, requirements, is_passed, is_covered)

  for requirement in requirements {
    (counted, credits) = counted_toward(catalog, is_covered, requirement)
    if counted.size < requirement.min_courses or credits < requirement.min_credits { return false }
  }

  can_take_all(catalog, is_passed, is_covered)
}

// Whether a student could graduate by as many of the covered courses as they could take.
pub fn has_enough_among(
  catalog: Catalog,
  requirements: [Requirement],
  is_passed: [Bool],
  is_covered: [Bool],
) -> Bool {
  var is_taken = List.filled(is_covered.size, false)
  for id, _ in in_order_of_taking(catalog, is_passed, covered_courses(is_covered)) {
    is_taken[id] = true
  }

  could_graduate(catalog, requirements, is_passed, is_taken)
}

// Leaves out each of these covered courses in turn, if the rest would still have enough among them.
// Returns those that it left out.
pub fn needless_among(
  catalog: Catalog,
  requirements: [Requirement],
  is_passed: [Bool],
  take is_covered: List<Bool>,
  courses: [CourseId],
) -> List<CourseId> {
  var needless = List<CourseId>()
  for id in courses {
    is_covered[id] = false
    if has_enough_among(catalog, requirements, is_passed, is_covered) {
      needless.push(id)
    } else {
      is_covered[id] = true
    }
  }

  needless
}

fn can_take_all_but(
  catalog: Catalog,
  is_passed: [Bool],
  is_covered: [Bool],
  course: CourseId,
) -> Bool {
  claim course < is_covered.size
    and result == has_route(catalog, is_passed, is_covered.with_item_at(course, false))

  var others = copy is_covered
  others[course] = false
  can_take_all(catalog, is_passed, others)
}

fn can_take_all(catalog: Catalog, is_passed: [Bool], is_covered: [Bool]) -> Bool {
  claim result == has_route(catalog, is_passed, is_covered)

  courses = covered_courses(is_covered)
  taken = in_order_of_taking(catalog, is_passed, courses)
  prove every route: Route {
    if is_route_through(catalog, is_passed, route, is_covered) {
      every id, _ in route { taken.has(id) }
    }
  } by {
    route_is_taken(catalog, is_passed, courses, taken, route, Int.max_value())
  }

  courses.all(id => taken.has(id))
}

pub fn covered_courses(is_covered: [Bool]) -> List<CourseId> {
  claim every id in result { covers(is_covered, id) }
  claim every id, is_in in is_covered { not is_in or result.has(id) }

  var covered = List<CourseId>()
  for id in 0..is_covered.size {
    if is_covered[id] { covered.push(id) }
  }

  covered
}
