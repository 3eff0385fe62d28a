// Finds the courses that a student could graduate without.

part proofs/spare

import ./catalog { Catalog, CourseId, Requirement }

// Whether a student could take these courses in this order.
pub spec fn is_route(catalog: Catalog, order: [CourseId]) -> Bool {
  every at, course in order {
    course < catalog.courses.size and every group in catalog.courses[course].prerequisites {
      any option in group { order[..at].has(option) }
    }
  }
}

pub spec fn covers(is_covered: [Bool], course: Int) -> Bool {
  0 <= course < is_covered.size and is_covered[course]
}

// Whether there's an order in which a student could take just the covered courses.
pub spec fn has_route(catalog: Catalog, is_covered: [Bool]) -> Bool {
  any order: List<CourseId> { is_route_through(catalog, order, is_covered) }
}

pub spec fn is_route_through(catalog: Catalog, order: [CourseId], is_covered: [Bool]) -> Bool {
  is_route(catalog, order)
    and (every course in order { covers(is_covered, course) })
    and every course, is_in in is_covered { not is_in or order.has(course) }
}

pub spec fn credits_covered(catalog: Catalog, is_covered: [Bool], courses: [CourseId]) -> Int {
  courses.sum(id => {
    if covers(is_covered, id) and id < catalog.courses.size {
      Int(catalog.courses[id].credits)
    } else {
      0
    }
  })
}

pub spec fn would_meet(catalog: Catalog, is_covered: [Bool], requirement: Requirement) -> Bool {
  requirement.courses.count(id => covers(is_covered, id)) >= requirement.min_courses
    and credits_covered(catalog, is_covered, requirement.courses) >= requirement.min_credits
}

// Whether a student could take all of the covered courses, and graduate by them.
pub spec fn is_enough(catalog: Catalog, requirements: [Requirement], is_covered: [Bool]) -> Bool {
  has_route(catalog, is_covered)
    and every requirement in requirements { would_meet(catalog, is_covered, requirement) }
}

pub spec fn is_spare(
  catalog: Catalog,
  requirements: [Requirement],
  is_covered: [Bool],
  course: Int,
) -> Bool {
  covers(is_covered, course)
    and is_enough(catalog, requirements, is_covered.with_item_at(course, false))
}

// `is_covered` says which courses are passed or planned, which together meet the requirements.
// Returns those that could each be left out, though perhaps not all at once.
pub fn spare_courses(
  catalog: Catalog,
  requirements: [Requirement],
  is_covered: [Bool],
) -> List<CourseId> {
  claim every id in 0..is_covered.size {
    if is_spare(catalog, requirements, is_covered, id) { result.has(id) }
  }

  var is_needed = List.filled(is_covered.size, false)
  for requirement in requirements {
    invariant are_needed(catalog, requirements, is_covered, is_needed)

    (counted, credits) = counted_toward(catalog, is_covered, requirement)
    for id in counted {
      credits_without = credits - catalog.courses[id].credits
      if counted.size == requirement.min_courses or credits_without < requirement.min_credits {
        proof one_fewer(catalog, is_covered, requirement.courses, id)
        prove not would_meet(catalog, is_covered.with_item_at(id, false), requirement)
        is_needed[id] = true
      }
    }
  }

  covered = covered_courses(is_covered)
  var is_alternative = List.filled(is_covered.size, false)
  for id in covered {
    invariant are_needed(catalog, requirements, is_covered, is_needed)

    for group in catalog.courses[id].prerequisites {
      has_choice = group.count(option => is_covered[option]) > 1
      for option in group {
        if has_choice {
          is_alternative[option] = true
        } else if option != id {
          // It's the only way in to `id`, so the rest have no route without it.
          is_needed[option] = true
        }
      }
    }
  }

  // The other choices for a prerequisite are no help if they're waiting for this one themselves.
  covered.filter(id => {
    if is_needed[id] { return false }
    if not is_alternative[id] { return true }
    can_take_all_but(catalog, is_covered, id)
  })
}

// The requirement's courses that are covered, and their credits.
fn counted_toward(
  catalog: Catalog,
  is_covered: [Bool],
  requirement: Requirement,
) -> (List<CourseId>, Int) {
  claim result.0 == requirement.courses.filter(id => covers(is_covered, id))
  claim result.1 == credits_covered(catalog, is_covered, requirement.courses)

  var counted = List<CourseId>(), credits = 0
  for id in requirement.courses {
    if not is_covered[id] { continue }
    counted.push(id)
    credits += catalog.courses[id].credits
  }

  (counted, credits)
}

pub fn could_graduate(catalog: Catalog, requirements: [Requirement], is_covered: [Bool]) -> Bool {
  claim result == is_enough(catalog, requirements, is_covered)

  for requirement in requirements {
    (counted, credits) = counted_toward(catalog, is_covered, requirement)
    if counted.size < requirement.min_courses or credits < requirement.min_credits { return false }
  }

  can_take_all(catalog, is_covered)
}

// Whether a student could graduate by as many of the covered courses as they could take.
pub fn has_enough_among(catalog: Catalog, requirements: [Requirement], is_covered: [Bool]) -> Bool {
  var is_taken = List.filled(is_covered.size, false)
  for id in in_order_of_taking(catalog, covered_courses(is_covered)) { is_taken[id] = true }
  could_graduate(catalog, requirements, is_taken)
}

fn can_take_all_but(catalog: Catalog, is_covered: [Bool], course: CourseId) -> Bool {
  claim course < is_covered.size
    and result == has_route(catalog, is_covered.with_item_at(course, false))

  var others = copy is_covered
  others[course] = false
  can_take_all(catalog, others)
}

fn can_take_all(catalog: Catalog, is_covered: [Bool]) -> Bool {
  claim result == has_route(catalog, is_covered)

  courses = covered_courses(is_covered)
  taken = in_order_of_taking(catalog, courses)
  prove every order: List<CourseId> {
    if is_route_through(catalog, order, is_covered) {
      every id in order { taken.has(id) }
    }
  } by {
    route_is_taken(catalog, order, courses, taken)
  }

  courses.all(id => taken.has(id))
}

pub fn covered_courses(is_covered: [Bool]) -> List<CourseId> {
  claim every id in result { covers(is_covered, id) }
  claim every id, is_in in is_covered { not is_in or result.has(id) }

  var covered = List<CourseId>()
  for id in 0..is_covered.size {
    if is_covered[id] { covered.push(id) }
  }

  covered
}

// Whether the taken courses meet this one's prerequisites.
pub spec fn is_open_to(catalog: Catalog, taken: Set<CourseId>, course: Int) -> Bool {
  0 <= course < catalog.courses.size and every group in catalog.courses[course].prerequisites {
    any option in group { taken.has(option) }
  }
}

// Puts each course after enough of the others to meet its prerequisites, or else leaves it out.
pub fn in_order_of_taking(catalog: Catalog, courses: [CourseId]) -> Set<CourseId> {
  claim is_route(catalog, result.keys())
  claim every id in result.keys() { courses.has(id) }
  claim every id in courses { result.has(id) or not is_open_to(catalog, result, id) }

  var taken = Set<CourseId>()
  loop {
    invariant is_route(catalog, taken.keys())
    invariant every id in taken.keys() { courses.has(id) }

    before = taken.size
    for at, id in courses {
      invariant is_route(catalog, taken.keys())
      invariant taken.size >= before
      invariant taken.size > before
        or every it in courses[..at] { taken.has(it) or not is_open_to(catalog, taken, it) }

      groups = catalog.courses[id].prerequisites
      if groups.all(group => group.any(option => taken.has(option))) { taken.add(id) }
    }

    if taken.size == before or courses.all(id => taken.has(id)) { return taken }
  }
}
