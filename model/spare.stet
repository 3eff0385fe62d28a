// Finds the courses that a student could graduate without.

import ./catalog { Catalog, CourseId, Requirement }

// `is_covered` says which courses are passed or planned, which together meet the requirements.
// Returns those that could each be left out, though perhaps not all at once.
pub fn spare_courses(
  catalog: Catalog,
  requirements: [Requirement],
  is_covered: [Bool],
) -> List<CourseId> {
  var is_needed = List.filled(is_covered.size, false)
  for requirement in requirements {
    counted = requirement.courses.filter(id => is_covered[id])
    credits = counted.sum(id => Int(catalog.courses[id].credits))
    for id in counted {
      credits_without = credits - catalog.courses[id].credits
      if counted.size == requirement.min_courses or credits_without < requirement.min_credits {
        is_needed[id] = true
      }
    }
  }

  covered = covered_courses(is_covered)
  var is_alternative = List.filled(is_covered.size, false)
  for id in covered {
    for group in catalog.courses[id].prerequisites {
      has_choice = group.count(option => is_covered[option]) > 1
      for option in group {
        if has_choice { is_alternative[option] = true } else { is_needed[option] = true }
      }
    }
  }

  // The other choices for a prerequisite are no help if they're waiting for this one themselves.
  covered.filter(id => {
    if is_needed[id] { return false }
    if not is_alternative[id] { return true }
    others = covered.filter(other => other != id)
    in_order_of_taking(catalog, others).size == others.size
  })
}

pub fn covered_courses(is_covered: [Bool]) -> List<CourseId> {
  var covered = List<CourseId>()
  for id in 0..is_covered.size {
    if is_covered[id] { covered.push(id) }
  }

  covered
}

// Puts each course after enough of the others to meet its prerequisites, or else leaves it out.
pub fn in_order_of_taking(catalog: Catalog, courses: [CourseId]) -> Set<CourseId> {
  var taken = Set<CourseId>()
  loop {
    before = taken.size
    for id in courses {
      groups = catalog.courses[id].prerequisites
      if groups.all(group => group.any(option => taken.has(option))) { taken.add(id) }
    }

    if taken.size == before or taken.size == courses.size { return taken }
  }
}
