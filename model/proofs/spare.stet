// Why `spare_courses` misses no spare course.

part of spare

// Whether none of the courses that are marked as needed is spare.
spec fn are_needed(
  catalog: Catalog,
  requirements: [Requirement],
  is_passed: [Bool],
  is_covered: [Bool],
  is_needed: [Bool],
) -> Bool {
  is_needed.size == is_covered.size and every id, is_marked in is_needed {
    not (is_marked and is_spare(catalog, requirements, is_passed, is_covered, id))
  }
}

// Leaving a course out takes it, and its credits, from each requirement that lists it.
proof fn one_fewer(catalog: Catalog, is_covered: [Bool], courses: [CourseId], course: CourseId) {
  require covers(is_covered, course), course < catalog.courses.size

  spec others = is_covered.with_item_at(course, false)
  spec times = courses.count_of(course)
  claim courses.count(id => covers(others, id))
    == courses.count(id => covers(is_covered, id)) - times
  claim credits_covered(catalog, others, courses)
    <= credits_covered(catalog, is_covered, courses)
      - if times > 0 { Int(catalog.courses[course].credits) } else { 0 }

  if courses.size > 0 {
    one_fewer(catalog, is_covered, courses[..courses.size - 1], course)
  }
}
