// Picks the corequisites to plan along with a course.

part of plan

// The courses to plan along with this one. One that's already planned is preferred.
fn Draft.corequisites_for(
  self,
  catalog: Catalog,
  student: Student,
  course: CourseId,
) -> List<CourseId> {
  from_cluster = @cluster_to_plan(catalog, student, course)
  var chosen = catalog.courses[course].corequisites.filter_map(group => {
    if group.any(id => @is_passed[id]) { return none }
    if group.first_where(id => @enrolled.has(id)) is some(id) { return id }

    in_time = group.filter(id => match from_cluster {
      some(ids) => ids.has(id) or @is_ahead(catalog, id, course)
      none => place_of(catalog, @efforts, id) <= place_of(catalog, @efforts, course)
    })

    planned = in_time.filter(id => @is_covered[id])
    easiest(if planned.is_empty() { in_time } else { planned }, @efforts)
  })

  if from_cluster is some(ids) {
    for id in ids[1..] { chosen.push_unique(id) }
  }

  chosen
}

// Where a course's cluster offers a choice, not every choice may fit in one term. This is the
// course, and others of its cluster that do. It's none if there's no choice, or none that fits.
fn Draft.cluster_to_plan(
  self,
  catalog: Catalog,
  student: Student,
  course: CourseId,
) -> List<CourseId>? {
  if not catalog.clusters[try catalog.courses[course].cluster].has_choice { return none }
  taken_together(
    catalog,
    course,
    student.cohort.max_credits,
    id => @is_ahead(catalog, id, course),
    id => if @efforts[id] == @efforts[course] { Int(not @is_covered[id]) } else { none },
    courses => catalog.could_share_term(courses, student.cohort.max_credits),
  )
}

// Whether this corequisite can be had in time for the course, and without it.
fn Draft.is_ahead(self, catalog: Catalog, option: CourseId, course: CourseId) -> Bool {
  @enrolled.has(option)
    or @efforts[option] < @efforts[course]
    or (@efforts[option] == @efforts[course] and not catalog.share_cluster(option, course))
}
