// What corequisites add to the making of a plan.

part of plan

// The courses to plan along with this one. One that's already planned is preferred.
fn Draft.corequisites_for(self, catalog: Catalog, course: CourseId) -> List<CourseId> {
  catalog.courses[course].corequisites.filter_map(group => {
    if group.any(id => @is_passed[id]) { return none }
    if group.first_where(id => @enrolled.has(id)) is some(id) { return id }

    place = place_of(catalog, @efforts, course)
    in_time = group.filter(id => place_of(catalog, @efforts, id) <= place)
    planned = in_time.filter(id => @is_covered[id])
    easiest(if planned.is_empty() { in_time } else { planned }, @efforts)
  })
}

// The course, and the corequisites that are planned for it, directly or not.
fn Draft.going_with(self, course: CourseId) -> Set<CourseId> {
  graph.reachable([course], id => {
    @links.filter(link => link.is_corequisite and link.course == id).map(link => link.needed)
  })
}

// The planned courses that could go along with others of their cluster. A lecture and a lab that
// list each other are never spare one at a time.
fn Draft.spare_in_clusters(self, catalog: Catalog, requirements: [Requirement]) -> List<CourseId> {
  @steps.filter_map((id, _) => {
    if catalog.courses[id].cluster is none { return none }
    if not requirements.all(it => @shortfall(catalog, it, without: [id]).is_made_up()) {
      return none
    }

    rest = @covered_without(@with_partners(catalog, id))
    if could_graduate(catalog, requirements, @is_passed, rest) { id } else { none }
  })
}

// A planned course, and those of its cluster that couldn't be taken without it.
fn Draft.with_partners(self, catalog: Catalog, course: CourseId) -> List<CourseId> {
  cluster = catalog.courses[course].cluster else return [course]
  taken = in_order_of_taking(catalog, @is_passed, covered_courses(@covered_without([course])))
  catalog.clusters[cluster].courses.filter(id => @steps.has(id) and not taken.has(id))
}

fn Draft.drop_with_partners(edit self, catalog: Catalog, student: Student, course: CourseId) {
  proved require @is_in_step(catalog, student.transcript)
  claim @is_in_step(catalog, student.transcript)

  for id in @with_partners(catalog, course) { @drop(catalog, student, id) }
}

fn Draft.covered_without(self, courses: [CourseId]) -> List<Bool> {
  var is_covered = copy @is_covered
  for id in courses { is_covered[id] = false }
  is_covered
}

// Which of the passed courses that are `spare` were wasted. Nobody needs a corequisite once they've
// passed the course that lists it, but it wasn't wasted if they couldn't have done without it.
fn Draft.wasted_among(
  self,
  catalog: Catalog,
  student: Student,
  spare: [CourseId],
) -> List<CourseId> {
  if not spare.any(id => catalog.courses[id].is_corequisite) { return spare }

  // A course stands by itself if it was passed and its corequisite was failed.
  var passed = List<CourseId>(), stands_alone = List.filled(catalog.courses.size, false)
  for term in student.transcript.terms {
    passed.extend(term.passed)
    for id in term.passed {
      stands_alone[id] = not catalog.courses[id].has_corequisites(it => passed.has(it))
    }
  }

  requirements = requirements_of(catalog, student)
  spare.filter(id => has_enough_among(catalog, requirements, stands_alone, @covered_without([id])))
}
