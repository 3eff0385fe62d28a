// What corequisites add to the dropping of spare courses. Some can only go together, and some have
// to stay so that the rest can share a term.

part of plan

// The planned courses that could go along with others of their cluster. A lecture and a lab that
// list each other are never spare one at a time.
fn Draft.spare_in_clusters(self, catalog: Catalog, requirements: [Requirement]) -> List<CourseId> {
  claim every id in result { @steps.has(id) }

  planned = @steps.keys().filter(id => catalog.courses[id].cluster is not none)
  if planned.is_empty() { return [] }

  shortfalls = requirements.map(it => @shortfall(catalog, it))
  planned.filter(id => {
    leaving = @courses_to_drop(catalog, id)
    for at, requirement in requirements {
      listed = leaving.filter(it => requirement.lists(it))
      short = shortfalls[at]
      if short.courses + listed.size > 0 or short.credits + catalog.credits_of_courses(listed) > 0 {
        return false
      }
    }

    could_graduate(catalog, requirements, @is_passed, @covered_without(leaving))
  })
}

// A planned course, and those of its cluster that couldn't be taken without it.
fn Draft.courses_to_drop(self, catalog: Catalog, course: CourseId) -> List<CourseId> {
  claim every id in result { id == course or @steps.has(id) }

  cluster = catalog.courses[course].cluster else return [course]
  planned = catalog.clusters[cluster].courses.filter(id => @steps.has(id))

  // As a rule that's all of them, which takes no search to see.
  standing = keeping_corequisites(catalog, planned.filter(id => id != course), id => {
    @is_covered[id] and not planned.has(id)
  })

  if standing.is_empty() { return planned }

  taken = in_order_of_taking(catalog, @is_passed, covered_courses(@covered_without([course])))
  planned.filter(id => not taken.has(id))
}

fn Draft.drop_with_dependents(edit self, catalog: Catalog, student: Student, course: CourseId) {
  proved require @is_in_step(catalog, student.transcript) and @steps.has(course)
  claim @is_in_step(catalog, student.transcript)

  for id in @courses_to_drop(catalog, course) { @drop(catalog, student, id) }
}

fn Draft.covered_without(self, courses: [CourseId]) -> List<Bool> {
  var is_covered = copy @is_covered
  for id in courses { is_covered[id] = false }
  is_covered
}

// Whether these courses would do as well as the draft's, as far as sharing terms goes. A
// corequisite isn't spare if the other choices would leave a course to be taken with more than
// fits.
fn Draft.strands_nothing(self, catalog: Catalog, student: Student, is_covered: [Bool]) -> Bool {
  limit = student.cohort.max_credits
  if not has_tight_cluster(catalog, limit, is_covered) { return true }

  before = stranded(catalog, limit, @is_passed, @is_covered)
  stranded(catalog, limit, @is_passed, is_covered).all(id => before.has(id))
}

// Whether the covered courses of some cluster with a choice couldn't all share a term.
fn has_tight_cluster(catalog: Catalog, max_credits: Int, is_covered: [Bool]) -> Bool {
  claim if result { is_any_cluster_tight(catalog, max_credits, is_covered) }

  catalog.clusters.any(cluster => {
    cluster.has_choice
      and cluster.courses.any(id => is_covered[id])
      and not catalog.could_share_term(cluster.courses.filter(id => is_covered[id]), max_credits)
  })
}

// The planned courses that can only be reached by taking some together that couldn't share a term.
fn stranded(
  catalog: Catalog,
  max_credits: Int,
  is_passed: [Bool],
  is_covered: [Bool],
) -> List<CourseId> {
  var is_taken = copy is_passed, left = covered_courses(is_covered).filter(id => not is_passed[id])
  loop {
    decreases left.size

    ready = left.filter(id => {
      catalog.courses[id].prerequisites.all(group => group.any(option => is_taken[option]))
    })

    next = ready.filter(id => {
      if catalog.courses[id].has_corequisites(it => is_taken[it]) { return true }
      together = taken_together(
        catalog,
        id,
        max_credits,
        it => is_taken[it],
        it => ready.find(it),
        courses => catalog.could_share_term(courses, max_credits),
      )

      together is not none
    })

    if next.is_empty() { return left }
    for id in next { is_taken[id] = true }
    left.retain(id => not is_taken[id])
  }
}

// Which of the passed courses that are `spare` were wasted. Nobody needs a corequisite once they've
// passed the course that lists it, but it wasn't wasted if they couldn't have done without it.
fn Draft.wasted_among(
  self,
  catalog: Catalog,
  student: Student,
  spare: [CourseId],
) -> List<CourseId> {
  if not spare.any(id => catalog.courses[id].is_corequisite) { return spare }

  // A course stands by itself if it was passed and its corequisite was failed.
  var passed = List<CourseId>(), stands_alone = List.filled(catalog.courses.size, false)
  for term in student.transcript.terms {
    passed.extend(term.passed)
    for id in term.passed {
      stands_alone[id] = not catalog.courses[id].has_corequisites(it => passed.has(it))
    }
  }

  requirements = requirements_of(catalog, student)
  spare.filter(id => has_enough_among(catalog, requirements, stands_alone, @covered_without([id])))
}
