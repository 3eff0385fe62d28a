// Drops the courses that a draft could do without.

part of plan

// A later choice can make an earlier one needless. Spare courses go one at a time, the least
// preferred first, since dropping one may make another needed, or leave its prerequisites spare.
// Returns the spare courses that are left, which are ones that the student has already passed.
fn Draft.drop_spare_courses(
  edit self,
  catalog: Catalog,
  student: Student,
  requirements: [Requirement],
) -> List<CourseId> {
  proved require @is_in_step(catalog, student.transcript)
  claim @is_in_step(catalog, student.transcript)
  claim is_any_cluster_tight(catalog, student.cohort.max_credits, @is_covered)
    or every id, _ in @steps {
      not is_spare(catalog, requirements, @is_passed, @is_covered, id)
    }

  var spare = spare_courses(catalog, requirements, @is_passed, @is_covered)
  loop {
    decreases @steps.size

    var options = spare.filter(id => @steps.has(id)) + @spare_in_clusters(catalog, requirements)
    if has_tight_cluster(catalog, student.cohort.max_credits, @is_covered) {
      options.retain(id => {
        @strands_nothing(catalog, student, @covered_without(@courses_to_drop(catalog, id)))
      })
    }

    worst = options.max_by(id => @elective(catalog, student, id).rank()) else break
    @drop_with_dependents(catalog, student, worst)
    spare = spare_courses(catalog, requirements, @is_passed, @is_covered)
  }

  spare.filter(id => @is_passed[id])
}
