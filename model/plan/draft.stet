// The courses of a plan while it's being made.

part of plan

type Draft {
  efforts: List<Effort>,
  is_passed: List<Bool>,
  // For each course, whether it's passed or planned.
  is_covered: List<Bool>,
  steps: Map<CourseId, Step> = Map(),
  // Planned courses whose prerequisites haven't been planned yet.
  pending: List<CourseId> = [],
  // The student's classes this term, which have their corequisites.
  enrolled: List<CourseId> = [],
  excess: Excess = Excess {},
}

// Whether `is_covered` agrees with the transcript and the steps, of which none is already passed.
spec fn Draft.is_in_step(self, catalog: Catalog, transcript: Transcript) -> Bool {
  @is_covered.size == catalog.courses.size
    and @is_passed.size == catalog.courses.size
    and (every id, is_in in @is_passed { is_in == was_passed(transcript.terms, id) })
    and (every id, is_in in @is_covered {
      is_in == (was_passed(transcript.terms, id) or @steps.has(id))
    })
    and every id, step in @steps {
      step.course == id and id < catalog.courses.size and not was_passed(transcript.terms, id)
    }
}

spec fn Draft.has_none_to_spare(self, catalog: Catalog, student: Student) -> Bool {
  degree = catalog.degrees.get(student.transcript.degree) else return false
  is_any_cluster_tight(catalog, student.cohort.max_credits, @is_covered) or every id, _ in @steps {
    not is_spare(catalog, degree.requirements, @is_passed, @is_covered, id)
  }
}

fn Draft.new(catalog: Catalog, student: Student, is_blocked: fn(CourseId) -> Bool) -> Draft {
  proved require student.transcript.follows_rules(catalog)
  claim result.is_in_step(catalog, student.transcript) and result.steps.is_empty()

  Draft {
    efforts: efforts(catalog, student, id => weight_of(student, id), is_blocked),
    is_passed: student.transcript.is_passed,
    is_covered: student.transcript.is_passed,
  }
}

fn Draft.add(edit self, course: CourseId, is_elective: Bool) {
  if @is_covered[course] { return }
  @is_covered[course] = true
  @steps[course] = Step { course, is_elective }
  @pending.push(course)
}

fn Draft.drop(edit self, catalog: Catalog, student: Student, course: CourseId) {
  proved require @is_in_step(catalog, student.transcript)
  proved require not was_passed(student.transcript.terms, course)
  claim @is_in_step(catalog, student.transcript)

  @is_covered[course] = false
  @steps.retain((id, _) => id != course)
  if requirements_of(catalog, student)[@excess.requirement].lists(course) {
    @excess.credits = max(0, @excess.credits - catalog.courses[course].credits)
  }
}

// Adds the `enrolled` courses to an empty draft, and enough others to graduate. Returns the first
// links, which are from each course to those that it was planned to follow or go with.
fn Draft.fill(edit self, catalog: Catalog, student: Student, enrolled: [CourseId]) -> List<Link> {
  proved require @is_in_step(catalog, student.transcript)
  claim @is_in_step(catalog, student.transcript)

  @enrolled = enrolled

  // What's compulsory goes in first, so that it can count toward the choices.
  requirements = requirements_of(catalog, student)
  for requirement in requirements {
    if requirement.min_courses < requirement.courses.size { continue }
    for id in requirement.courses { @add(id, is_elective: false) }
  }

  for id in enrolled { @add(id, is_elective: true) }

  var first_links = List<Link>()
  _ = @add_prerequisites(catalog, student, edit first_links)
  for at, requirement in requirements {
    if @add_electives(catalog, student, requirement, edit first_links) is some(credits) {
      @excess = Excess { credits, requirement: at }
    }
  }

  // Each course was planned after prerequisites that have an earlier place.
  first_links.sort_by(link => place_of(catalog, @efforts, link.course))
  first_links.reverse()

  // A course that they already have a seat in is no wait, however little room they have left.
  for id in enrolled { @efforts[id] = Effort.of_chain(weight_of(student, id)) }
  first_links
}

// Returns the courses that were pending, along with the prerequisites and corequisites that it
// planned for them.
fn Draft.add_prerequisites(
  edit self,
  catalog: Catalog,
  student: Student,
  edit first_links: List<Link>,
) -> List<CourseId> {
  proved require @is_in_step(catalog, student.transcript)
  claim @is_in_step(catalog, student.transcript)

  var finished = List<CourseId>()
  while @pending.pop() is some(course) {
    finished.push(course)
    for group in catalog.courses[course].prerequisites {
      if group.any(option => student.transcript.has_passed(option)) { continue }
      planned = group.filter(option => {
        @is_covered[option]
          and place_of(catalog, @efforts, option) < place_of(catalog, @efforts, course)
      })

      option = easiest(if planned.is_empty() { group } else { planned }, @efforts)
      @add(option, @steps[course].is_elective)
      first_links.push(Link { course, needed: option, is_corequisite: false })
    }

    for option in @corequisites_for(catalog, student, course) {
      @add(option, @steps[course].is_elective)
      first_links.push(Link { course, needed: option, is_corequisite: true })
    }
  }

  finished
}
