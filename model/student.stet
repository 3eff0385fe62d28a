import ./catalog { Catalog, CourseId, MajorId, Section, SectionId }
import ./delays { Delays }
import ./luck { Luck }
import ./obstacle { Obstacle }
import ./plan { Plan }
import ./scenario { Cohort }
import ./transcript { Transcript }

// An invented student.
pub data Student {
  cohort: Frozen<Cohort>,
  // Terms are numbered from the first season of year 0, and a student never skips one.
  first_term: Int,
  transcript: Transcript,
  luck: Luck,
  // What they'll start their next registration with. They make the first as they enter.
  plan: Plan = Plan { steps: [], needed_credits: 0 },
  // A course is here once for each time that they failed it.
  failures: List<CourseId> = [],
  // One for each time that a class of theirs was cancelled.
  cancellations: List<Cancellation> = [],
  // The term and section of each seat that they registered for, and then lost.
  lost_seats: List<(Int, SectionId)> = [],
  // Each missing season, full class or clash that kept them out of a course, once for each term.
  turned_away_by: List<Obstacle> = [],
  delays: Delays = Delays(),
}

// To a student, a course's sections that have the same minimum are as likely to be cancelled.
pub data Cancellation { course: CourseId, min_enrollment: Size }

pub fn Cancellation.of(section: Section) -> Cancellation {
  Cancellation { course: section.course, min_enrollment: section.min_enrollment }
}

// A course's sections, with those first that have been cancelled on the student least often.
pub fn Student.sections_to_try(self, catalog: Catalog, course: CourseId) -> List<SectionId> {
  claim every id in result { catalog.courses[course].sections.has(id) }

  catalog.courses[course].sections.sorted_by(id => {
    @cancellations.count(it => it == Cancellation.of(catalog.sections[id]))
  })
}

pub fn Student.times_failed(self, course: CourseId) -> Size { @failures.count(id => id == course) }

// How often the courses that count have thwarted the student. In choosing courses, a cancellation
// counts as a failure does.
pub fn Student.times_thwarted_by(self, counts: fn(CourseId) -> Bool) -> Size {
  @failures.count(id => counts(id)) + @cancellations.count(it => counts(it.course))
}

pub fn Student.times_thwarted(self, course: CourseId) -> Size {
  @times_thwarted_by(id => id == course)
}

// The major that the student would like to move to, at the end of the term that they're in.
pub fn Student.wanted_major(self, catalog: Catalog, has_failed: Bool) -> MajorId? {
  term = @transcript.terms.size + 1
  for rule, change in catalog.major_changes {
    if change.from != catalog.degrees[@transcript.degree].major { continue }
    if change.only_after_failing and not has_failed { continue }
    if change.within_terms is some(last) and term > last { continue }
    if catalog.degree_for(change.to, @transcript.catalog_year) is none { continue }
    if @luck.changes_major(rule, change.rate, term) { return change.to }
  }

  none
}

pub fn Student.has_left(self) -> Bool {
  @transcript.is_graduated or @transcript.terms.size >= @cohort.max_terms
}

pub fn Student.is_on_time(self) -> Bool {
  @transcript.is_graduated and @transcript.terms.size <= @cohort.planned_terms
}

pub fn Student.registers_in(self, term: Int) -> Bool {
  not @has_left() and @first_term + @transcript.terms.size == term
}

pub spec fn Student.sits_in(self, term: Int, section: Int) -> Bool {
  at = term - @first_term
  0 <= at < @transcript.terms.size and any id in @transcript.terms[at].sections { id == section }
}
