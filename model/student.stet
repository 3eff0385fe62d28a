import ./catalog { CourseId }
import ./delays { Delays }
import ./luck { Luck }
import ./scenario { Cohort }
import ./transcript { Transcript }

// An invented student.
pub data Student {
  cohort: Frozen<Cohort>,
  // Terms are numbered from the first season of year 0, and a student never skips one.
  first_term: Int,
  transcript: Transcript,
  luck: Luck,
  // A course is here once for each time that they failed it.
  failures: List<CourseId> = [],
  delays: Delays = Delays(),
}

pub fn Student.times_failed(self, course: CourseId) -> Size { @failures.count(id => id == course) }

pub fn Student.has_left(self) -> Bool {
  @transcript.is_graduated or @transcript.terms.size >= @cohort.max_terms
}

pub fn Student.registers_in(self, term: Int) -> Bool {
  not @has_left() and @first_term + @transcript.terms.size == term
}

pub spec fn Student.sits_in(self, term: Int, section: Int) -> Bool {
  at = term - @first_term
  0 <= at < @transcript.terms.size and any id in @transcript.terms[at].sections { id == section }
}
