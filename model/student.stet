import ./catalog { CourseId }
import ./luck { Luck }
import ./transcript { Transcript }

// An invented student.
pub data Student {
  transcript: Transcript,
  luck: Luck,
  max_credits: Int,
  // A course is here once for each time that they failed it.
  failures: List<CourseId> = [],
} where max_credits >= 1

pub fn Student.times_failed(self, course: CourseId) -> Size { @failures.count(id => id == course) }
