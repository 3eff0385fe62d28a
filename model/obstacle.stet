import ./catalog { CourseId, MajorId, Season }

// What can hold a student back.
pub type Obstacle =
  | not_offered(course: CourseId, season: Season)
  | full(course: CourseId, season: Season)
  | clash(course: CourseId, other: CourseId, season: Season)
  | cancelled(course: CourseId, season: Season)
  | failed(course: CourseId)
  // The rest of the plan was waiting on a chain of prerequisites, which starts with this course.
  | prerequisites(course: CourseId)
  | credit_limit
  | major_change(to: MajorId)
