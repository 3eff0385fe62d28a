import ./catalog { CourseId, Season }

// What can hold a student back.
pub type Obstacle =
  | not_offered(course: CourseId, season: Season)
  | full(course: CourseId, season: Season)
  | clash(course: CourseId, other: CourseId, season: Season)
  | credit_limit
