// What the caller supplies. It describes students only by their number, so it has no place for a
// real student's record.

import json { Json }

pub data Scenario {
  // The terms of an academic year in order, such as fall and spring.
  seasons: List<Text>,
  courses: List<Course> = [],
  degrees: List<Degree> = [],
  cohorts: List<Cohort> = [],
  major_changes: List<MajorChange> = [],
  seed: u64 = 0,
}

pub Scenario is Json

pub type Rate = F64 where 0.0 <= it <= 1.0, "must be from 0 to 1"
pub type Positive = u16 where it >= 1

pub data Course {
  id: Text,
  credits: u16,
  pass_rate: Rate,
  // A student needs one course from each of these groups.
  prerequisites: List<List<Text>> = [],
  // They need one from each of these too, either passed earlier or taken in the same term.
  corequisites: List<List<Text>> = [],
  sections: List<Section> = [],
}

pub data Section {
  id: Text,
  season: Text,
  capacity: u32,
  // The class is cancelled in a term when it has fewer students than this.
  min_enrollment: u32 = 0,
  meetings: List<Meeting> = [],
}

// The times are on a 24-hour clock, as in "13:30".
pub data Meeting { days: List<Day>, start: Text, end: Text }

pub type Day = mon | tue | wed | thu | fri | sat | sun

pub data Degree {
  major: Text,
  catalog_year: u16,
  // The credits to earn in all, from any courses.
  total_credits: u32 = 0,
  requirements: List<Requirement> = [],
}

// With neither minimum, every one of the courses is required.
pub data Requirement { courses: List<Text>, min_courses: u32 = 0, min_credits: u32 = 0 }

// Invented students who enter together.
pub data Cohort {
  name: Text,
  size: u32,
  major: Text,
  // The academic year in which they enter, which is also their catalog year.
  year: u16,
  season: Text,
  // The most credits that one of them takes in a term.
  max_credits: Positive,
  // Any term after this many is an extra one.
  planned_terms: Positive,
  // A student who hasn't graduated after this many terms leaves.
  max_terms: Positive,
  // A higher priority registers first.
  priority: i32 = 0,
}

// The chance that a student in one major moves to another, at the end of each term.
pub data MajorChange {
  from: Text,
  to: Text,
  rate: Rate,
  // If this is set, it applies only to a term in which the student failed a course.
  only_after_failing: Bool = false,
  // If this is set, it applies only to this many of a student's first terms.
  within_terms: Positive? = none,
}
