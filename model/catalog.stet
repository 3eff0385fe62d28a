// The courses, classes and degrees of a scenario, once its names have been resolved.

// Each of these is a position in one of the Catalog's lists.
pub type CourseId = Size
pub type SectionId = Size
pub type DegreeId = Size
pub type MajorId = Size
pub type Season = Size

pub data Catalog {
  seasons: List<Text>,
  majors: List<Text>,
  courses: List<Course>,
  sections: List<Section>,
  degrees: List<Degree>,
  major_changes: List<MajorChange> = [],
  // Each course before this one comes after all that it names as prerequisites or corequisites. The
  // rest are in a circle, or follow from one.
  circles_start: CourseId = 0,
  clusters: List<Cluster> = [],
}
  // A course lists only its own sections.
  where every id, course in courses {
    every section in course.sections { section < sections.size and sections[section].course == id }
  }

pub data Course {
  name: Text,
  credits: u16,
  // A student needs one course from each of these groups.
  prerequisites: List<List<CourseId>>,
  // They need one from each of these too, either passed earlier or taken in the same term.
  corequisites: List<List<CourseId>> = [],
  // Whether any course lists this one among its corequisites.
  is_corequisite: Bool = false,
  // A position among the catalog's clusters.
  cluster: Size? = none,
  pass_rate: F64,
  sections: List<SectionId>,
}

// Whether each group of the course's corequisites has one that the student `will_have`.
pub fn Course.has_corequisites(self, will_have: fn(CourseId) -> Bool) -> Bool {
  @corequisites.all(group => group.any(option => will_have(option)))
}

// Courses that each lead to all the others by their corequisites, as a lecture and a lab do if they
// list each other. They're in order. Only within a cluster can courses have to share a term.
pub data Cluster {
  courses: List<CourseId>,
  // Whether any of them has a group of corequisites with more than one course.
  has_choice: Bool,
}

pub fn Catalog.share_cluster(self, a: CourseId, b: CourseId) -> Bool {
  @courses[a].cluster is not none and @courses[a].cluster == @courses[b].cluster
}

// One class of a course, which runs every year in its season.
pub data Section {
  name: Text,
  course: CourseId,
  season: Season,
  capacity: Size,
  min_enrollment: Size = 0,
  meetings: List<Meeting>,
}

// The times are minutes since the start of the week. The class is over at `end`.
pub data Meeting { start: Int, end: Int } where start < end

// What a major requires, from one catalog year until a later catalog replaces it.
pub data Degree { major: MajorId, year: Int, requirements: List<Requirement> }

// A student has to pass enough of these courses to reach both minimums.
pub data Requirement { courses: List<CourseId>, min_courses: Size, min_credits: Size }
  // They're in order, so none is listed, or counted, twice.
  where every i in 1..courses.size { courses[i - 1] < courses[i] }

pub fn Requirement.lists(self, course: CourseId) -> Bool {
  @courses.get(@courses.partition_point(id => id < course)) == course
}

pub data MajorChange {
  from: MajorId,
  to: MajorId,
  rate: F64,
  only_after_failing: Bool,
  within_terms: Int?,
}

pub spec fn Section.meets_at(self, minute: Int) -> Bool {
  any meeting in @meetings { meeting.start <= minute < meeting.end }
}

pub spec fn meet_together(a: Section, b: Section) -> Bool {
  any minute: Int { a.meets_at(minute) and b.meets_at(minute) }
}

pub fn Section.clashes_with(self, other: Section) -> Bool {
  claim result == meet_together(self, other)

  for mine in @meetings {
    for theirs in other.meetings {
      if mine.start < theirs.end and theirs.start < mine.end {
        spec first = max(mine.start, theirs.start)
        prove @meets_at(first) and other.meets_at(first)
        return true
      }
    }
  }

  false
}

// The credits of one class's course.
pub spec fn Catalog.section_credits(self, section: Int) -> Int {
  class = @sections.get(section) else return 0
  course = @courses.get(class.course) else return 0
  Int(course.credits)
}

// The credits that these classes add up to.
pub spec fn Catalog.section_credit_sum(self, sections: [SectionId]) -> Int {
  sections.sum(section => @section_credits(section))
}

// Whether each of these sections is a class of one of these courses.
pub spec fn Catalog.are_classes_of(self, sections: [SectionId], courses: [CourseId]) -> Bool {
  every id in sections { id < @sections.size and courses.has(@sections[id].course) }
}

// The credits that these courses add up to. Claims use this, and code uses `credits_of_courses`.
pub spec fn Catalog.course_credit_sum(self, courses: [CourseId]) -> Int {
  courses.sum(id => if id < @courses.size { Int(@courses[id].credits) } else { 0 })
}

pub fn Catalog.credits_of_courses(self, courses: [CourseId]) -> Int {
  claim result == @course_credit_sum(courses)

  courses.sum(id => Int(@courses[id].credits))
}

pub fn Catalog.major_name(self, degree: DegreeId) -> Str { @majors[@degrees[degree].major] }

pub fn Catalog.sections_in(self, course: CourseId, season: Season) -> List<SectionId> {
  @courses[course].sections.filter(id => @sections[id].season == season)
}

// Whether these courses have seats in a common season, and no more credits than this in all. One
// course needn't share with any.
pub spec fn Catalog.fit_in_term(self, courses: [CourseId], max_credits: Int) -> Bool {
  courses.size < 2
    or (@course_credit_sum(courses) <= max_credits and any season in 0..@seasons.size {
      every course in courses {
        course < @courses.size and any id in @courses[course].sections {
          @sections[id].season == season and @sections[id].capacity > 0
        }
      }
    })
}

pub fn Catalog.could_share_term(self, courses: [CourseId], max_credits: Int) -> Bool {
  claim result == @fit_in_term(courses, max_credits)

  if courses.size < 2 { return true }
  if @credits_of_courses(courses) > max_credits { return false }
  for season in 0..@seasons.size {
    if courses.all(id => @has_seats_in(id, season)) { return true }
  }

  false
}

fn Catalog.has_seats_in(self, course: CourseId, season: Season) -> Bool {
  @courses[course].sections.any(id => @sections[id].season == season and @sections[id].capacity > 0)
}

// The number of seasons in which a course is offered.
pub fn Catalog.season_count(self, course: CourseId) -> Int {
  var count = 0
  for season in 0..@seasons.size {
    if @courses[course].sections.any(id => @sections[id].season == season) { count += 1 }
  }

  count
}

// Whether this is the degree that its major holds a student of that catalog year to.
pub spec fn Catalog.is_in_force(self, id: Int, year: Int) -> Bool {
  0 <= id < @degrees.size and @degrees[id].year <= year and every other in @degrees {
    not (other.major == @degrees[id].major and @degrees[id].year < other.year <= year)
  }
}

// Returns none if the major's first catalog is later than that year.
pub fn Catalog.degree_for(self, major: MajorId, year: Int) -> DegreeId? {
  claim if result is some(id) { @is_in_force(id, year) and @degrees[id].major == major }
  claim (result is not none)
    == @degrees.any(degree => degree.major == major and degree.year <= year)

  var latest: DegreeId? = none
  for id, degree in @degrees {
    if degree.major != major or degree.year > year { continue }
    if latest is some(best) and @degrees[best].year >= degree.year { continue }
    latest = id
  }

  latest
}
