// Short ways to write a scenario in a test.

import /model/catalog { Catalog }
import /model/luck { Luck }
import /model/plan { outlook }
import /model/scenario { Cohort, Course, Degree, Meeting, Requirement, Scenario, Section }
import /model/student { Student }
import /model/transcript { Transcript }

// A section that meets on Mondays for an hour, or at no set time.
pub fn section(season: Str, hour: Int? = none, capacity: u32 = 99) -> Section {
  start = hour else return Section { id: season, season, capacity }
  meeting = Meeting { days: [:mon], start: "{start}:00", end: "{start + 1}:00" }
  Section { id: "{season} {start}", season, capacity, meetings: [meeting] }
}

// A three-credit course that everyone passes. `after` has its prerequisites, as in "A B|C".
pub fn course(
  id: Str,
  after: Str = "",
  sections: List<Section> = [section("fall"), section("spring")],
) -> Course {
  Course { id, credits: 3, pass_rate: 1.0, prerequisites: groups(after), sections }
}

// The same course with these corequisites, which are written as its prerequisites are.
pub fn going_with(alone: Course, corequisites: Str) -> Course {
  Course { ..alone, corequisites: groups(corequisites) }
}

fn groups(text: Str) -> List<List<Text>> { text.words().map(it => names(it.replace("|", " "))) }

// A course with a seat for everyone.
pub fn open(id: Str, credits: u16 = 3, after: Str = "") -> Course {
  sections = [section("fall", capacity: 1000), section("spring", capacity: 1000)]
  Course { ..course(id, after, sections), credits }
}

// A course with a section for everyone at each of these hours on Monday, in fall and then spring.
pub fn on_monday(id: Str, hours: [Int]) -> Course {
  sections = ["fall", "spring"].flat_map(season => hours.map(hour => section(season, hour, 1000)))
  course(id, "", sections)
}

pub fn lab(corequisites: Str = "Lec") -> Course { going_with(open("Lab", 1), corequisites) }

// A lecture that can't be taken without its lab.
pub fn bound_lecture() -> Course { going_with(open("Lec"), "Lab") }

// These two keep one of the sections of a course that has one in fall and then one in spring.
pub fn in_fall(course: Course) -> Course { Course { ..course, sections: course.sections[..1] } }

pub fn in_spring(course: Course) -> Course { Course { ..course, sections: course.sections[1..] } }

pub fn with_fall_seats(course: Course, seats: u32) -> Course {
  var changed = copy course
  for edit class in changed.sections {
    if class.season == "fall" { class.capacity = seats }
  }

  changed
}

// The same course, where each section in these seasons has this minimum.
pub fn with_minimum(course: Course, minimum: Int, seasons: Str = "fall") -> Course {
  var changed = copy course
  for edit class in changed.sections {
    if seasons.contains(class.season) { class.min_enrollment = u32(minimum) }
  }

  changed
}

// The test runs once with the courses as they are, and once with them reversed.
pub fn in_either_order(courses: [Course]) -> List<Course> { each(copy courses, courses.reversed()) }

pub fn names(text: Str) -> List<Text> { text.words().map(word => "{word}") }

pub fn all_of(courses: Str) -> Requirement { Requirement { courses: names(courses) } }

pub fn one_of(courses: Str) -> Requirement {
  Requirement { courses: names(courses), min_courses: 1 }
}

pub fn credits_from(min_credits: u32, courses: Str) -> Requirement {
  Requirement { courses: names(courses), min_credits }
}

pub fn cohort(planned_terms: u16, size: u32 = 1) -> Cohort {
  Cohort {
    name: "new",
    size,
    major: "art",
    year: 2026,
    season: "fall",
    max_credits: 6,
    planned_terms,
    max_terms: 8,
  }
}

// A college with one degree, in art.
pub fn college(courses: [Course], requirements: [Requirement], cohorts: [Cohort] = []) -> Scenario {
  degree = Degree { major: "art", catalog_year: 2026, requirements }
  Scenario { seasons: ["fall", "spring"], courses, degrees: [degree], cohorts }
}

pub fn hundred_students(
  seed: u64,
  courses: [Course],
  requirements: [Requirement],
  planned_terms: u16 = 1,
  max_credits: u16 = 15,
) -> Scenario {
  entering = Cohort { ..cohort(planned_terms, size: 100), max_credits }
  Scenario { ..college(courses, requirements, [entering]), seed }
}

pub fn art_student(offered: Catalog, number: Size = 0) -> Student {
  transcript = Transcript.start(offered, 0, 2026) else panic("art has a catalog")
  luck = Luck(0, "new", number)
  student = Student { cohort: Frozen.of(cohort(4)), first_term: 0, transcript, luck }
  Student { ..student, plan: outlook(offered, student) }
}
