// Short ways to write a scenario in a test.

import ./catalog { Catalog }
import ./luck { Luck }
import ./plan { outlook }
import ./student { Student }
import ./transcript { Transcript }
import ./scenario { Cohort, Course, Degree, Meeting, Requirement, Scenario, Section }

// A section that meets on Mondays for an hour, or at no set time.
pub fn section(season: Str, hour: Int? = none, capacity: u32 = 99) -> Section {
  start = hour else return Section { id: season, season, capacity }
  meeting = Meeting { days: [:mon], start: "{start}:00", end: "{start + 1}:00" }
  Section { id: "{season} {start}", season, capacity, meetings: [meeting] }
}

// A three-credit course that everyone passes. `after` has its prerequisites, as in "A B|C".
pub fn course(
  id: Str,
  after: Str = "",
  sections: List<Section> = [section("fall"), section("spring")],
) -> Course {
  Course { id, credits: 3, pass_rate: 1.0, prerequisites: groups(after), sections }
}

// The same course with these corequisites, which are written as its prerequisites are.
pub fn going_with(alone: Course, corequisites: Str) -> Course {
  Course { ..alone, corequisites: groups(corequisites) }
}

fn groups(text: Str) -> List<List<Text>> { text.words().map(it => names(it.replace("|", " "))) }

pub fn names(text: Str) -> List<Text> { text.words().map(word => "{word}") }

pub fn all_of(courses: Str) -> Requirement { Requirement { courses: names(courses) } }

pub fn one_of(courses: Str) -> Requirement {
  Requirement { courses: names(courses), min_courses: 1 }
}

pub fn cohort(planned_terms: u16, size: u32 = 1) -> Cohort {
  Cohort {
    name: "new",
    size,
    major: "art",
    year: 2026,
    season: "fall",
    max_credits: 6,
    planned_terms,
    max_terms: 8,
  }
}

// A college with one degree, in art.
pub fn college(courses: [Course], requirements: [Requirement], cohorts: [Cohort] = []) -> Scenario {
  degree = Degree { major: "art", catalog_year: 2026, requirements }
  Scenario { seasons: ["fall", "spring"], courses, degrees: [degree], cohorts }
}

pub fn art_student(offered: Catalog, number: Size = 0) -> Student {
  transcript = Transcript.start(offered, 0, 2026) else panic("art has a catalog")
  luck = Luck(0, "new", number)
  student = Student { cohort: Frozen.of(cohort(4)), first_term: 0, transcript, luck }
  Student { ..student, plan: outlook(offered, student) }
}
