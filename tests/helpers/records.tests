// Reads a scenario and its report by their names, as a registrar would. It shares no code with the
// library.

import /model/report { ClassRecord, StudentRecord }
import /model/scenario { Course, Scenario, Section }

pub fn course_named(input: Scenario, name: Str) -> Course {
  input.courses.first_where(course => course.id == name) else panic("no such course")
}

pub fn section_of(input: Scenario, class: ClassRecord) -> Section {
  sections = course_named(input, class.course).sections
  sections.first_where(section => section.id == class.section) else panic("no such section")
}

// The times all have two-digit hours, so they can be compared as text.
pub fn overlap(a: Section, b: Section) -> Bool {
  a.meetings.any(x => b.meetings.any(y => {
    x.days.any(day => y.days.has(day)) and not (x.end <= y.start or y.end <= x.start)
  }))
}

pub fn credits_of(input: Scenario, names: [Text]) -> Int {
  input.courses.filter(course => names.has(course.id)).sum(course => Int(course.credits))
}

pub fn has_prerequisites(course: Course, passed: Set<Text>) -> Bool {
  course.prerequisites.all(group => group.any(name => passed.has(name)))
}

pub fn finishes(input: Scenario, major: Str, year: Int, passed: Set<Text>) -> Bool {
  published = input.degrees.filter(degree => degree.major == major and degree.catalog_year <= year)
  degree = published.max_by(it => it.catalog_year) else panic("the major has no catalog")
  credits_of(input, passed.keys()) >= degree.total_credits and degree.requirements.all(needed => {
    done = needed.courses.filter(name => passed.has(name))
    if needed.min_courses == 0 and needed.min_credits == 0 {
      done == needed.courses
    } else {
      done.size >= needed.min_courses and credits_of(input, done) >= needed.min_credits
    }
  })
}

pub fn major_after(student: StudentRecord, terms: Int) -> Text {
  if terms < student.terms.size { student.terms[terms].major } else { student.major }
}

pub fn passed_in_first(student: StudentRecord, terms: Int) -> Set<Text> {
  classes = student.terms[..terms].flat_map(term => term.classes)
  Set.of(classes.filter(class => class.passed).map(class => class.course))
}

pub fn is_on_time(student: StudentRecord) -> Bool {
  student.graduated and student.extra_terms.is_empty()
}
