// Reads a student's turn at registration, as `watch_run` saw it, by the names in the scenario.

import ./records { course_named, credits_of, overlap }
import /model/campus { Turn }
import /model/catalog { Catalog, CourseId }
import /model/report { ClassRecord, StudentRecord }
import /model/scenario { Course, Scenario, Section }

pub fn names_of(offered: Catalog, courses: [CourseId]) -> List<Text> {
  courses.map(id => offered.courses[id].name)
}

pub fn passed_before(offered: Catalog, turn: Turn) -> List<Text> {
  names_of(offered, turn.student.transcript.terms.flat_map(term => term.passed))
}

// The record with every class that the student registered for. One that they lost isn't passed.
pub fn as_registered(offered: Catalog, student: StudentRecord, turns: [Turn]) -> StudentRecord {
  var registered = student
  for at, edit term in registered.terms {
    term.classes = turns[at].choice.timetable.sections.map(id => {
      course = offered.courses[offered.sections[id].course].name
      passed = student.terms[at].classes.any(class => class.course == course and class.passed)
      ClassRecord { course, section: offered.sections[id].name, passed }
    })
  }

  registered
}

// Whether each course has a section that overlaps none of the others, by trying every choice.
pub fn has_timetable(courses: [List<Section>], chosen: [Section] = []) -> Bool {
  next = courses.first() else return true
  next.any(section => {
    not chosen.any(it => overlap(it, section)) and has_timetable(courses[1..], chosen + [section])
  })
}

pub fn open_sections(input: Scenario, offered: Catalog, turn: Turn, id: CourseId) -> List<Section> {
  course = offered.courses[id]
  open = course.sections.filter(it => turn.seats.left[it] > 0).map(it => offered.sections[it].name)
  course_named(input, course.name).sections.filter(section => open.has(section.id))
}

// Whether these courses and the `held` ones make a load of up to eight classes that all have seats.
pub fn fits_beside(
  input: Scenario,
  offered: Catalog,
  turn: Turn,
  held: [Text],
  courses: [Course],
) -> Bool {
  names = held + courses.map(it => it.id)
  sections = names.map(name => {
    id = offered.courses.find_where(it => it.name == name) else panic("no such course")
    open_sections(input, offered, turn, id)
  })

  credits_of(input, names) <= turn.student.cohort.max_credits
    and names.size <= 8
    and has_timetable(sections)
}
