// Cancels the classes that drew too few students, once everyone has registered.

import ./catalog { Catalog, CourseId, SectionId }
import ./choose { Choice }
import ./obstacle { Obstacle }
import ./student { Student }
import ./timetable { Timetable }
import ./transcript { Transcript }

// What a student registered for in one term, and what became of it.
pub data Registration {
  choice: Choice,
  // The chosen classes that they still have.
  classes: Timetable,
  // The course of each of the others, and the cancellation that cost them it.
  lost: Map<CourseId, Obstacle> = Map(),
}

pub fn Registration.lost_sections(self) -> List<SectionId> {
  @choice.timetable.sections.filter(id => not @classes.sections.has(id))
}

// The lost courses whose own class was cancelled, and not just that of a corequisite.
pub fn Registration.cancelled_courses(self) -> List<CourseId> {
  @lost.keys().filter(id => @lost[id] is :cancelled(course, _) and course == id)
}

// Each student has a registration, or none if they aren't on campus this term. Those who lose a
// corequisite leave the class that needed it, which may then be too small itself. So it goes in
// rounds, and the order of the students doesn't matter.
pub fn cancel_small_classes(
  catalog: Catalog,
  students: [Student],
  edit registrations: List<Registration?>,
) {
  loop {
    cancelled = small_classes(catalog, registrations)
    if cancelled.is_empty() { return }
    for at, student in students {
      if edit registrations[at] is some(own) {
        own.lose_classes(catalog, cancelled)
        own.lose_dependents(catalog, student.transcript)
      }
    }
  }
}

// The classes that have some students, but fewer than their minimum.
fn small_classes(catalog: Catalog, registrations: [Registration?]) -> Set<SectionId> {
  var sizes = List.filled(catalog.sections.size, 0)
  for registration in registrations {
    own = registration else continue
    for id in own.classes.sections { sizes[id] += 1 }
  }

  var small = Set<SectionId>()
  for id, section in catalog.sections {
    if 0 < sizes[id] < section.min_enrollment { small.add(id) }
  }

  small
}

fn Registration.lose_classes(edit self, catalog: Catalog, cancelled: Set<SectionId>) {
  for id in @classes.sections.filter(it => cancelled.has(it)) {
    section = catalog.sections[id]
    @classes.remove(catalog, section.course)
    @lost[section.course] = :cancelled(section.course, section.season)
  }
}

// Takes away each class that's left without a corequisite, for the same cause as that one.
fn Registration.lose_dependents(edit self, catalog: Catalog, record: Transcript) {
  while @unmet_group(catalog, record) is some((course, group)) {
    cause = group.filter_map(id => @lost.get(id)).first()
      else panic("a student registers for a class along with its corequisites")
    @classes.remove(catalog, course)
    @lost[course] = cause
  }
}

// A course that the student still has a class of, and a group of corequisites that it lacks.
fn Registration.unmet_group(
  self,
  catalog: Catalog,
  record: Transcript,
) -> (CourseId, List<CourseId>)? {
  for id in @classes.sections {
    course = catalog.sections[id].course
    for group in catalog.courses[course].corequisites {
      if not group.any(it => record.has_passed(it) or @classes.has(catalog, it)) {
        return (course, group)
      }
    }
  }

  none
}
