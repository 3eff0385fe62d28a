// Cancels the classes that drew too few students, once everyone has registered.

import ./catalog { Catalog, CourseId, SectionId }
import ./choose { Choice }
import ./obstacle { Obstacle }
import ./student { Cancellation, Student }
import ./timetable { Timetable }
import ./transcript { Transcript, have_corequisites, is_legal_schedule }

// What a student registered for in one term, and what became of it.
pub data Registration {
  choice: Choice,
  // The chosen classes that they still have.
  classes: Timetable,
  // The course of each of the others, and the cancellation that cost them it.
  lost: Map<CourseId, Obstacle> = Map(),
}

// Whether the classes follow each rule of enrollment but the one about corequisites.
pub spec fn Registration.suits(self, catalog: Catalog, student: Student) -> Bool {
  @choice.plan.suits(catalog, student)
    and is_legal_schedule(catalog, student.transcript.terms, @classes.sections)
    and catalog.are_classes_of(@classes.sections, @choice.plan.courses())
    and catalog.section_credit_sum(@classes.sections) <= student.cohort.max_credits
}

pub spec fn Registration.is_valid(self, catalog: Catalog, student: Student) -> Bool {
  @suits(catalog, student)
    and have_corequisites(catalog, student.transcript.terms, @classes.sections)
}

pub spec fn are_valid(
  catalog: Catalog,
  students: [Student],
  registrations: [Registration?],
) -> Bool {
  registrations.size == students.size and every at, registration in registrations {
    if registration is some(own) { own.is_valid(catalog, students[at]) }
  }
}

pub spec fn has_seat(registration: Registration?, section: Int) -> Bool {
  registration is some(own) and any id in own.classes.sections { id == section }
}

pub spec fn enrollment(registrations: [Registration?], section: Int) -> Int {
  registrations.count(registration => has_seat(registration, section))
}

pub spec fn is_too_small(catalog: Catalog, section: Int, size: Int) -> Bool {
  0 <= section < catalog.sections.size and 0 < size < catalog.sections[section].min_enrollment
}

pub fn Registration.lost_sections(self) -> List<SectionId> {
  @choice.timetable.sections.filter(id => not @classes.sections.has(id))
}

// The lost classes that were cancelled themselves, and not just left without a corequisite.
pub fn Registration.cancellations(self, catalog: Catalog) -> List<Cancellation> {
  @lost_sections()
    .map(id => Cancellation.of(catalog.sections[id]))
    .filter(it => @lost[it.course] is :cancelled(course, _) and course == it.course)
}

// Each student has a registration, or none if they aren't on campus this term. Those who lose a
// corequisite leave the class that needed it, which may then be too small itself. So it goes in
// rounds, and the order of the students doesn't matter.
pub fn cancel_small_classes(
  catalog: Catalog,
  students: [Student],
  edit registrations: List<Registration?>,
) {
  proved require every student in students { student.transcript.follows_rules(catalog) }
  proved require are_valid(catalog, students, registrations)
  claim are_valid(catalog, students, registrations)
  claim every at, it in registrations { (it is none) == ((old registrations)[at] is none) }
  claim every id: Int { not is_too_small(catalog, id, enrollment(registrations, id)) }
  claim every id: Int {
    enrollment(registrations, id) <= enrollment(old registrations, id)
  }

  claim identical(registrations, old registrations)
    or any id: Int { is_too_small(catalog, id, enrollment(old registrations, id)) }

  loop {
    cancelled = small_classes(catalog, registrations)
    if cancelled.is_empty() { return }
    for at, student in students {
      if edit registrations[at] is some(own) { own.lose(catalog, student, cancelled) }
    }
  }
}

// The classes that have some students, but fewer than their minimum.
fn small_classes(catalog: Catalog, registrations: [Registration?]) -> Set<SectionId> {
  proved require every registration in registrations {
    if registration is some(own) {
      every i, id in own.classes.sections {
        every j in 0..i { own.classes.sections[j] != id }
      }
    }
  }

  claim every id: SectionId {
    result.has(id) == is_too_small(catalog, id, enrollment(registrations, id))
  }

  var sizes = List.filled(catalog.sections.size, 0)
  for at, registration in registrations {
    invariant every id, size in sizes { size == enrollment(registrations[..at], id) }

    own = registration else continue
    for id in own.classes.sections { sizes[id] += 1 }
  }

  var small = Set<SectionId>()
  for id, section in catalog.sections {
    if 0 < sizes[id] < section.min_enrollment { small.add(id) }
  }

  small
}

// Takes away the cancelled classes, and then each that's left without a corequisite, for the same
// cause as that one.
fn Registration.lose(edit self, catalog: Catalog, student: Student, cancelled: Set<SectionId>) {
  proved require student.transcript.follows_rules(catalog) and @suits(catalog, student)
  claim @is_valid(catalog, student)
  claim every id in @classes.sections { (old @classes.sections).has(id) }

  for id in @classes.sections.filter(it => cancelled.has(it)) {
    section = catalog.sections[id]
    @lose_course(catalog, section.course, :cancelled(section.course, section.season))
  }

  while @unmet_group(catalog, student.transcript) is some((course, group)) {
    invariant @suits(catalog, student)

    cause = group.filter_map(id => @lost.get(id)).first()
      else panic("a student registers for a class along with its corequisites")
    @lose_course(catalog, course, cause)
  }
}

fn Registration.lose_course(edit self, catalog: Catalog, course: CourseId, cause: Obstacle) {
  claim every student: Student {
    if (old self).suits(catalog, student) { @suits(catalog, student) }
  }

  claim every id in @classes.sections { (old @classes.sections).has(id) }

  @classes.remove(catalog, course)
  @lost[course] = cause
}

// A course that the student still has a class of, and a group of corequisites that it lacks.
fn Registration.unmet_group(
  self,
  catalog: Catalog,
  record: Transcript,
) -> (CourseId, List<CourseId>)? {
  proved require record.follows_rules(catalog)
  claim if result is none { have_corequisites(catalog, record.terms, @classes.sections) }

  for id in @classes.sections {
    course = catalog.sections[id].course
    for group in catalog.courses[course].corequisites {
      if not group.any(it => record.has_passed(it) or @classes.has(catalog, it)) {
        return (course, group)
      }
    }
  }

  none
}
