// Cancels the classes that drew too few students, once everyone has registered.

import ./catalog { Catalog, CourseId, SectionId }
import ./choose { Choice }
import ./obstacle { Obstacle }
import ./timetable { Timetable }

// What a student registered for in one term, and what became of it.
pub data Registration {
  choice: Choice,
  // The chosen classes that they still have.
  classes: Timetable,
  // The course of each of the others, and the cancellation that cost them it.
  lost: Map<CourseId, Obstacle> = Map(),
}

// A student who isn't on campus this term has no registration.
pub fn cancel_small_classes(catalog: Catalog, edit registrations: List<Registration?>) {
  cancelled = small_classes(catalog, registrations)
  if cancelled.is_empty() { return }
  for edit registration in registrations {
    if edit registration is some(own) { own.lose_classes(catalog, cancelled) }
  }
}

// The classes that have some students, but fewer than their minimum.
fn small_classes(catalog: Catalog, registrations: [Registration?]) -> Set<SectionId> {
  var sizes = List.filled(catalog.sections.size, 0)
  for registration in registrations {
    own = registration else continue
    for id in own.classes.sections { sizes[id] += 1 }
  }

  var small = Set<SectionId>()
  for id, section in catalog.sections {
    if 0 < sizes[id] < section.min_enrollment { small.add(id) }
  }

  small
}

fn Registration.lose_classes(edit self, catalog: Catalog, cancelled: Set<SectionId>) {
  for id in @classes.sections.filter(it => cancelled.has(it)) {
    section = catalog.sections[id]
    @classes.remove(catalog, section.course)
    @lost[section.course] = :cancelled(section.course, section.season)
  }
}
