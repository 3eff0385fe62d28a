// Fits a student's courses into sections that have seats and don't clash.

import ./arrange { arrangement }
import ./catalog { Catalog, CourseId, Season, SectionId }
import ./obstacle { Obstacle }
import ./student { Student }
import ./transcript { Term, go_together, has_class_of, is_legal_schedule }

// The seats that are left in each section, during one term's registration.
pub type Seats { pub readonly season: Season, pub readonly left: List<Size> }

// A section has no seats outside its season.
pub spec fn seats_offered(catalog: Catalog, season: Int, id: Int) -> Int {
  if 0 <= id < catalog.sections.size and catalog.sections[id].season == season {
    catalog.sections[id].capacity
  } else {
    0
  }
}

pub fn Seats.new(catalog: Catalog, season: Season) -> Seats {
  claim result.left.size == catalog.sections.size
  claim every id, left in result.left { left == seats_offered(catalog, season, id) }

  left =
    catalog.sections.map(section => if section.season == season { section.capacity } else { 0 })
  Seats { season, left }
}

pub spec fn Seats.are_free(self, sections: [SectionId]) -> Bool {
  every id in sections { id < @left.size and @left[id] > 0 }
}

// The course's sections that have a seat left.
pub fn Seats.open_sections(self, catalog: Catalog, course: CourseId) -> List<SectionId> {
  catalog.courses[course].sections.filter(id => @left[id] > 0)
}

pub fn Seats.occupy(edit self, sections: [SectionId]) {
  claim @left.size == old @left.size
  claim every id, left in @left { left == (old @left)[id] - sections.count_of(id) }

  for section in sections { @left[section] -= 1 }
}

// The sections that one student has picked for a term.
pub type Timetable { pub readonly sections: List<SectionId> }

pub fn Timetable.new() -> Timetable { Timetable { sections: [] } }

pub fn Timetable.courses(self, catalog: Catalog) -> List<CourseId> {
  @sections.map(id => catalog.sections[id].course)
}

pub fn Timetable.has(self, catalog: Catalog, course: CourseId) -> Bool {
  claim result == @holds(catalog, course)

  @sections.any(id => catalog.sections[id].course == course)
}

pub fn Timetable.credits(self, catalog: Catalog) -> Int {
  claim result == catalog.section_credit_sum(@sections)

  @sections.sum(id => Int(catalog.courses[catalog.sections[id].course].credits))
}

pub spec fn Timetable.holds(self, catalog: Catalog, course: Int) -> Bool {
  has_class_of(catalog, @sections, course)
}

pub spec fn Timetable.holds_all_of(self, catalog: Catalog, other: Timetable) -> Bool {
  every course: Int { not other.holds(catalog, course) or @holds(catalog, course) }
}

pub spec fn Timetable.can_be_booked(self, catalog: Catalog, past: [Term], seats: Seats) -> Bool {
  is_legal_schedule(catalog, past, @sections) and seats.are_free(@sections)
}

// What adding a class starts from. Each new class is checked against the student's record and their
// other classes, and that only keeps the rules if both of those already do.
pub spec fn Timetable.is_sound_for(self, catalog: Catalog, student: Student, seats: Seats) -> Bool {
  student.transcript.follows_rules(catalog)
    and @can_be_booked(catalog, student.transcript.terms, seats)
}

// Whether this could be booked for any student and seats that the other could.
pub spec fn Timetable.fits_wherever(self, catalog: Catalog, other: Timetable) -> Bool {
  every past: List<Term>, seats: Seats {
    not other.can_be_booked(catalog, past, seats) or @can_be_booked(catalog, past, seats)
  }
}

// Adds a course that the student is eligible for, or returns what's in the way. To make room, it
// moves just one of their other courses to another section if that will do, or else any number.
pub fn Timetable.add(
  edit self,
  catalog: Catalog,
  student: Student,
  seats: Seats,
  course: CourseId,
) -> Obstacle? {
  proved require @is_sound_for(catalog, student, seats)
  claim @can_be_booked(catalog, student.transcript.terms, seats)
  claim result is none or @sections == old @sections
  claim every id in @sections {
    catalog.sections[id].course == course or (old self).holds(catalog, catalog.sections[id].course)
  }

  claim if result is none {
    catalog.section_credit_sum(@sections)
      == catalog.section_credit_sum(old @sections) + catalog.courses[course].credits
  }

  claim if result is none { @holds(catalog, course) and @holds_all_of(catalog, old self) }

  if @add_to_free_hours(catalog, student, seats, course) { return none }
  for section in student.sections_to_try(catalog, course) {
    if seats.left[section] == 0 { continue }
    other = @conflict(catalog, section) else continue
    var trial = self
    trial.remove(catalog, other)
    prove catalog.section_credit_sum(trial.sections)
        == catalog.section_credit_sum(@sections) - catalog.courses[other].credits by {
      load_without(catalog, @sections, other)
    }

    if trial.add_section(catalog, student, seats, section)
        and trial.add_to_free_hours(catalog, student, seats, other) {
      self = trial
      return none
    }
  }

  self = @rearranged_for(catalog, student, seats, course)
    else return @obstacle_to(catalog, seats, course)
  none
}

// Whether this has the other's courses and these, in whichever sections, and no more.
pub spec fn Timetable.is_with(
  self,
  catalog: Catalog,
  other: Timetable,
  courses: [CourseId],
) -> Bool {
  catalog.section_credit_sum(@sections)
      == catalog.section_credit_sum(other.sections) + catalog.course_credit_sum(courses)
    and every course: Int {
      @holds(catalog, course)
        == (other.holds(catalog, course) or any id in courses { id == course })
    }
}

// Adds a course and the corequisites that follow it in the list, or else none of them. Then it
// returns the first obstacle that one of them would meet by itself, or else what keeps them apart.
pub fn Timetable.add_together(
  edit self,
  catalog: Catalog,
  student: Student,
  seats: Seats,
  courses: [CourseId],
) -> Obstacle? {
  proved require @is_sound_for(catalog, student, seats)
  claim @can_be_booked(catalog, student.transcript.terms, seats)

  claim if result is none { @is_with(catalog, old self, courses) }

  var trial = self
  obstacle = trial.add_last_first(catalog, student, seats, courses) else {
    self = trial
    return none
  }

  if courses.size == 1 { return obstacle }
  for id in courses {
    if @obstacle_to_all(catalog, student, seats, [id]) is some(own) { return own }
  }

  // The course counts as full if it has a full section that would fit. So does a partner that can't
  // be taken without it.
  bound =
    courses.filter(it => it == courses[0] or catalog.courses[it].corequisites.has([courses[0]]))
  for id in bound {
    found = @obstacle_to_all(catalog, student, seats, [id] + courses.filter(it => it != id))
    if found == :full(id, seats.season) { return found }
  }

  // Any other has a seat that the student can still take.
  if obstacle is :full(id, _) { trial.clash_with(catalog, seats, id) } else { obstacle }
}

// Stops at the first obstacle. Where the courses don't fit together, the obstacle names the one
// that was added later, and that's the one that a fix would change. So the first in the list, which
// is the one that's being asked about, goes in last. A lab that needs its lecture then "clashes
// with" it.
fn Timetable.add_last_first(
  edit self,
  catalog: Catalog,
  student: Student,
  seats: Seats,
  courses: [CourseId],
) -> Obstacle? {
  proved require @is_sound_for(catalog, student, seats)
  claim @can_be_booked(catalog, student.transcript.terms, seats)
  claim if result is none { @is_with(catalog, old self, courses) }

  for at, id in reverse courses {
    invariant @is_with(catalog, old self, courses[at..])

    if @add(catalog, student, seats, id) is some(obstacle) { return obstacle }
  }

  none
}

fn Timetable.obstacle_to_all(
  self,
  catalog: Catalog,
  student: Student,
  seats: Seats,
  courses: [CourseId],
) -> Obstacle? {
  proved require @is_sound_for(catalog, student, seats)

  var trial = copy self
  trial.add_last_first(catalog, student, seats, courses)
}

pub fn Timetable.could_add(
  self,
  catalog: Catalog,
  student: Student,
  seats: Seats,
  courses: [CourseId],
) -> Bool {
  proved require @is_sound_for(catalog, student, seats)

  @obstacle_to_all(catalog, student, seats, courses) is none
}

// The same courses and one more, in whichever sections have a seat and go together.
fn Timetable.rearranged_for(
  self,
  catalog: Catalog,
  student: Student,
  seats: Seats,
  course: CourseId,
) -> Timetable? {
  proved require @is_sound_for(catalog, student, seats)
  claim if result is some(moved) {
    moved.can_be_booked(catalog, student.transcript.terms, seats)
  }

  claim if result is some(moved) {
    catalog.section_credit_sum(moved.sections)
      == catalog.section_credit_sum(@sections) + catalog.courses[course].credits
  }

  claim if result is some(moved) {
    every id in moved.sections {
      catalog.sections[id].course == course or @holds(catalog, catalog.sections[id].course)
    }
  }

  claim if result is some(moved) {
    moved.holds(catalog, course) and moved.holds_all_of(catalog, self)
  }

  if catalog.courses[course].sections.all(id => seats.left[id] == 0) { return none }

  // A class stays where it is, if it can.
  options = (@courses(catalog) + [course]).map(id => {
    open = student.sections_to_try(catalog, id).filter(section => seats.left[section] > 0)
    open.sorted_by(section => not @sections.has(section))
  })

  // The search only proposes, and each section comes in by the usual way.
  found = try arrangement(catalog, options)
  var moved = Timetable()
  for at, held in @sections {
    invariant catalog.section_credit_sum(moved.sections)
      == catalog.section_credit_sum(@sections[..at])
    invariant every id in moved.sections { @holds(catalog, catalog.sections[id].course) }

    section = section_of(catalog, found, catalog.sections[held].course)
    if not moved.add_section(catalog, student, seats, section) { return none }
  }

  if moved.add_section(catalog, student, seats, section_of(catalog, found, course)) {
    moved
  } else {
    none
  }
}

fn section_of(catalog: Catalog, sections: [SectionId], course: CourseId) -> SectionId {
  claim result < catalog.sections.size and catalog.sections[result].course == course

  sections.first_where(id => catalog.sections[id].course == course)
    else panic("an arrangement has a section of each course")
}

// Giving up a course frees its credits once, since no two of the sections are of the same course.
proof fn load_without(catalog: Catalog, sections: [SectionId], course: CourseId) {
  require course < catalog.courses.size
  require every i, id in sections {
    id < catalog.sections.size and every j in 0..i { go_together(catalog, sections[j], id) }
  }

  spec is_held = any id in sections { catalog.sections[id].course == course }
  claim catalog.section_credit_sum(sections.filter(id => catalog.sections[id].course != course))
    == catalog.section_credit_sum(sections)
      - if is_held { Int(catalog.courses[course].credits) } else { 0 }

  if sections.size > 0 { load_without(catalog, sections[..sections.size - 1], course) }
}

pub fn Timetable.remove(edit self, catalog: Catalog, course: CourseId) {
  claim @fits_wherever(catalog, old self)
  claim catalog.section_credit_sum(@sections) <= catalog.section_credit_sum(old @sections)
  claim every id in @sections {
    (old @sections).has(id) and id < catalog.sections.size and catalog.sections[id].course != course
  }

  claim every other: Int {
    @holds(catalog, other) == ((old self).holds(catalog, other) and other != course)
  }

  @sections.retain(id => catalog.sections[id].course != course)
}

fn Timetable.add_to_free_hours(
  edit self,
  catalog: Catalog,
  student: Student,
  seats: Seats,
  course: CourseId,
) -> Bool {
  proved require @is_sound_for(catalog, student, seats)
  claim @can_be_booked(catalog, student.transcript.terms, seats)
  claim result or @sections == old @sections
  claim every id in @sections {
    (old @sections).has(id) or catalog.sections[id].course == course
  }

  claim if result {
    catalog.section_credit_sum(@sections)
      == catalog.section_credit_sum(old @sections) + catalog.courses[course].credits
  }

  claim if result { @holds(catalog, course) and @holds_all_of(catalog, old self) }

  for section in student.sections_to_try(catalog, course) {
    if @add_section(catalog, student, seats, section) { return true }
  }

  false
}

// This is the only way into a timetable.
fn Timetable.add_section(
  edit self,
  catalog: Catalog,
  student: Student,
  seats: Seats,
  section: SectionId,
) -> Bool {
  proved require @is_sound_for(catalog, student, seats)
  claim @can_be_booked(catalog, student.transcript.terms, seats)
  claim @sections == if result { old @sections + [section] } else { old @sections }

  if seats.left[section] == 0 or @conflict(catalog, section) is not none { return false }
  if not student.transcript.is_eligible(catalog, catalog.sections[section].course) { return false }
  @sections.push(section)
  true
}

// Returns the first course in the timetable that rules this section out.
fn Timetable.conflict(self, catalog: Catalog, section: SectionId) -> CourseId? {
  claim (result is none) == every id in @sections { go_together(catalog, id, section) }
  claim if result is some(course) { @holds(catalog, course) }

  wanted = catalog.sections[section]
  for id in @sections {
    held = catalog.sections[id]
    if held.course == wanted.course or held.clashes_with(wanted) { return held.course }
  }

  none
}

// A clash is blamed only if a section with a seat clashes, and no full one would have fitted.
fn Timetable.obstacle_to(self, catalog: Catalog, seats: Seats, course: CourseId) -> Obstacle {
  season = seats.season
  offered = catalog.sections_in(course, season)
  if offered.is_empty() { return :not_offered(course, season) }
  if offered.any(id => seats.left[id] == 0 and @conflict(catalog, id) is none) {
    return :full(course, season)
  }

  if offered.all(id => seats.left[id] == 0) { return :full(course, season) }
  @clash_with(catalog, seats, course)
}

fn Timetable.clash_with(self, catalog: Catalog, seats: Seats, course: CourseId) -> Obstacle {
  open = seats.open_sections(catalog, course)[0]
  other = @conflict(catalog, open) else panic("the student is eligible for the course")
  :clash(course, other, seats.season)
}
