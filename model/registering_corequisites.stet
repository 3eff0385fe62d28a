// Picks the corequisites that a student registers for along with a course, which are its partners.

part of choose

// Whether these courses would have all their corequisites if they were added to the timetable.
spec fn lack_nothing(
  catalog: Catalog,
  student: Student,
  timetable: Timetable,
  courses: [CourseId],
) -> Bool {
  every id in courses {
    id < catalog.courses.size and every group in catalog.courses[id].corequisites {
      any it in group {
        was_passed(student.transcript.terms, it) or timetable.holds(catalog, it) or courses.has(it)
      }
    }
  }
}

// The course, and the planned partners that the student would take with it. Given a choice, they
// take the most urgent that fit. Returns none if those are waiting for a prerequisite.
fn Choice.planned_with(
  self,
  catalog: Catalog,
  student: Student,
  seats: Seats,
  course: CourseId,
) -> List<CourseId>? {
  proved require @timetable.is_sound_for(catalog, student, seats)
  proved require @plan.has(course)
  claim if result is some(found) {
    lack_nothing(catalog, student, @timetable, found) and every id in found { @plan.has(id) }
  }

  if catalog.courses[course].corequisites.is_empty() { return [course] }
  fitting(catalog, student, seats, @timetable, course, id => @plan.position_of(id))
    else within_limit(catalog, student, @timetable, course, id => @plan.position_of(id))
    else courses_to_register(
      catalog,
      student,
      @timetable,
      course,
      Int.max_value(),
      id => @plan.position_of(id),
      _ => true,
    )
}

// The course, and partners that could all be added to the timetable with it.
fn fitting(
  catalog: Catalog,
  student: Student,
  seats: Seats,
  timetable: Timetable,
  course: CourseId,
  rank: fn(CourseId) -> Int?,
) -> List<CourseId>? {
  proved require timetable.is_sound_for(catalog, student, seats)
  claim if result is some(found) {
    lack_nothing(catalog, student, timetable, found)
      and every id in found { id == course or rank(id) is not none }
  }

  room = student.cohort.max_credits - timetable.credits(catalog)
  courses_to_register(catalog, student, timetable, course, room, rank, courses => {
    timetable.could_add(catalog, student, seats, courses)
  })
}

// The course, and partners that the credit limit leaves room for.
fn within_limit(
  catalog: Catalog,
  student: Student,
  timetable: Timetable,
  course: CourseId,
  rank: fn(CourseId) -> Int?,
) -> List<CourseId>? {
  proved require student.transcript.follows_rules(catalog)
  claim if result is some(found) {
    lack_nothing(catalog, student, timetable, found)
      and every id in found { id == course or rank(id) is not none }
  }

  room = student.cohort.max_credits - timetable.credits(catalog)
  courses_to_register(catalog, student, timetable, course, room, rank, _ => true)
}

// The course, and partners that the student is eligible for and needs beside these classes.
fn courses_to_register(
  catalog: Catalog,
  student: Student,
  timetable: Timetable,
  course: CourseId,
  room: Int,
  rank: fn(CourseId) -> Int?,
  fit: fn([CourseId]) -> Bool,
) -> List<CourseId>? {
  proved require student.transcript.follows_rules(catalog)
  claim if result is some(found) {
    lack_nothing(catalog, student, timetable, found)
      and every id in found { id == course or rank(id) is not none }
  }

  enrolled = timetable.courses(catalog)
  taken_together(
    catalog,
    course,
    room,
    id => enrolled.has(id) or student.transcript.lists_as_passed(id),
    rank,
    courses => courses.all(id => student.transcript.is_eligible(catalog, id)) and fit(courses),
  )
}

fn Choice.was_refused_alone(self, catalog: Catalog, course: CourseId) -> Bool {
  refusal = @refusals.get(course) else return false
  refusal.partners.is_empty() and catalog.courses[course].corequisites.is_empty()
}

// A partner may be open and still not fit with the course that needs it, so avoiding what's blocked
// isn't enough. This plans for refused courses with partners that do fit, if none of those is
// spare.
fn Choice.plan_with_other_partners(
  self,
  catalog: Catalog,
  student: Student,
  seats: Seats,
  clashing: Set<CourseId>,
) -> Plan? {
  proved require @timetable.is_sound_for(catalog, student, seats)
  claim if result is some(revised) { revised.suits(catalog, student) }

  var hoped = @timetable, found: Plan? = none
  for step in @plan.steps {
    if catalog.courses[step.course].corequisites.is_empty() { continue }
    refusal = @refusals.get(step.course) else continue
    if hoped.has(catalog, step.course) { continue }

    next = @with_other_partners(catalog, student, seats, hoped, refusal)
      else @with_other_partners(
        catalog,
        student,
        seats,
        making_way(catalog, student, hoped, step.course),
        refusal,
      )
      else continue

    classes = next.courses(catalog)
    revised = @plan_with(catalog, student, seats, classes, clashing)
    is_spare = classes.any(id => not hoped.has(catalog, id) and not revised.has(id))
    is_missed = hoped.courses(catalog).any(id => not classes.has(id) and revised.has(id))
    if is_spare or is_missed { continue }

    hoped = next
    found = revised
  }

  found
}

// The timetable with a refused course added, along with any partners that fit.
fn Choice.with_other_partners(
  self,
  catalog: Catalog,
  student: Student,
  seats: Seats,
  timetable: Timetable,
  refusal: Refusal,
) -> Timetable? {
  proved require timetable.is_sound_for(catalog, student, seats)
  claim if result is some(next) { next.can_be_booked(catalog, student.transcript.terms, seats) }

  // Another choice has to be as easy, and one that needs nothing extra is preferred.
  course = refusal.step.course
  first_choices = refusal.partners + choices_of(catalog, course).filter(id => @plan.has(id))
  most_thwarted = max(1, first_choices.map(id => student.times_thwarted(id)).max() else 0)
  courses = try fitting(catalog, student, seats, timetable, course, id => {
    if @plan.position_of(id) is some(position) { return position }
    if student.times_thwarted(id) > most_thwarted { return none }
    needs_nothing = catalog.courses[id].has_corequisites(it => {
      student.transcript.has_passed(it) or @plan.has(it)
    })

    @plan.steps.size + Int(not needs_nothing)
  })

  var next = timetable
  if next.add_together(catalog, student, seats, courses) is none { next } else { none }
}

// The course's corequisites that have an alternative.
fn choices_of(catalog: Catalog, course: CourseId) -> List<CourseId> {
  catalog.courses[course].corequisites.filter(group => group.size > 1).flat_map(group => group)
}

// The timetable without this course's choices of corequisite, unless another class needs them.
fn making_way(
  catalog: Catalog,
  student: Student,
  timetable: Timetable,
  course: CourseId,
) -> Timetable {
  claim result.fits_wherever(catalog, timetable)

  var left = timetable
  for id in choices_of(catalog, course) {
    rest = left.courses(catalog).filter(it => it != id)
    if keeping_corequisites(catalog, rest, it => student.transcript.has_passed(it)) == rest {
      left.remove(catalog, id)
    }
  }

  left
}

// A partner that's replaced counts as refused, for what kept it and its course out.
fn Choice.note_replaced_partners(edit self, revised: Plan) {
  for refusal in @refusals.filter((_, it) => not it.partners.is_empty()).values() {
    if not revised.has(refusal.step.course) { continue }
    for step in @plan.steps {
      if not refusal.partners.has(step.course) or revised.has(step.course) { continue }
      partners = refusal.missed([]).filter(id => id != step.course)
      _ = @refusals.get_or_insert(step.course, Refusal {
        step,
        obstacle: refusal.obstacle,
        partners,
      })
    }
  }
}

// Classes keep their corequisites when courses that lack none are added.
proof fn still_complete(
  catalog: Catalog,
  student: Student,
  before: Timetable,
  after: Timetable,
  courses: [CourseId],
) {
  require have_corequisites(catalog, student.transcript.terms, before.sections)
  require lack_nothing(catalog, student, before, courses)
    and after.is_with(catalog, before, courses)
  require every id in after.sections { id < catalog.sections.size }
  claim have_corequisites(catalog, student.transcript.terms, after.sections)

  prove every id in after.sections { after.holds(catalog, catalog.sections[id].course) }
}
