// One student's turn at registration.

part registering_corequisites

import ./catalog { Catalog, CourseId, Meeting }
import ./corequisite_search { taken_together }
import ./obstacle { Obstacle }
import ./plan { Plan, Step }
import ./route { keeping_corequisites }
import ./student { Student }
import ./timetable { Seats, Timetable }
import ./transcript { have_corequisites, was_passed }

pub data Refusal {
  step: Step,
  obstacle: Obstacle,
  // The corequisites that the student tried for along with the course.
  partners: List<CourseId> = [],
  // If the course was replaced, the last plan that had it.
  old_plan: List<CourseId> = [],
}

// The refused course, and those of its partners that aren't among these classes.
pub fn Refusal.missed(self, enrolled: [CourseId]) -> List<CourseId> {
  [@step.course] + @partners.filter(id => not enrolled.has(id))
}

pub data Choice {
  timetable: Timetable,
  plan: Plan,
  // Why the student didn't get each of the other courses that they tried for.
  refusals: Map<CourseId, Refusal>,
  // The credits that the student would still have had room for.
  room: Int,
}

// Whether `room` is what the student's classes leave of their limit, which they haven't gone over.
spec fn Choice.is_within(self, catalog: Catalog, max_credits: Int) -> Bool {
  0 <= @room and catalog.section_credit_sum(@timetable.sections) + @room == max_credits
}

pub spec fn Choice.keeps_to_plan(self, catalog: Catalog) -> Bool {
  catalog.are_classes_of(@timetable.sections, @plan.courses())
}

pub spec fn Choice.has_corequisites(self, catalog: Catalog, student: Student) -> Bool {
  have_corequisites(catalog, student.transcript.terms, @timetable.sections)
}

// The student goes down their plan and takes what they can. If a course is refused, they plan
// again, since another elective may do instead, and give up any class that this makes spare.
pub fn choose_classes(catalog: Catalog, student: Student, seats: Seats) -> Choice {
  proved require student.transcript.follows_rules(catalog)
  proved require student.plan.suits(catalog, student)
  claim result.plan.suits(catalog, student) and result.keeps_to_plan(catalog)
  claim result.timetable.can_be_booked(catalog, student.transcript.terms, seats)
  claim result.has_corequisites(catalog, student)
  claim catalog.section_credit_sum(result.timetable.sections) <= student.cohort.max_credits

  // They start with the plan that they had, so that every change to it has a refusal behind it.
  room = Int(student.cohort.max_credits)
  var choice = Choice { timetable: Timetable(), plan: student.plan, refusals: Map(), room }

  // A refusal can be lifted and a class taken back. These only grow, which is why the loop ends.
  var ever_refused = Set<CourseId>(), ever_dropped = Set<CourseId>(), changes = 0
  loop {
    choice.enroll(catalog, student, seats, ever_refused, try_again: not ever_dropped.is_empty())
    for id, _ in choice.refusals { ever_refused.add(id) }
    if ever_refused.size + ever_dropped.size == changes { return choice }
    if not choice.has_room_to_plan_again(catalog) { return choice }

    changes = ever_refused.size + ever_dropped.size
    choice.plan_again(catalog, student, seats)
    dropped = choice.drop_spare_classes(catalog, student)
    if not dropped.is_empty() { choice.forget_cured_clashes(catalog, student, seats) }
    ever_dropped.extend(dropped)
  }
}

// A student only plans again while they have room for the catalog's smallest course, which even a
// full load has for one with no credits. This is a rule and not a shortcut, since a new plan could
// have them give up one class for another. So a small course of another major can change what they
// take.
fn Choice.has_room_to_plan_again(self, catalog: Catalog) -> Bool {
  catalog.courses.any(course => course.credits <= @room)
}

// Tries for each of the plan's courses that the student is eligible for, along with its
// corequisites. One that was refused alone is only worth trying again once they've given up a
// class. After a refusal that they haven't yet `planned_around`, they stop short of the next class,
// which could crowd out a substitute.
fn Choice.enroll(
  edit self,
  catalog: Catalog,
  student: Student,
  seats: Seats,
  planned_around: Set<CourseId>,
  try_again: Bool,
) {
  proved require @timetable.is_sound_for(catalog, student, seats)
  proved require @is_within(catalog, student.cohort.max_credits) and @keeps_to_plan(catalog)
  proved require @has_corequisites(catalog, student)
  claim @timetable.can_be_booked(catalog, student.transcript.terms, seats)
  claim @has_corequisites(catalog, student)
  claim @is_within(catalog, student.cohort.max_credits) and @keeps_to_plan(catalog)

  var enrolled = @timetable.courses(catalog)
  for step in @plan.steps {
    invariant @has_corequisites(catalog, student) and @keeps_to_plan(catalog)

    id = step.course
    is_settled = not try_again and @was_refused_alone(catalog, id)
    if enrolled.has(id) or is_settled { continue }
    if not student.transcript.is_eligible(catalog, id) { continue }

    courses = @planned_with(catalog, student, seats, id) else continue
    credits = catalog.credits_of_courses(courses)
    var trial = @timetable
    found: Obstacle? = if credits > @room {
      :credit_limit
    } else {
      trial.add_together(catalog, student, seats, courses)
    }

    if found is some(obstacle) {
      _ = @refusals.get_or_insert(id, Refusal { step, obstacle, partners: courses[1..] })
    } else if @refusals.any((course, _) => not planned_around.has(course)) {
      return
    } else {
      proof still_complete(catalog, student, @timetable, trial, courses)
      prove every it in trial.sections { trial.holds(catalog, catalog.sections[it].course) }
      @timetable = trial
      @room -= credits
      enrolled.extend(courses)
      for course in courses { @refusals.swap_remove(course) }
    }
  }
}

// Checking every course against a timetable is slow, and so is planning again for each of them. So
// a student only checks them all once they've given up on this many.
const blind_tries = 16

fn Choice.plan_again(edit self, catalog: Catalog, student: Student, seats: Seats) {
  proved require @timetable.is_sound_for(catalog, student, seats)
  proved require @plan.suits(catalog, student)
  claim @plan.suits(catalog, student)

  enrolled = @timetable.courses(catalog)
  given_up =
    @refusals.count((id, refusal) => refusal.obstacle is not :credit_limit and not @plan.has(id))
  clashing = if given_up < blind_tries { Set() } else { @clashing_courses(catalog, student, seats) }
  revised = @plan_with_other_partners(catalog, student, seats, clashing)
    else @plan_with(catalog, student, seats, enrolled, clashing)

  // Merely having a full load is no reason to waste a course that they've passed.
  had_setback = @refusals.any((_, refusal) => refusal.obstacle is not :credit_limit)
  if not had_setback and revised.wastes_more_than(@plan) { return }

  @note_replaced_partners(revised)
  for _, edit refusal in @refusals {
    if refusal.missed([]).any(it => @plan.has(it) and not revised.has(it)) {
      refusal.old_plan = @plan.steps.map(step => step.course)
    }
  }

  @plan = revised
}

// A plan that starts from these classes, and avoids the courses that can't be had this term.
fn Choice.plan_with(
  self,
  catalog: Catalog,
  student: Student,
  seats: Seats,
  classes: [CourseId],
  clashing: Set<CourseId>,
) -> Plan {
  proved require student.transcript.follows_rules(catalog)
  claim result.suits(catalog, student)

  Plan(catalog, student, classes, id => {
    course = catalog.courses[id]
    if course.is_corequisite and classes.has(id) { return false }
    if course.credits > @room or @refusals.has(id) or clashing.has(id) { return true }
    if course.sections.all(it => seats.left[it] == 0) { return true }
    if course.corequisites.is_empty() { return false }
    within_limit(catalog, student, @timetable, id, _ => 0) is none
  })
}

// The courses that the student is eligible for, but couldn't add to their timetable.
fn Choice.clashing_courses(
  self,
  catalog: Catalog,
  student: Student,
  seats: Seats,
) -> Set<CourseId> {
  proved require @timetable.is_sound_for(catalog, student, seats)

  // In a large catalog, many courses are open at just the same times.
  var fits_at = Map<List<List<Meeting>>, Bool>(), clashing = Set<CourseId>()
  enrolled = @timetable.courses(catalog)
  for id in 0..catalog.courses.size {
    if enrolled.has(id) or not student.transcript.is_eligible(catalog, id) { continue }
    if not catalog.courses[id].corequisites.is_empty() {
      if fitting(catalog, student, seats, @timetable, id, _ => 0) is none { clashing.add(id) }
      continue
    }

    times = seats.open_sections(catalog, id).map(it => catalog.sections[it].meetings)
    fits =
      fits_at.get_or_insert_by(times, () => { @timetable.could_add(catalog, student, seats, [id]) })

    if not fits { clashing.add(id) }
  }

  clashing
}

// Gives up the classes that aren't in the plan, and any that this leaves without a corequisite, and
// forgets the refusals that they caused. Returns their courses.
fn Choice.drop_spare_classes(edit self, catalog: Catalog, student: Student) -> List<CourseId> {
  proved require student.transcript.follows_rules(catalog)
  claim @timetable.fits_wherever(catalog, old @timetable)
  claim @keeps_to_plan(catalog) and @has_corequisites(catalog, student)
  claim @room >= old @room
  claim catalog.section_credit_sum(@timetable.sections) + @room
    == catalog.section_credit_sum(old @timetable.sections) + old @room

  enrolled = @timetable.courses(catalog)
  kept = keeping_corequisites(
    catalog,
    enrolled.filter(id => @plan.has(id)),
    id => student.transcript.lists_as_passed(id),
  )
  spare = enrolled.filter(id => not kept.has(id))
  held = @timetable.credits(catalog)
  for at, id in spare {
    invariant catalog.section_credit_sum(@timetable.sections) <= held
    invariant every it in @timetable.sections { it < catalog.sections.size }
    invariant every course: CourseId {
      @timetable.holds(catalog, course) == (enrolled.has(course) and not spare[..at].has(course))
    }

    @timetable.remove(catalog, id)
  }

  prove every course: CourseId { @timetable.holds(catalog, course) == kept.has(course) }
  prove every it in @timetable.sections { kept.has(catalog.sections[it].course) }
  @room += held - @timetable.credits(catalog)

  @refusals.retain((_, refusal) => match refusal.obstacle {
    :credit_limit => catalog.credits_of_courses(refusal.missed(kept)) > @room
    :clash(_, other, _) => not spare.has(other)
    else => true
  })

  spare
}

// A clash names one class, but giving up any other may have left an hour for that one to move to.
// It may also have left one for the open section of a partner that counted as full.
fn Choice.forget_cured_clashes(edit self, catalog: Catalog, student: Student, seats: Seats) {
  proved require @timetable.is_sound_for(catalog, student, seats)

  enrolled = @timetable.courses(catalog)
  @refusals.retain((id, refusal) => match refusal.obstacle {
    :clash(..) => not @timetable.could_add(catalog, student, seats, refusal.missed(enrolled))
    :full(partner, _) if partner != id and @plan.has(id) => {
      not @timetable.could_add(catalog, student, seats, [partner])
    }
    else => true
  })
}
