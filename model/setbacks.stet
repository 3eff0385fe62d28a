// Finds what went wrong in a student's term, and how much each thing set them back.

import ./cancel { Registration }
import ./catalog { Catalog, CourseId }
import ./choose { Choice, Refusal }
import ./corequisite_search { taken_together }
import ./obstacle { Obstacle }
import ./plan { Plan, Step, length_by_full_credits }
import ./spare { needless_among }
import ./student { Student }
import ./transcript { Term, Transcript }

// `term` counts the student's terms from 1. `wasted_credits` is how many more it left for later
// terms.
pub data Setback { term: Size, obstacle: Obstacle, held_up: HeldUp, wasted_credits: Int }

// What has to wait a term because of a setback. A chain is given by its number of courses.
pub type HeldUp = whole_plan | chain(Size) | no_chain

// A mishap is what goes wrong after registration.
pub fn Setback.is_mishap_in(self, term: Size) -> Bool {
  @term == term and @obstacle is :failed(_) | :cancelled(..) | :major_change(_)
}

// The term that a student has just finished.
type Review {
  catalog: read Catalog,
  record: read Transcript,
  term: read Term,
  choice: read Choice,
  // The courses that they registered for, with any that they then lost.
  enrolled: List<CourseId>,
  next_plan: read Plan,
}

// The setbacks of the last term on the student's record, which they came to with `old_plan`. Their
// order breaks ties in blame: a change of major, the planned courses by urgency, and then the rest.
pub fn setbacks_of(
  catalog: Catalog,
  student: Student,
  registration: Registration,
  old_plan: Plan,
) -> List<Setback> {
  record = student.transcript
  choice = registration.choice
  review = Review {
    catalog,
    record,
    term: record.terms[record.terms.size - 1],
    choice,
    enrolled: choice.timetable.courses(catalog),
    next_plan: student.plan,
  }

  var found = List<Setback>(), room = choice.room
  if review.major_change() is some(change) { found.push(change) }

  needless = review.needless_failures()
  for step in choice.plan.steps {
    if review.enrolled.has(step.course) {
      if review.term.passed.has(step.course) or needless.has(step.course) { continue }
      found.push(
        review.unpassed_class(step, registration.lost.get(step.course) else :failed(step.course))
      )
    } else if choice.refusals.get(step.course) is some(refusal) {
      refused = review.refused_course(step, refusal, room)
      room -= refused.wasted_credits
      found.push(refused)
    }
  }

  found.append(review.replaced_courses(old_plan))
  if review.waiting_courses(room) is some(wait) { found.push(wait) }
  found
}

fn Review.setback(self, obstacle: Obstacle, held_up: HeldUp, wasted_credits: Int) -> Setback {
  Setback { term: @record.terms.size, obstacle, held_up, wasted_credits }
}

// A change of major wastes the credits that it adds to those that the student had left to earn.
fn Review.major_change(self) -> Setback? {
  if @term.next_degree == @term.degree { return none }

  left = @choice.plan.length_by_needed_credits_after(@catalog, @term.passed).credits
  major = @catalog.degrees[@term.next_degree].major
  @setback(:major_change(major), :whole_plan, max(0, @next_plan.needed_credits - left))
}

// A class that was lost to a cancellation costs what a failed one would.
fn Review.unpassed_class(self, step: Step, obstacle: Obstacle) -> Setback {
  // A corequisite no longer holds up the chain of a course that was passed.
  chain = if @has_served(step.course) {
    min(step.chain, @next_plan.chain_from(step.course) else 1)
  } else {
    step.chain
  }

  @setback(obstacle, :chain(chain), @catalog.courses[step.course].credits)
}

// A course that was refused and is still planned. `room` is the term's unused credits, less those
// that more urgent refusals wasted. It wastes none if other courses filled its place.
fn Review.refused_course(self, step: Step, refusal: Refusal, room: Int) -> Setback {
  credits = Int(@catalog.courses[step.course].credits)
  fits = credits <= room and @catalog.credits_of_courses(refusal.missed(@enrolled)) <= @choice.room

  // Another of the term's classes may have opened the way to the rest of its chain.
  chain = min(step.chain, @next_plan.chain_from(step.course) else step.chain)
  @setback(@cause_of(step, refusal), :chain(chain), if fits { credits } else { 0 })
}

// A course that was refused and replaced is a setback only if the plan got longer. Its replacement
// had the use of its credits.
fn Review.replaced_courses(self, old_plan: Plan) -> List<Setback> {
  if @choice.refusals.is_empty() { return [] }

  length = length_by_full_credits(@catalog, @choice.plan.steps)
  if not length.exceeds(length_by_full_credits(@catalog, old_plan.steps)) { return [] }

  @choice.refusals.filter_map((id, refusal) => {
    if @choice.plan.has(id) { return none }
    @setback(@cause_of(refusal.step, refusal), :chain(refusal.step.chain), wasted_credits: 0)
  })
}

// Courses that are waiting for a prerequisite hold up no chain, but waste the `room` that they
// could have filled. If none of them would have fitted, it's the credit limit that kept them out.
fn Review.waiting_courses(self, room: Int) -> Setback? {
  first = @choice.plan.steps[0]
  if first.chain <= 1 { return none }

  var credits = 0, obstacle = Obstacle.credit_limit
  for Step { course, .. } in @choice.plan.steps {
    if @enrolled.has(course) or @choice.refusals.has(course) { continue }
    if not @would_have_fitted(course) { continue }
    obstacle = :prerequisites(first.course)
    credits += @catalog.courses[course].credits
  }

  @setback(obstacle, :no_chain, min(room, credits))
}

// Whether this is a corequisite of any of the courses that were passed in the term.
fn Review.has_served(self, course: CourseId) -> Bool {
  @term.passed.any(id => @catalog.courses[id].corequisites.any(group => group.has(course)))
}

// The corequisites that were failed or lost, and that the rest of the plan can now do without.
fn Review.needless_failures(self) -> List<CourseId> {
  failed = @enrolled.filter(id => not @term.passed.has(id) and @has_served(id))
  if failed.is_empty() { return [] }

  var is_covered = copy @record.is_passed
  for step in @choice.plan.steps { is_covered[step.course] = true }
  requirements = @catalog.degrees[@term.degree].requirements
  needless_among(@catalog, requirements, @record.is_passed, is_covered, failed)
}

// Whether a course that's waiting for a prerequisite would have fitted in the term's unused
// credits, along with the corequisites that it needed.
fn Review.would_have_fitted(self, course: CourseId) -> Bool {
  if @catalog.courses[course].corequisites.is_empty() {
    return @catalog.courses[course].credits <= @choice.room
  }

  together = taken_together(
    @catalog,
    course,
    @choice.room,
    id => @record.has_passed(id) or @choice.timetable.has(@catalog, id),
    id => @choice.plan.position_of(id),
    _ => true,
  )

  together is not none
}

// A refused course and its partners could only have had the unused credits, and those of the
// classes that are less urgent or replaced them. If that's too few, the credit limit would have
// kept them out anyway.
fn Review.cause_of(self, refused: Step, refusal: Refusal) -> Obstacle {
  wanted = refusal.missed([])
  urgent = @choice.plan.steps
    .filter(step => step.chain >= refused.chain)
    .map(step => step.course)
    .filter(id => @enrolled.has(id) and not wanted.has(id))

  limit = @choice.room + @catalog.credits_of_courses(@enrolled)
  excess = @catalog.credits_of_courses(urgent + wanted) - limit
  if excess <= 0 { return refusal.obstacle }

  freed = @catalog.credits_of_courses(@replacements(refusal, urgent))
  if excess <= freed { refusal.obstacle } else { :credit_limit }
}

// Those of these classes that were planned after the refusal, and that the student could have done
// without if that course alone had been open. The largest are tried first.
fn Review.replacements(self, refusal: Refusal, classes: [CourseId]) -> List<CourseId> {
  newer = classes.filter(id => not refusal.old_plan.has(id))
  if refusal.old_plan.is_empty() or newer.is_empty() { return [] }

  was_passed =
    List.filled_by(@catalog.courses.size, id => @record.has_passed(id) and not @term.passed.has(id))
  var is_covered = copy was_passed
  for step in @choice.plan.steps { is_covered[step.course] = true }
  for id in refusal.old_plan {
    if refusal.missed([]).has(id) or not @choice.refusals.has(id) { is_covered[id] = true }
  }

  largest_first = newer.sorted_by(id => -Int(@catalog.courses[id].credits))
  needless_among(
    @catalog,
    @catalog.degrees[@term.degree].requirements,
    was_passed,
    is_covered,
    largest_first,
  )
}
