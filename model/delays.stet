// Finds the obstacle behind each of a student's extra terms.
//
// After each term, the student's plan gives a forecast of how many terms they'll need in all, if
// nothing else goes wrong. Each time that it slips further past their planned terms, the new extra
// term is put down to one obstacle. If they catch up, the latest extra term is taken back. So it is
// if their classes would have caught up but for a mishap, which is then blamed in its place.

import ./cancel { Registration }
import ./catalog { Catalog, CourseId, MajorId }
import ./choose { Choice, Refusal }
import ./obstacle { Obstacle }
import ./plan { Plan, Step, length_by_full_credits }
import ./scenario { Cohort }
import ./spare { needless_among }
import ./together { taken_together }
import ./transcript { Transcript }

// `term` counts the student's terms from 1. It's 0 if their first plan was already too long.
pub data Delay { term: Size, obstacle: Obstacle }

pub type Delays {
  // One for each extra term in the latest forecast.
  pub readonly extra_terms: List<Delay> = [],
  // The terms still to come in that forecast.
  terms_left: Int = 0,
  // What has gone wrong so far, but hasn't been blamed for a term.
  setbacks: List<Setback> = [],
}

// `chain` is the length of the chain of courses that was held up, and `credits` is how many more it
// left for later terms.
type Setback { delay: Delay, chain: Int, credits: Int }

// The forecast stops at the student's last allowed term, since they attend none after it.
pub fn extra_term_count(cohort: Cohort, forecast: Int) -> Int {
  max(0, min(forecast, Int(cohort.max_terms)) - Int(cohort.planned_terms))
}

pub fn Delays.new() -> Delays { Delays {} }

// Takes the forecast before the student's first term.
pub fn Delays.start(edit self, cohort: Cohort, plan: Plan) {
  length = plan.length_by_needed_credits()
  @terms_left = length.fewest_terms(cohort.max_credits)
  for_credits = extra_term_count(cohort, length.terms_for_credits(cohort.max_credits))
  @extra_terms.grow_to(for_credits, Delay { term: 0, obstacle: :credit_limit })

  chain = Delay { term: 0, obstacle: :prerequisites(plan.steps[0].course) }
  @extra_terms.grow_to(extra_term_count(cohort, @terms_left), chain)
}

// A change of major holds up the whole plan, so it's blamed ahead of the term's other setbacks. It
// wastes the credits that it adds to those that the student had left to earn.
pub fn Delays.note_major_change(edit self, term: Size, major: MajorId, added_credits: Int) {
  delay = Delay { term, obstacle: :major_change(major) }
  @setbacks.insert(0, Setback { delay, chain: @terms_left, credits: max(0, added_credits) })
}

// Notes what went wrong in the record's last term. The student's plan was `before` as it began, and
// is `after` now. A class that they lost to a cancellation costs what a failed one would.
pub fn Delays.note_setbacks(
  edit self,
  catalog: Catalog,
  record: Transcript,
  registration: Registration,
  before: Plan,
  after: Plan,
) {
  choice = registration.choice
  term = record.terms.size
  passed = record.terms[term - 1].passed
  enrolled = choice.timetable.courses(catalog)
  needless = needless_failures(catalog, record, choice)
  var room = choice.room, waiting_credits = 0, could_add_waiting = false
  for step in choice.plan.steps {
    credits = Int(catalog.courses[step.course].credits)
    if enrolled.has(step.course) {
      if passed.has(step.course) or needless.has(step.course) { continue }

      // A corequisite no longer holds up the chain of a course that was passed.
      chain = if has_served(catalog, step.course, passed) {
        min(step.chain, after.chain_from(step.course) else 1)
      } else {
        step.chain
      }

      delay = Delay { term, obstacle: registration.lost.get(step.course) else :failed(step.course) }
      @setbacks.push(Setback { delay, chain, credits })
    } else if choice.refusals.get(step.course) is some(refusal) {
      // A refusal wastes nothing if other courses filled its place.
      fits = credits <= room and catalog.credits_in(refusal.missed(enrolled)) <= choice.room
      wasted = if fits { credits } else { 0 }
      room -= wasted

      // Another of the term's classes may have opened the way to the rest of its chain.
      chain = min(step.chain, after.chain_from(step.course) else step.chain)
      delay = Delay { term, obstacle: cause_of(catalog, record, choice, step, refusal) }
      @setbacks.push(Setback { delay, chain, credits: wasted })
    } else if would_have_fitted(catalog, record, choice, step.course) {
      could_add_waiting = true
      waiting_credits += credits
    }
  }

  // An elective that was replaced is to blame if its replacement takes longer.
  length = length_by_full_credits(catalog, choice.plan.steps)
  if length.exceeds(length_by_full_credits(catalog, before.steps)) {
    for id, refusal in choice.refusals {
      if choice.plan.has(id) { continue }
      delay = Delay { term, obstacle: cause_of(catalog, record, choice, refusal.step, refusal) }
      @setbacks.push(Setback { delay, chain: refusal.step.chain, credits: 0 })
    }
  }

  first = choice.plan.steps[0]
  if first.chain > 1 {
    obstacle: Obstacle = if could_add_waiting {
      :prerequisites(first.course)
    } else {
      :credit_limit
    }

    @setbacks.push(Setback {
      delay: Delay { term, obstacle },
      chain: 0,
      credits: min(room, waiting_credits),
    })
  }
}

// Whether this is a corequisite of any of the passed courses.
fn has_served(catalog: Catalog, course: CourseId, passed: [CourseId]) -> Bool {
  passed.any(id => catalog.courses[id].corequisites.any(group => group.has(course)))
}

// The corequisites that were failed or lost in the record's last term, and that the rest of the
// plan can now do without.
fn needless_failures(catalog: Catalog, record: Transcript, choice: Choice) -> List<CourseId> {
  term = record.terms[record.terms.size - 1]
  failed = choice.timetable.courses(catalog).filter(id => {
    not term.passed.has(id) and has_served(catalog, id, term.passed)
  })

  if failed.is_empty() { return [] }

  var is_covered = copy record.is_passed
  for step in choice.plan.steps { is_covered[step.course] = true }
  needless_among(
    catalog,
    catalog.degrees[term.degree].requirements,
    record.is_passed,
    is_covered,
    failed,
  )
}

// Whether a course that's waiting for a prerequisite would have fitted in the term's unused
// credits, along with the corequisites that it needed.
fn would_have_fitted(
  catalog: Catalog,
  record: Transcript,
  choice: Choice,
  course: CourseId,
) -> Bool {
  if catalog.courses[course].corequisites.is_empty() {
    return catalog.courses[course].credits <= choice.room
  }

  together = taken_together(
    catalog,
    course,
    choice.room,
    id => record.has_passed(id) or choice.timetable.has(catalog, id),
    id => choice.plan.position_of(id),
    _ => true,
  )

  together is not none
}

// A refused course and its partners could only have had the unused credits, and those of the
// classes that are less urgent or replaced them. If that's too few, the credit limit would have
// kept them out anyway.
fn cause_of(
  catalog: Catalog,
  record: Transcript,
  choice: Choice,
  refused: Step,
  refusal: Refusal,
) -> Obstacle {
  enrolled = choice.timetable.courses(catalog)
  wanted = refusal.missed([])
  urgent = choice.plan.steps
    .filter(step => step.chain >= refused.chain)
    .map(step => step.course)
    .filter(id => enrolled.has(id) and not wanted.has(id))

  limit = choice.room + catalog.credits_in(enrolled)
  excess = catalog.credits_in(urgent + wanted) - limit
  if excess <= 0 { return refusal.obstacle }

  freed = catalog.credits_in(replacements(catalog, record, choice, refusal, urgent))
  if excess <= freed { refusal.obstacle } else { :credit_limit }
}

// Those of these classes that were planned after the refusal, and that the student could have done
// without if that course alone had been open. The largest are tried first.
fn replacements(
  catalog: Catalog,
  record: Transcript,
  choice: Choice,
  refusal: Refusal,
  classes: [CourseId],
) -> List<CourseId> {
  newer = classes.filter(id => not refusal.old_plan.has(id))
  if refusal.old_plan.is_empty() or newer.is_empty() { return [] }

  term = record.terms[record.terms.size - 1]
  was_passed =
    List.filled_by(catalog.courses.size, id => record.has_passed(id) and not term.passed.has(id))
  var is_covered = copy was_passed
  for step in choice.plan.steps { is_covered[step.course] = true }
  for id in refusal.old_plan {
    if refusal.missed([]).has(id) or not choice.refusals.has(id) { is_covered[id] = true }
  }

  largest_first = newer.sorted_by(id => -Int(catalog.courses[id].credits))
  needless_among(
    catalog,
    catalog.degrees[term.degree].requirements,
    was_passed,
    is_covered,
    largest_first,
  )
}

// Takes the forecast at the end of a term, which is that the student needs `terms_left` more.
// They'd have needed `hoped_left` but for the term's mishaps.
pub fn Delays.update(edit self, cohort: Cohort, term: Size, terms_left: Int, hoped_left: Int) {
  claim @extra_terms.size == extra_term_count(cohort, term + terms_left)

  count = extra_term_count(cohort, term + terms_left)
  hoped = extra_term_count(cohort, term + hoped_left)
  if hoped < min(count, @extra_terms.size)
      and @take_culprit(term, hoped_left + 1, delay => delay.is_mishap_in(term)) is some(mishap) {
    @extra_terms.truncate(hoped)
    @extra_terms.grow_to(count, mishap)
  }

  if count > @extra_terms.size {
    culprit = @take_culprit(term, @terms_left, _ => true)
      else panic("a term that leaves the plan unfinished has a setback")
    @extra_terms.grow_to(count, culprit)
  } else {
    @extra_terms.truncate(count)
  }

  @terms_left = terms_left

  // From now on, a setback only matters for the credits that it wasted.
  @setbacks.retain(setback => setback.credits > 0)
}

// A mishap is what goes wrong after registration.
fn Delay.is_mishap_in(self, term: Size) -> Bool {
  @term == term and @obstacle is :failed(_) | :cancelled(..) | :major_change(_)
}

// The culprit is what held up a chain that had no term to spare, of the `terms_left` as the term
// began. Failing that, the student is short of credits, so it's the setback that wasted most, and
// the latest of those. If none wasted any, their courses may just not have packed into their load.
fn Delays.take_culprit(
  edit self,
  term: Size,
  terms_left: Int,
  is_suspect: fn(Delay) -> Bool,
) -> Delay? {
  critical = @setbacks.find_where(setback => {
    is_suspect(setback.delay)
      and setback.delay.term == term
      and setback.chain >= terms_left
      and setback.delay.obstacle is not :credit_limit
  })

  largest = @setbacks.find_max_by(setback => {
    delay = setback.delay
    (is_suspect(delay), setback.credits, delay.term, delay.obstacle is :credit_limit)
  })

  at = try (critical else largest)
  if is_suspect(@setbacks[at].delay) { @setbacks.remove(at).delay } else { none }
}
