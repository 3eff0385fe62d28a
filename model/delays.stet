// Finds the obstacle behind each of a student's extra terms.
//
// After each term, the student's plan gives a forecast of how many terms they'll need in all, if
// nothing else goes wrong. Each time that it slips further past their planned terms, the new extra
// term is put down to one obstacle. If they catch up, the latest extra term is taken back.

import ./catalog { Catalog, CourseId }
import ./choose { Choice }
import ./obstacle { Obstacle }
import ./plan { Plan }
import ./scenario { Cohort }

// `term` counts the student's terms from 1. It's 0 if the degree was too long from the start.
pub data Delay { term: Size, obstacle: Obstacle }

pub type Delays {
  // One for each extra term in the latest forecast.
  pub readonly extra_terms: List<Delay> = [],
  // What has gone wrong so far, but hasn't been blamed for a term.
  setbacks: List<Setback> = [],
}

// `chain` is the length of the chain of courses that was held up, and `credits` is how much of the
// term's load was wasted.
type Setback { delay: Delay, chain: Int, credits: Int }

// The forecast stops at the student's last allowed term, since they attend none after it.
pub fn extra_term_count(cohort: Cohort, forecast: Int) -> Int {
  max(0, min(forecast, Int(cohort.max_terms)) - Int(cohort.planned_terms))
}

pub fn Delays.new() -> Delays { Delays {} }

// Takes the forecast before the student's first term.
pub fn Delays.start(edit self, cohort: Cohort, plan: Plan) {
  @blame(cohort, plan.terms_of_credits(cohort.max_credits), Delay {
    term: 0,
    obstacle: :credit_limit,
  })

  if plan.steps.first() is some(first) {
    delay = Delay { term: 0, obstacle: :prerequisites(first.course) }
    @blame(cohort, plan.terms_needed(cohort.max_credits), delay)
  }
}

// Takes a new forecast, and puts any new extra terms down to this delay.
fn Delays.blame(edit self, cohort: Cohort, forecast: Int, delay: Delay) {
  count = extra_term_count(cohort, forecast)
  @extra_terms.truncate(count)
  @extra_terms.grow_to(count, delay)
}

// Notes what went wrong in a term.
pub fn Delays.note_setbacks(
  edit self,
  catalog: Catalog,
  term: Size,
  choice: Choice,
  passed: [CourseId],
) {
  enrolled = choice.timetable.courses(catalog)
  var room = choice.room, waiting_credits = 0
  for step in choice.plan.steps {
    credits = Int(catalog.courses[step.course].credits)
    if enrolled.has(step.course) {
      if passed.has(step.course) { continue }
      delay = Delay { term, obstacle: :failed(step.course) }
      @setbacks.push(Setback { delay, chain: step.chain, credits })
    } else if choice.refusals.get(step.course) is some(obstacle) {
      // A refusal wastes nothing if other courses filled its place.
      wasted = if credits <= room { credits } else { 0 }
      room -= wasted
      @setbacks.push(Setback {
        delay: Delay { term, obstacle },
        chain: step.chain,
        credits: wasted,
      })
    } else if credits <= choice.room {
      waiting_credits += credits
    }
  }

  if min(room, waiting_credits) > 0 {
    delay = Delay { term, obstacle: :prerequisites(choice.plan.steps[0].course) }
    @setbacks.push(Setback { delay, chain: 0, credits: min(room, waiting_credits) })
  }
}

// Takes the forecast at the end of a term, which is that the student needs `terms_left` more.
pub fn Delays.update(edit self, cohort: Cohort, term: Size, terms_left: Int) {
  claim @extra_terms.size == extra_term_count(cohort, term + terms_left)

  count = extra_term_count(cohort, term + terms_left)
  @extra_terms.truncate(count)
  while @extra_terms.size < count {
    decreases count - @extra_terms.size

    @extra_terms.push(@take_culprit(term, terms_left))
  }

  // From now on, a setback only matters for the credits that it wasted.
  @setbacks.retain(setback => setback.credits > 0)
}

// The culprit is what held up a chain that now fills all of the terms that are left. Failing that,
// the student is short of credits, so it's the setback that wasted most, and the latest of those.
fn Delays.take_culprit(edit self, term: Size, terms_left: Int) -> Delay {
  at = @setbacks.find_where(setback => {
    setback.delay.term == term
      and setback.chain >= terms_left
      and setback.delay.obstacle is not :credit_limit
  })

  if at is some(critical) { return @setbacks.remove(critical).delay }
  if @setbacks.find_max_by(setback => (setback.credits, setback.delay.term)) is some(largest)
      and @setbacks[largest].credits > 0 {
    return @setbacks.remove(largest).delay
  }

  Delay { term, obstacle: :credit_limit }
}
