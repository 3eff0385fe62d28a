// Finds the obstacle behind each of a student's extra terms.
//
// After each term, the student's plan gives a forecast of how many terms they'll need in all, if
// nothing else goes wrong. Each time that it slips further past their planned terms, the new extra
// term is put down to one obstacle. If they catch up, the latest extra term is taken back. So it is
// if their classes would have caught up but for a mishap, which is then blamed in its place.

import ./cancel { Registration }
import ./catalog { Catalog }
import ./choose { Choice }
import ./obstacle { Obstacle }
import ./plan { Plan }
import ./scenario { Cohort }
import ./setbacks { Setback, setbacks_of }
import ./student { Student }

// `term` counts the student's terms from 1. It's 0 if their first plan was already too long.
pub data Delay { term: Size, obstacle: Obstacle }

pub type Delays {
  // One for each extra term in the latest forecast.
  pub readonly extra_terms: List<Delay> = [],
  forecast: Int = 0,
  // What has gone wrong so far, but hasn't been blamed for a term.
  setbacks: List<Setback> = [],
}

// The forecast stops at the student's last allowed term, since they attend none after it.
pub fn extra_term_count(cohort: Cohort, forecast: Int) -> Int {
  max(0, min(forecast, Int(cohort.max_terms)) - Int(cohort.planned_terms))
}

pub fn Delays.new() -> Delays { Delays {} }

// Takes the forecast before the student's first term.
pub fn Delays.start(edit self, cohort: Cohort, plan: Plan) {
  length = plan.length_by_needed_credits()
  @forecast = length.fewest_terms(cohort.max_credits)
  for_credits = extra_term_count(cohort, length.terms_for_credits(cohort.max_credits))
  @extra_terms.grow_to(for_credits, Delay { term: 0, obstacle: :credit_limit })

  chain = Delay { term: 0, obstacle: :prerequisites(plan.steps[0].course) }
  @extra_terms.grow_to(extra_term_count(cohort, @forecast), chain)
}

// Where a term has left a student. `hoped_forecast` is what `forecast` would be but for its
// mishaps.
pub data TermOutcome { term: Size, setbacks: List<Setback>, forecast: Int, hoped_forecast: Int }

// That of the last term on the student's record, which they came to with `old_plan`.
pub fn TermOutcome.of(
  catalog: Catalog,
  student: Student,
  registration: Registration,
  old_plan: Plan,
) -> TermOutcome {
  claim result.forecast >= student.transcript.terms.size
  claim result.forecast == student.transcript.terms.size or not student.transcript.is_graduated

  term = student.transcript.terms.size
  TermOutcome {
    term,
    setbacks: setbacks_of(catalog, student, registration, old_plan),
    forecast: term + terms_left(student),
    hoped_forecast: term + hoped_terms_left(catalog, student, registration.choice),
  }
}

fn terms_left(student: Student) -> Int {
  claim result >= 0 and (result == 0 or not student.transcript.is_graduated)

  if student.transcript.is_graduated { return 0 }
  student.plan.length_by_needed_credits().fewest_terms(student.cohort.max_credits)
}

// The terms that the student would have left had they passed all that they chose, and kept their
// major. Either the plan that they registered by or their next one may have made up a term.
fn hoped_terms_left(catalog: Catalog, student: Student, choice: Choice) -> Int {
  record = student.transcript
  chosen = choice.timetable.courses(catalog)
  limit = student.cohort.max_credits
  by_choice = choice.plan.length_by_needed_credits_after(catalog, chosen).fewest_terms(limit)
  has_changed_major = record.degree != record.terms[record.terms.size - 1].degree
  if has_changed_major or record.is_graduated { return by_choice }
  min(by_choice, student.plan.length_by_needed_credits_after(catalog, chosen).fewest_terms(limit))
}

// Takes back the extra terms that the student has made up, and blames those that they've lost.
pub fn Delays.update(edit self, cohort: Cohort, outcome: TermOutcome) {
  claim @extra_terms.size == extra_term_count(cohort, outcome.forecast)

  term = outcome.term
  count = extra_term_count(cohort, outcome.forecast)
  @setbacks.extend(outcome.setbacks)

  // If the classes made up a term and a mishap lost it again, the slip is from the hoped forecast.
  is_lost_again = extra_term_count(cohort, outcome.hoped_forecast) < min(count, @extra_terms.size)
    and outcome.setbacks.any(setback => setback.is_mishap_in(term))
  slipped_from = if is_lost_again { outcome.hoped_forecast } else { @forecast }

  @extra_terms.truncate(min(count, extra_term_count(cohort, slipped_from)))
  if @extra_terms.size < count {
    culprit = @take_culprit(term, slipped_from, it => not is_lost_again or it.is_mishap_in(term))
    @extra_terms.grow_to(count, culprit)
  }

  @forecast = outcome.forecast

  // What a setback held up shows in its own term's forecast, but credits may run short any time
  // later.
  @setbacks.retain(setback => setback.wasted_credits > 0)
}

// The culprit is what held up a chain in this term that had none to spare in the `forecast`.
// Failing that, the student is short of credits, so it's the setback that wasted most, and the
// latest of those. If none wasted any, their courses may just not have packed into their load.
fn Delays.take_culprit(
  edit self,
  term: Size,
  forecast: Int,
  is_suspect: fn(Setback) -> Bool,
) -> Delay {
  critical = @setbacks.find_where(it => {
    is_suspect(it)
      and it.term == term
      and it.obstacle is not :credit_limit
      and overruns(it, forecast)
  })

  at = critical
    else @setbacks.find_max_by(
      it => (is_suspect(it), it.wasted_credits, it.term, it.obstacle is :credit_limit)
    )
    else panic("a term that leaves the plan unfinished has a setback")

  culprit = @setbacks.remove(at)
  Delay { term: culprit.term, obstacle: culprit.obstacle }
}

// Whether what the setback held up, which now starts in the next term, can't end within the
// forecast.
fn overruns(setback: Setback, forecast: Int) -> Bool {
  match setback.held_up {
    :whole_plan => true
    :chain(courses) => setback.term + courses > forecast
    :no_chain => false
  }
}
