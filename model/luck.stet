// One student's share of chance. Each draw depends on what it's for, and not on the draws before
// it. So when a schedule is changed, the same students still fail the same attempts at the same
// courses, and the difference that's measured comes from the change.

import fnv
import random
import ./catalog { Course }

pub type Luck { key: u64 }

// `number` is the student's place in their cohort.
pub fn Luck.new(seed: u64, cohort: Str, number: Size) -> Luck {
  var source = random.stream(seed, number)
  Luck { key: source.next() ^ fnv.hash_64(cohort) }
}

fn Luck.draws(self, purpose: Str, index: Int) -> random.Rng {
  random.stream(@key ^ fnv.hash_64(purpose), index)
}

pub fn Luck.passes(self, course: Course, earlier_attempts: Size) -> Bool {
  var source = @draws(course.name, earlier_attempts)
  source.chance(course.pass_rate)
}

// `rule` is the position of the change among the scenario's.
pub fn Luck.changes_major(self, rule: Size, rate: F64, term: Size) -> Bool {
  var source = @draws("major change {rule}", term)
  source.chance(rate)
}

// Among students of equal standing, the lowest number registers first.
pub fn Luck.lottery_number(self, term: Int) -> u64 {
  var source = @draws("registration lottery", term)
  source.next()
}

// Of two electives that are otherwise as good, the student prefers the one with the lower rank.
pub fn Luck.taste_rank(self, course: Course) -> u64 {
  var source = @draws(course.name, -1)
  source.next()
}
