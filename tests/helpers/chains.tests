// Measures chains of prerequisites by trying every way to link a plan's courses. It shares no code
// with the library.

import ./records { course_named, credits_of }
import /model/scenario { Cohort, Scenario }

fn waits_for(groups: [List<Text>], course: Str, passed: Set<Text>) -> Bool {
  groups.any(group => group.has(course) and not group.any(option => passed.has(option)))
}

// The longest chain that starts with this course, where each of the others is waiting for the last.
// One that has the last as a corequisite adds no term.
pub fn longest_chain_from(input: Scenario, first: Str, others: [Text], passed: Set<Text>) -> Int {
  rest = others.filter(name => name != first)
  chains = rest.filter_map(name => {
    course = course_named(input, name)
    if waits_for(course.prerequisites, first, passed) {
      1 + longest_chain_from(input, name, rest, passed)
    } else if waits_for(course.corequisites, first, passed) {
      longest_chain_from(input, name, rest, passed)
    } else {
      none
    }
  })

  chains.max() else 1
}

// No way of linking these courses to their prerequisites gives a longer best case than this.
pub fn most_terms(input: Scenario, cohort: Cohort, planned: [Text], passed: Set<Text>) -> Int {
  chain = planned.map(name => longest_chain_from(input, name, planned, passed)).max() else 0
  max(chain, credits_of(input, planned).ceil_div(cohort.max_credits))
}
