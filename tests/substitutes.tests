// Checks what happens when a student is refused a course that another would do as well as.

import /curriculum { rank_fixes, simulate_scenario }
import /model/samples { all_of, cohort, college, course, one_of, section }
import /model/scenario { Course, Scenario }

fn check_nobody_is_late(input: Scenario) {
  written = simulate_scenario(input)
  expect written.cohorts.all(summary => summary.on_time == summary.size)
  expect rank_fixes(input, 9).fixes.all(fix => fix.extra_terms_saved <= 0)
}

test "less urgent courses don't crowd out the other way into a chain" {
  refused = each(
    course("A", "", [section("spring")]),
    course("A", "", [section("fall", capacity: 1), section("spring")]),
  )

  chain = [refused, course("B"), course("X", each("A|B", "B|A")), course("Y", "X")]
  courses = chain[..] + ["F", "G", "H"].map(id => course(id))
  check_nobody_is_late(college(courses, [all_of("Y F G H")], [cohort(3, size: 10)]))
}

test "a smaller way into a chain gets the room that a larger one wouldn't fit in" {
  longer = [course("P"), course("Q", "P"), course("R", "Q")]
  shorter = [Course { ..course("A"), credits: 4 }, course("B"), course("X", "A|B")]
  courses = longer[..] + shorter + [course("F")]
  input = college(courses, [all_of("R X F")], [cohort(3, size: 10)])
  check_nobody_is_late(input)
}

test "a full load doesn't stop a student from replacing an elective that has no credits" {
  swim = Course { ..course("Swim", "", [section("spring")]), credits: 0 }
  courses = [course("A"), course("B"), swim, Course { ..course("Yoga"), credits: 0 }]
  check_nobody_is_late(
    college(courses, [all_of("A B"), one_of("Swim Yoga")], [cohort(1, size: 10)])
  )
}
