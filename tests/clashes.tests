// Checks that a clash only turns a student away if no choice of sections would cure it.

import /curriculum { simulate_scenario }
import /model/samples { all_of, cohort, college, course }
import /model/scenario { Cohort, Course, Meeting, Scenario, Section }

// A course with a section of 50 minutes at each of these hours on Monday, in each season.
fn on_monday(id: Str, hours: [Int]) -> Course {
  var sections = List<Section>()
  for season in ["fall", "spring"] {
    for hour in hours {
      meeting = Meeting { days: [:mon], start: "{hour}:00", end: "{hour}:50" }
      sections.push(Section { id: "{season} {hour}", season, capacity: 1000, meetings: [meeting] })
    }
  }

  course(id, "", sections)
}

fn three_in_a_morning(seed: u64) -> Scenario {
  courses = [on_monday("A", [9, 10]), on_monday("B", [10, 11]), on_monday("C", [9])]
  entering = Cohort { ..cohort(1, size: 100), max_credits: 9 }
  Scenario { ..college(courses, [all_of("A B C")], [entering]), seed }
}

test "two classes move to make room for a third, however the courses are listed" (seed: u64) {
  var input = three_in_a_morning(seed)
  if each(false, true) { input.courses.reverse() }
  for student in simulate_scenario(input).students {
    expect student.graduated and student.terms.size == 1
    expect student.terms[0].classes.map(class => "{class.course} {class.section}").sorted()
      == ["A fall 10", "B fall 11", "C fall 9"]
  }
}

test "a class doesn't move to a section that has no seats" (seed: u64) {
  var input = three_in_a_morning(seed)
  input.courses[1].sections[1].capacity = 0
  for student in simulate_scenario(input).students {
    expect student.graduated and student.terms.size == 2
    expect student.extra_terms.map(extra => extra.obstacle.cause) == [:clash]
  }
}
