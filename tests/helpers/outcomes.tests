// Runs a scenario, and sums up its report or its ranking in a few words that a test can compare.

import /curriculum { rank_fixes, simulate_scenario }
import /model/fixes { Ranking }
import /model/report { NamedObstacle, StudentRecord }
import /model/scenario { Scenario }

// A student's courses, with a slash between terms.
pub fn history(student: StudentRecord) -> Text {
  student.terms.map(term => term.classes.map(class => class.course).sorted().join(" ")).join("/")
}

// The different histories that the students have. They all have to graduate on time.
pub fn histories(input: Scenario) -> List<Text> {
  students = simulate_scenario(input).students
  expect students.count(student => not student.graduated or student.extra_terms.size > 0) == 0
  Set.of(students.map(history)).keys().sorted()
}

// How many students have each history, as in "60 Lec/Lab". They all have to graduate.
pub fn tally(input: Scenario) -> List<Text> {
  students = simulate_scenario(input).students
  expect students.all(student => student.graduated)
  found = students.map(history)
  Set.of(found).keys().sorted().map(taken => "{found.count(it => it == taken)} {taken}")
}

// How many extra terms each obstacle is blamed for, as in "60 full Lab fall".
pub fn blame(input: Scenario) -> List<Text> {
  simulate_scenario(input).obstacles.map(total => {
    NamedObstacle { cause, course, other_course, season, .. } = total.obstacle
    words = [course, other_course, season].filter_map(word => word)
    "{total.extra_terms} {cause.name} {words.join(" ")}".trim()
  })
}

// The different terms in which students lost one.
pub fn terms_lost_in(input: Scenario) -> List<Size> {
  extra_terms = simulate_scenario(input).students.flat_map(student => student.extra_terms)
  Set.of(extra_terms.map(extra => extra.lost_in_term)).keys().sorted()
}

// Each fix and what it saves, as in "offer Lab fall with Lec: 100".
pub fn fixes_in(ranking: Ranking) -> List<Text> {
  ranking.fixes.map(fix => {
    others = fix.others.map(ids => " with " + ids.join(" ")) else ""
    "{fix.remedy.name} {fix.course} {fix.season}{others}: {fix.extra_terms_saved}"
  })
}

// The same for all of a scenario's fixes. None may be left untried.
pub fn fixes_for(input: Scenario) -> List<Text> {
  ranking = rank_fixes(input, 9)
  expect ranking.untried == 0
  fixes_in(ranking)
}
