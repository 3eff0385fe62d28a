// Checks which section a student tries, once some have been cancelled on them.

import random
import ./helpers/colleges {
  college_with_minimums, random_college, with_corequisites, with_more_choice,
  with_nothing_in_the_way,
}
import ./helpers/outcomes { blame }
import ./helpers/samples { all_of, hundred_students, on_monday, open, section }
import /curriculum { simulate_scenario }
import /model/campus { Turn, watch_run }
import /model/catalog { Catalog, SectionId }
import /model/load
import /model/scenario { Cohort, Course, Scenario, Section }

// A section with a seat for everyone, whose name ends with its minimum.
fn needing(minimum: Int, season: Str, hour: Int? = none) -> Section {
  id = "{season} min {minimum}"
  Section { ..section(season, hour, capacity: 1000), id, min_enrollment: u32(minimum) }
}

fn in_each_season(minimums: [Int]) -> List<Section> {
  ["fall", "spring"].flat_map(season => minimums.map(minimum => needing(minimum, season)))
}

fn fifteen_students(seed: u64, sections: [Section], others: [Course] = []) -> Scenario {
  courses = [Course { ..open("A"), sections }] + others
  var input = hundred_students(seed, courses, [all_of(courses.map(it => it.id).join(" "))])
  input.cohorts[0].size = 15
  input
}

// The different ways in which students took A, with a slash between terms.
fn sections_taken(input: Scenario) -> List<Text> {
  found = simulate_scenario(input).students.map(student => {
    student.terms
      .map(term => term.classes.filter(it => it.course == "A").map(it => it.section).join(""))
      .join("/")
  })

  Set.of(found).keys()
}

test "after a cancellation, students try a section with another minimum" (seed: u64) {
  input = fifteen_students(seed, in_each_season([20, 0]))
  expect sections_taken(input) == ["/spring min 0"] and blame(input) == ["15 cancelled A fall"]
  expect sections_taken(fifteen_students(seed, in_each_season([20, 16, 5]))) == ["//fall min 5"]
}

test "sections with the same minimum count as one, so the first is tried again" (seed: u64) {
  first = needing(20, "fall")
  var input = fifteen_students(seed, [first, Section { ..first, id: "second" }])
  input.cohorts.push(Cohort { ..input.cohorts[0], name: "later", size: 100, year: 2027 })
  expect sections_taken(input) == ["//fall min 20", "fall min 20"]
}

test "students take a section that was cancelled on them rather than none" (seed: u64) {
  full = Section { ..needing(0, "fall"), capacity: 0 }
  var input = fifteen_students(seed, [needing(20, "fall"), full])
  input.cohorts.push(Cohort { ..input.cohorts[0], name: "later", year: 2027 })
  expect sections_taken(input) == ["//fall min 20", "fall min 20"]
}

// B only runs in spring, at nine, and comes after A in their plan.
test "a class that moves to make room goes to the section cancelled least, or else to any" (
  seed: u64,
) {
  b = Course { ..open("B"), sections: on_monday("B", [9]).sections[1..] }
  spring = [needing(0, "spring", 9), needing(20, "spring", 10), needing(1, "spring", 11)]
  (count, taken) = each((3, "spring min 1"), (2, "spring min 20"))
  var input = fifteen_students(seed, [needing(20, "fall")] + spring[..count], [b])
  input.courses.push(open("Next", after: "A"))
  input.degrees[0].requirements.push(all_of("Next"))
  input.cohorts.push(Cohort { ..input.cohorts[0], name: "later", season: "spring" })
  expect sections_taken(input)[0] == "/{taken}/"
}

// How often these turns ended in a cancellation of the section, or of another of its course that
// has the same minimum.
fn times_cancelled(offered: Catalog, turns: [Turn], id: SectionId) -> Int {
  wanted = offered.sections[id]
  turns.count(turn => turn.choice.timetable.sections.any(it => {
    held = offered.sections[it]
    (held.course, held.min_enrollment) == (wanted.course, wanted.min_enrollment)
      and turn.lost.get(held.course) == :cancelled(held.course, held.season)
  }))
}

test "where nothing clashes, a student takes the first open section of those cancelled least" (
  seed: u64,
) {
  var input = college_with_minimums(seed)
  for edit course in input.courses {
    for edit class in course.sections { class.meetings.clear() }
  }

  offered = load.read_catalog(input)
  for turns in watch_run(offered, input) {
    for at, turn in turns {
      for id in turn.choice.timetable.sections {
        listed = offered.courses[offered.sections[id].course].sections
        with_seats = listed.filter(it => turn.seats.left[it] > 0)
        expect with_seats.min_by(it => times_cancelled(offered, turns[..at], it)) == id
      }
    }
  }
}

test "nobody is stuck if each course has a section that can't be cancelled" (seed: u64) {
  plain = with_more_choice(random_college(seed))
  var input = with_nothing_in_the_way(each(plain, with_corequisites(plain)))
  var rng = random.stream(seed, 10)
  for edit course in input.courses {
    for season in input.seasons {
      for minimum in rng.sample([2, 5, 40], rng.below(3)) {
        course.sections.insert(rng.below(course.sections.size + 1), needing(minimum, season))
      }
    }
  }

  for edit cohort in input.cohorts {
    cohort.max_credits = 48
    cohort.max_terms = 60
  }

  expect simulate_scenario(input).students.all(student => student.graduated)
}
