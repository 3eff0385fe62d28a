// Checks what happens when a student is refused a course that another would do as well as.

import random
import ./helpers/colleges { random_college, with_busy_day }
import ./helpers/reach { any_set }
import ./helpers/records { course_named, credits_of, has_prerequisites, passed_in_first }
import ./helpers/samples { all_of, cohort, college, course, going_with, one_of, section }
import ./helpers/turns { fits_beside }
import /curriculum { rank_fixes, simulate_scenario }
import /model/campus { watch_run }
import /model/load
import /model/scenario { Cohort, Course, Degree, Requirement, Scenario }

fn check_nobody_is_late(input: Scenario) {
  written = simulate_scenario(input)
  expect written.cohorts.all(summary => summary.on_time == summary.size)
  expect rank_fixes(input, 9).fixes.all(fix => fix.extra_terms_saved <= 0)
}

test "less urgent courses don't crowd out the other way into a chain" {
  refused = each(
    course("A", "", [section("spring")]),
    course("A", "", [section("fall", capacity: 1), section("spring")]),
  )

  chain = [refused, course("B"), course("X", each("A|B", "B|A")), course("Y", "X")]
  courses = chain[..] + ["F", "G", "H"].map(id => course(id))
  check_nobody_is_late(college(courses, [all_of("Y F G H")], [cohort(3, size: 10)]))
}

test "a smaller way into a chain gets the room that a larger one wouldn't fit in" {
  longer = [course("P"), course("Q", "P"), course("R", "Q")]
  shorter = [Course { ..course("A"), credits: 4 }, course("B"), course("X", "A|B")]
  courses = longer[..] + shorter + [course("F")]
  input = college(courses, [all_of("R X F")], [cohort(3, size: 10)])
  check_nobody_is_late(input)
}

test "a full load doesn't stop a student from replacing an elective that has no credits" {
  swim = Course { ..course("Swim", "", [section("spring")]), credits: 0 }
  courses = [course("A"), course("B"), swim, Course { ..course("Yoga"), credits: 0 }]
  check_nobody_is_late(
    college(courses, [all_of("A B"), one_of("Swim Yoga")], [cohort(1, size: 10)])
  )
}

fn pair_of(name: Str) -> List<Text> { ["{name}", "{name} twin"] }

fn original_of(name: Str) -> Text { name.trim_suffix(" twin") }

// A crowded college, where a student needs each course or its twin, and has no other choice. A twin
// is always open, and nobody fails it. So no scheduling decision has to hold anyone up.
fn college_with_twins(seed: u64) -> Scenario {
  var input = random_college(seed)
  requirements = input.courses.map(it => Requirement { courses: pair_of(it.id), min_courses: 1 })
  input.degrees = ["art", "law"].map(major => Degree { major, catalog_year: 2026, requirements })
  for edit course in input.courses {
    course.prerequisites = course.prerequisites.map(group => pair_of(group[0]))
  }

  sections = input.seasons.map(season => section(season))
  input.courses += input.courses.map(it => {
    Course { ..it, id: pair_of(it.id)[1], pass_rate: 1.0, sections }
  })

  for edit cohort in input.cohorts { cohort.max_credits = max(cohort.max_credits, 4) }
  input
}

// The number of courses in the longest chain that starts with this one, and goes on by originals.
fn chain_without_twins(input: Scenario, name: Str) -> Int {
  next = input.courses.filter(it => {
    it.id == original_of(it.id) and it.prerequisites.any(group => group.has(name))
  })

  1 + (next.map(it => chain_without_twins(input, it.id)).max() else 0)
}

test "where a twin is open, a student waits only for classes that are as urgent" (seed: u64) {
  input = college_with_twins(seed)
  chains = Map.of(input.courses, it => (it.id, chain_without_twins(input, it.id)))
  for student in simulate_scenario(input).students {
    cohort = input.cohorts.first_where(it => it.name == student.cohort) else panic("no such cohort")
    for at, term in student.terms {
      passed = passed_in_first(student, at)
      taken = term.classes.map(class => class.course)
      for course in input.courses {
        is_covered = pair_of(original_of(course.id)).any(it => passed.has(it) or taken.has(it))
        if is_covered or not has_prerequisites(course, passed) { continue }

        urgent = taken.filter(name => chains[name] >= chains[course.id])
        expect credits_of(input, urgent) + course.credits > cohort.max_credits
      }
    }
  }
}

test "a course isn't blamed if its twin was taken in its place" (seed: u64) {
  for student in simulate_scenario(college_with_twins(seed)).students {
    refusals = student.extra_terms.filter(it => it.obstacle.cause is :not_offered | :full | :clash)
    expect refusals.all(extra => {
      taken = student.terms[extra.lost_in_term - 1].classes
      taken.all(class => original_of(class.course) != extra.obstacle.course)
    })
  }
}

// The degree needs just the lab, which has up to three groups of choices. Some list it in return.
fn lab_with_choices(seed: u64) -> Scenario {
  var rng = random.stream(seed, 0), lab = course("Lab"), choices = List<Course>()
  for group in 0..rng.between(1, 3) {
    ids = List.filled_by(rng.between(1, 3), at => "C{group}{at}")
    lab.corequisites.push(ids)
    for id in ids {
      choice = going_with(course(id), if rng.chance(0.3) { "Lab" } else { "" })
      choices.push(Course { ..choice, credits: u16(rng.between(1, 4)) })
    }
  }

  entering = Cohort { ..cohort(1, size: 12), max_credits: u16(rng.between(7, 14)) }
  with_busy_day(
    Scenario { ..college([lab] + choices[..], [all_of("Lab")], [entering]), seed },
    hours: 4,
  )
}

test "a student gets a course in their first term if any choice of corequisites fits" (seed: u64) {
  input = lab_with_choices(seed)
  offered = load.read_catalog(input)
  for turns in watch_run(offered, input) {
    taken = turns[0].choice.timetable.courses(offered)
    could = any_set([course_named(input, "Lab")], input.courses[1..], Set(), courses => {
      fits_beside(input, offered, turns[0], [], courses)
    })

    expect taken.any(id => offered.courses[id].name == "Lab") == could
  }
}
