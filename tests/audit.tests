// Checks reports against the rules in NOTES.md as a registrar would, from the names in the scenario
// and the report. It shares no code with the library, so it also covers reading and reporting.

import ./helpers/colleges {
  random_college, with_busy_day, with_core, with_corequisites, with_major_changes, with_minimums,
  with_more_choice, with_more_circles,
}
import ./helpers/reach { meets }
import ./helpers/routes { Route, courses_named, includes, plans_after, routes_to }
import /curriculum { simulate_scenario }
import /model/report { ClassRecord, CohortSummary, GraduationTime, StudentRecord }
import /model/scenario { Cohort, Course, Scenario, Section }

pub fn any_college(seed: u64) -> Scenario {
  if each(false, true) { college_with_minimums(seed) } else { college_without_minimums(seed) }
}

pub fn college_with_minimums(seed: u64) -> Scenario {
  input = with_major_changes(with_more_choice(random_college(seed)))
  with_minimums(
    if each(false, true) { with_corequisites(with_busy_day(input, hours: 8)) } else { input }
  )
}

pub fn college_without_minimums(seed: u64) -> Scenario {
  if each(false, true) { college_with_corequisites(seed) } else { plain_college(seed) }
}

pub fn college_with_corequisites(seed: u64) -> Scenario {
  input = random_college(seed)
  with_corequisites(
    each(
      input,
      with_major_changes(with_more_choice(input)),
      with_busy_day(with_more_choice(input), hours: 4),
    )
  )
}

// One that has no corequisites.
pub fn plain_college(seed: u64) -> Scenario {
  input = random_college(seed)
  each(
    input,
    with_major_changes(input),
    with_major_changes(with_more_choice(input)),
    with_major_changes(with_more_circles(input)),
    with_busy_day(with_more_choice(input), hours: 4),
    with_core(input),
  )
}

pub fn major_after(student: StudentRecord, terms: Int) -> Text {
  if terms < student.terms.size { student.terms[terms].major } else { student.major }
}

pub fn course_named(input: Scenario, name: Str) -> Course {
  input.courses.first_where(course => course.id == name) else panic("no such course")
}

pub fn section_of(input: Scenario, class: ClassRecord) -> Section {
  sections = course_named(input, class.course).sections
  sections.first_where(section => section.id == class.section) else panic("no such section")
}

// The times all have two-digit hours, so they can be compared as text.
pub fn overlap(a: Section, b: Section) -> Bool {
  a.meetings.any(x => b.meetings.any(y => {
    x.days.any(day => y.days.has(day)) and not (x.end <= y.start or y.end <= x.start)
  }))
}

pub fn passed_in_first(student: StudentRecord, terms: Int) -> Set<Text> {
  classes = student.terms[..terms].flat_map(term => term.classes)
  Set.of(classes.filter(class => class.passed).map(class => class.course))
}

pub fn credits_of(input: Scenario, names: [Text]) -> Int {
  input.courses.filter(course => names.has(course.id)).sum(course => Int(course.credits))
}

pub fn has_prerequisites(course: Course, passed: Set<Text>) -> Bool {
  course.prerequisites.all(group => group.any(name => passed.has(name)))
}

pub fn finishes(input: Scenario, major: Str, year: Int, passed: Set<Text>) -> Bool {
  published = input.degrees.filter(degree => degree.major == major and degree.catalog_year <= year)
  degree = published.max_by(it => it.catalog_year) else panic("the major has no catalog")
  credits_of(input, passed.keys()) >= degree.total_credits and degree.requirements.all(needed => {
    done = needed.courses.filter(name => passed.has(name))
    if needed.min_courses == 0 and needed.min_credits == 0 {
      done == needed.courses
    } else {
      done.size >= needed.min_courses and credits_of(input, done) >= needed.min_credits
    }
  })
}

test "nobody enrolls without prerequisites, in clashing classes or out of season" (seed: u64) {
  input = any_college(seed)
  for student in simulate_scenario(input).students {
    for at, term in student.terms {
      passed = passed_in_first(student, at)
      for i, class in term.classes {
        section = section_of(input, class)
        expect has_prerequisites(course_named(input, class.course), passed)
        expect section.season == term.season and not passed.has(class.course)
        expect term.classes[..i].all(other => {
          other.course != class.course and not overlap(section, section_of(input, other))
        })
      }
    }
  }
}

test "nobody is in a class without its corequisites" (seed: u64) {
  college = college_with_corequisites(seed)
  input = each(college, with_minimums(college))
  for student in simulate_scenario(input).students {
    for at, term in student.terms {
      had = passed_in_first(student, at).union(Set.of(term.classes.map(class => class.course)))
      expect term.classes.all(class => meets(course_named(input, class.course).corequisites, had))
    }
  }
}

test "no class has more students than seats, or runs with fewer than its minimum" (seed: u64) {
  input = any_college(seed)
  var sizes = Map<(Int, Text, Text), Int>()
  for student in simulate_scenario(input).students {
    for term in student.terms {
      for class in term.classes {
        key = (term.year, class.course, class.section)
        sizes.increment(key)
        expect sizes[key] <= section_of(input, class).capacity
      }
    }
  }

  for (_, course, section), size in sizes {
    expect size >= section_of(input, ClassRecord { course, section, passed: true }).min_enrollment
  }
}

test "credits count once, and graduation comes as soon as it's earned" (seed: u64) {
  input = any_college(seed)
  students = simulate_scenario(input).students
  for cohort in input.cohorts {
    members = students.filter(student => student.cohort == cohort.name)
    expect members.size == cohort.size
    for student in members {
      count = student.terms.size
      expect student.catalog_year == cohort.year and student.terms[0].major == cohort.major
      expect student.terms[0].year == cohort.year and student.terms[0].season == cohort.season
      expect count == cohort.max_terms or (student.graduated and count < cohort.max_terms)
      expect student.credits == credits_of(input, passed_in_first(student, count).keys())
      for at, term in student.terms {
        expect credits_of(input, term.classes.map(class => class.course)) <= cohort.max_credits
        passed = passed_in_first(student, at + 1)
        is_last = at == count - 1
        major = major_after(student, at + 1)
        expect finishes(input, major, cohort.year, passed) == (is_last and student.graduated)
        expect major == term.major or not finishes(input, term.major, cohort.year, passed)
      }
    }
  }
}

test "a student's terms follow each other through the seasons and the years" (seed: u64) {
  input = any_college(seed)
  students = simulate_scenario(input).students
  for cohort in input.cohorts {
    calendar = List
      .filled_by(cohort.max_terms + 1, at => cohort.year + at)
      .flat_map(year => { input.seasons.map(season => (year, season)) })

    first = input.seasons.find(cohort.season) else panic("no such season")
    for student in students.filter(it => it.cohort == cohort.name) {
      dates = student.terms.map(term => (term.year, term.season))
      expect dates == calendar[first..first + dates.size]
    }
  }
}

pub fn is_on_time(student: StudentRecord) -> Bool {
  student.graduated and student.extra_terms.is_empty()
}

test "each cohort's summary agrees with its students' records" (seed: u64) {
  input = any_college(seed)
  written = simulate_scenario(input)
  expect written.cohorts.size == input.cohorts.size
  expect written.students.map(student => student.cohort)
    == input.cohorts.flat_map(cohort => List.filled(cohort.size, cohort.name))

  for at, cohort in input.cohorts {
    graduates = written.students.filter(it => it.cohort == cohort.name and it.graduated)
    times = List.filled_by(cohort.max_terms + 1, terms => {
      GraduationTime { terms, students: graduates.count(student => student.terms.size == terms) }
    })

    expect written.cohorts[at] == CohortSummary {
      name: cohort.name,
      size: cohort.size,
      graduated: graduates.size,
      on_time: graduates.count(is_on_time),
      graduation_times: times.filter(time => time.students > 0),
    }
  }
}

// The routes to each major, for the students of one cohort.
pub fn routes_for(input: Scenario, cohort: Cohort) -> Map<Text, List<Route>> {
  majors = Set.of(input.degrees.map(degree => degree.major)).keys()
  Map.of(majors, major => (major, routes_to(input, major, cohort.year)))
}

// A report doesn't show a student's plan, so this asks whether any plan could account for a term.
// The routes know nothing of corequisites, so with those it's the plans themselves that are
// checked.
test "in a crowd, each term's classes are part of a plan that has no spare course" (seed: u64) {
  input = plain_college(seed)
  students = simulate_scenario(input).students
  for cohort in input.cohorts {
    routes = routes_for(input, cohort)
    for student in students.filter(it => it.cohort == cohort.name) {
      for at, term in student.terms {
        passed = courses_named(input, passed_in_first(student, at).keys())
        taken = courses_named(input, term.classes.map(class => class.course))
        expect plans_after(routes[term.major], passed).any(plan => includes(plan, taken))
      }
    }
  }
}

test "the obstacles' totals add up, and come in order" (seed: u64) {
  written = simulate_scenario(any_college(seed))
  totals = written.obstacles.map(total => Int(total.extra_terms))
  expect totals.sum() == written.students.sum(student => student.extra_terms.size)
  expect totals.reversed().is_sorted()
  for total in written.obstacles {
    counts =
      written.students.map(it => it.extra_terms.count(extra => extra.obstacle == total.obstacle))
    expect total.extra_terms == counts.sum() and total.students == counts.count(count => count > 0)
  }
}

// The same college, where every course is always open and nobody fails.
pub fn with_nothing_in_the_way(college: Scenario) -> Scenario {
  var input = copy college
  for edit course in input.courses {
    course.pass_rate = 1.0
    course.sections = input.seasons.map(season => Section { id: season, season, capacity: 99 })
  }

  for edit cohort in input.cohorts {
    cohort.max_credits = max(cohort.max_credits, 4)
    cohort.max_terms = 12
  }

  input
}

test "with nothing in their way, students take a class every term and graduate" (seed: u64) {
  for student in simulate_scenario(with_nothing_in_the_way(random_college(seed))).students {
    expect student.graduated and student.terms.all(term => not term.classes.is_empty())
  }
}
