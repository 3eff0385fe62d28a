// Checks reports against the rules in NOTES.md as a registrar would, from the names in the scenario
// and the report. It shares no code with the library, so it also covers reading and reporting.

import ./helpers/colleges {
  any_college, college_with_corequisites, plain_college, random_college, with_minimums,
  with_nothing_in_the_way,
}
import ./helpers/reach { meets }
import ./helpers/records {
  course_named, credits_of, finishes, has_prerequisites, is_on_time, major_after, overlap,
  passed_in_first, section_of,
}
import ./helpers/routes { courses_named, includes, plans_after, routes_for }
import /curriculum { simulate_scenario }
import /model/report { ClassRecord, CohortSummary, GraduationTime }

test "nobody enrolls without prerequisites, in clashing classes or out of season" (seed: u64) {
  input = any_college(seed)
  for student in simulate_scenario(input).students {
    for at, term in student.terms {
      passed = passed_in_first(student, at)
      for i, class in term.classes {
        section = section_of(input, class)
        expect has_prerequisites(course_named(input, class.course), passed)
        expect section.season == term.season and not passed.has(class.course)
        expect term.classes[..i].all(other => {
          other.course != class.course and not overlap(section, section_of(input, other))
        })
      }
    }
  }
}

test "nobody is in a class without its corequisites" (seed: u64) {
  college = college_with_corequisites(seed)
  input = each(college, with_minimums(college))
  for student in simulate_scenario(input).students {
    for at, term in student.terms {
      had = passed_in_first(student, at).union(Set.of(term.classes.map(class => class.course)))
      expect term.classes.all(class => meets(course_named(input, class.course).corequisites, had))
    }
  }
}

test "no class has more students than seats, or runs with fewer than its minimum" (seed: u64) {
  input = any_college(seed)
  var sizes = Map<(Int, Text, Text), Int>()
  for student in simulate_scenario(input).students {
    for term in student.terms {
      for class in term.classes {
        key = (term.year, class.course, class.section)
        sizes.increment(key)
        expect sizes[key] <= section_of(input, class).capacity
      }
    }
  }

  for (_, course, section), size in sizes {
    expect size >= section_of(input, ClassRecord { course, section, passed: true }).min_enrollment
  }
}

test "credits count once, and graduation comes as soon as it's earned" (seed: u64) {
  input = any_college(seed)
  students = simulate_scenario(input).students
  for cohort in input.cohorts {
    members = students.filter(student => student.cohort == cohort.name)
    expect members.size == cohort.size
    for student in members {
      count = student.terms.size
      expect student.catalog_year == cohort.year and student.terms[0].major == cohort.major
      expect student.terms[0].year == cohort.year and student.terms[0].season == cohort.season
      expect count == cohort.max_terms or (student.graduated and count < cohort.max_terms)
      expect student.credits == credits_of(input, passed_in_first(student, count).keys())
      for at, term in student.terms {
        expect credits_of(input, term.classes.map(class => class.course)) <= cohort.max_credits
        passed = passed_in_first(student, at + 1)
        is_last = at == count - 1
        major = major_after(student, at + 1)
        expect finishes(input, major, cohort.year, passed) == (is_last and student.graduated)
        expect major == term.major or not finishes(input, term.major, cohort.year, passed)
      }
    }
  }
}

test "a student's terms follow each other through the seasons and the years" (seed: u64) {
  input = any_college(seed)
  students = simulate_scenario(input).students
  for cohort in input.cohorts {
    calendar = List
      .filled_by(cohort.max_terms + 1, at => cohort.year + at)
      .flat_map(year => { input.seasons.map(season => (year, season)) })

    first = input.seasons.find(cohort.season) else panic("no such season")
    for student in students.filter(it => it.cohort == cohort.name) {
      dates = student.terms.map(term => (term.year, term.season))
      expect dates == calendar[first..first + dates.size]
    }
  }
}

test "each cohort's summary agrees with its students' records" (seed: u64) {
  input = any_college(seed)
  written = simulate_scenario(input)
  expect written.cohorts.size == input.cohorts.size
  expect written.students.map(student => student.cohort)
    == input.cohorts.flat_map(cohort => List.filled(cohort.size, cohort.name))

  for at, cohort in input.cohorts {
    graduates = written.students.filter(it => it.cohort == cohort.name and it.graduated)
    times = List.filled_by(cohort.max_terms + 1, terms => {
      GraduationTime { terms, students: graduates.count(student => student.terms.size == terms) }
    })

    expect written.cohorts[at] == CohortSummary {
      name: cohort.name,
      size: cohort.size,
      graduated: graduates.size,
      on_time: graduates.count(is_on_time),
      graduation_times: times.filter(time => time.students > 0),
    }
  }
}

// A report doesn't show a student's plan, so this asks whether any plan could account for a term.
// The routes know nothing of corequisites, so with those it's the plans themselves that are
// checked.
test "in a crowd, each term's classes are part of a plan that has no spare course" (seed: u64) {
  input = plain_college(seed)
  students = simulate_scenario(input).students
  for cohort in input.cohorts {
    routes = routes_for(input, cohort)
    for student in students.filter(it => it.cohort == cohort.name) {
      for at, term in student.terms {
        passed = courses_named(input, passed_in_first(student, at).keys())
        taken = courses_named(input, term.classes.map(class => class.course))
        expect plans_after(routes[term.major], passed).any(plan => includes(plan, taken))
      }
    }
  }
}

test "the obstacles' totals add up, and come in order" (seed: u64) {
  written = simulate_scenario(any_college(seed))
  totals = written.obstacles.map(total => Int(total.extra_terms))
  expect totals.sum() == written.students.sum(student => student.extra_terms.size)
  expect totals.reversed().is_sorted()
  for total in written.obstacles {
    counts =
      written.students.map(it => it.extra_terms.count(extra => extra.obstacle == total.obstacle))
    expect total.extra_terms == counts.sum() and total.students == counts.count(count => count > 0)
  }
}

test "with nothing in their way, students take a class every term and graduate" (seed: u64) {
  for student in simulate_scenario(with_nothing_in_the_way(random_college(seed))).students {
    expect student.graduated and student.terms.all(term => not term.classes.is_empty())
  }
}
