// What the caller gets back, with names in place of positions.

import json { Json }
import ./catalog { Catalog }
import ./obstacle { Obstacle }
import ./scenario { Cohort }
import ./student { Student }

pub data Report {
  cohorts: List<CohortSummary>,
  // The one with the most extra terms comes first.
  obstacles: List<ObstacleTotal>,
  students: List<StudentRecord>,
}

pub Report is Json

pub data CohortSummary {
  name: Text,
  size: Size,
  graduated: Size,
  on_time: Size,
  // How many graduated after each number of terms, fewest terms first.
  graduation_times: List<GraduationTime>,
}

pub data GraduationTime { terms: Size, students: Size }

pub data ObstacleTotal { obstacle: NamedObstacle, extra_terms: Size, students: Size }

pub type Cause =
  | not_offered
  | full
  | clash
  | cancelled
  | failed
  | prerequisites
  | credit_limit
  | major_change

pub data NamedObstacle {
  cause: Cause,
  course: Text? = none,
  season: Text? = none,
  // The course that it clashed with.
  other_course: Text? = none,
  // The major that the student moved to.
  major: Text? = none,
}

// `lost_in_term` counts from 1, and is 0 if the student's first plan was already too long.
pub data ExtraTerm { lost_in_term: Size, obstacle: NamedObstacle }

pub data StudentRecord {
  cohort: Text,
  catalog_year: Int,
  // The major that they ended in.
  major: Text,
  graduated: Bool,
  credits: Int,
  terms: List<TermRecord>,
  extra_terms: List<ExtraTerm>,
}

// `year` is the academic year, so a spring has the same one as the fall before it.
pub data TermRecord { year: Int, season: Text, major: Text, classes: List<ClassRecord> }

pub data ClassRecord { course: Text, section: Text, passed: Bool }

pub fn Report.new(catalog: Catalog, cohorts: [Cohort], students: [Student]) -> Report {
  proved require every student in students { student.transcript.follows_rules(catalog) }

  var records = List<StudentRecord>()
  for student in students { records.push(student_record(catalog, student)) }
  Report {
    cohorts: cohorts.map(cohort => summarize(cohort, students)),
    obstacles: total_obstacles(catalog, students),
    students: records,
  }
}

fn total_obstacles(catalog: Catalog, students: [Student]) -> List<ObstacleTotal> {
  var terms = Map<Obstacle, Int>(), delayed = Map<Obstacle, Int>()
  for student in students {
    obstacles = student.delays.extra_terms.map(delay => delay.obstacle)
    for obstacle in obstacles { terms.increment(obstacle) }
    for obstacle in Set.of(obstacles) { delayed.increment(obstacle) }
  }

  totals = terms.map((obstacle, extra_terms) => {
    ObstacleTotal { obstacle: named(catalog, obstacle), extra_terms, students: delayed[obstacle] }
  })

  totals.sorted_by(total => -total.extra_terms)
}

fn named(catalog: Catalog, obstacle: Obstacle) -> NamedObstacle {
  courses = catalog.courses
  seasons = catalog.seasons
  match obstacle {
    :not_offered(id, season) => {
      NamedObstacle { cause: :not_offered, course: courses[id].name, season: seasons[season] }
    }
    :full(id, season) => {
      NamedObstacle { cause: :full, course: courses[id].name, season: seasons[season] }
    }
    :clash(id, other, season) => NamedObstacle {
      cause: :clash,
      course: courses[id].name,
      season: seasons[season],
      other_course: courses[other].name,
    }
    :cancelled(id, season) => {
      NamedObstacle { cause: :cancelled, course: courses[id].name, season: seasons[season] }
    }
    :failed(id) => NamedObstacle { cause: :failed, course: courses[id].name }
    :prerequisites(id) => NamedObstacle { cause: :prerequisites, course: courses[id].name }
    :credit_limit => NamedObstacle { cause: :credit_limit }
    :major_change(to) => NamedObstacle { cause: :major_change, major: catalog.majors[to] }
  }
}

fn summarize(cohort: Cohort, students: [Student]) -> CohortSummary {
  times = students.filter_map(student => {
    is_counted = student.transcript.is_graduated and student.cohort.name == cohort.name
    if is_counted { student.transcript.terms.size } else { none }
  })

  CohortSummary {
    name: cohort.name,
    size: cohort.size,
    graduated: times.size,
    on_time: students.count(student => student.cohort.name == cohort.name and student.is_on_time()),
    graduation_times: Set.of(times).keys().sorted().map(terms => {
      GraduationTime { terms, students: times.count(time => time == terms) }
    }),
  }
}

fn student_record(catalog: Catalog, student: Student) -> StudentRecord {
  proved require student.transcript.follows_rules(catalog)

  transcript = student.transcript
  StudentRecord {
    cohort: student.cohort.name,
    catalog_year: transcript.catalog_year,
    major: catalog.major_name(transcript.degree),
    graduated: transcript.is_graduated,
    credits: transcript.credits(catalog),
    terms: List.filled_by(transcript.terms.size, at => term_record(catalog, student, at)),
    extra_terms: student.delays.extra_terms.map(delay => {
      ExtraTerm { lost_in_term: delay.term, obstacle: named(catalog, delay.obstacle) }
    }),
  }
}

fn term_record(catalog: Catalog, student: Student, at: Size) -> TermRecord {
  term = student.transcript.terms[at]
  number = student.first_term + at
  TermRecord {
    year: number / catalog.seasons.size,
    season: catalog.seasons[number % catalog.seasons.size],
    major: catalog.major_name(term.degree),
    classes: term.sections.map(id => {
      section = catalog.sections[id]
      course = catalog.courses[section.course].name
      ClassRecord { course, section: section.name, passed: term.passed.has(section.course) }
    }),
  }
}
