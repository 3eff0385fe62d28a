// What the caller gets back, with names in place of positions.

import json { Json }
import ./catalog { Catalog }
import ./scenario { Cohort }
import ./student { Student }

pub data Report { cohorts: List<CohortSummary>, students: List<StudentRecord> }

pub Report is Json

pub data CohortSummary {
  name: Text,
  size: Size,
  graduated: Size,
  on_time: Size,
  // How many graduated after each number of terms, fewest terms first.
  graduation_times: List<GraduationTime>,
}

pub data GraduationTime { terms: Size, students: Size }

pub data StudentRecord {
  cohort: Text,
  catalog_year: Int,
  // The major that they ended in.
  major: Text,
  graduated: Bool,
  credits: Int,
  terms: List<TermRecord>,
}

// `year` is the academic year, so a spring has the same one as the fall before it.
pub data TermRecord { year: Int, season: Text, major: Text, classes: List<ClassRecord> }

pub data ClassRecord { course: Text, section: Text, passed: Bool }

pub fn Report.new(catalog: Catalog, cohorts: [Cohort], students: [Student]) -> Report {
  proved require every student in students { student.transcript.follows_rules(catalog) }

  var records = List<StudentRecord>()
  for student in students { records.push(student_record(catalog, student)) }
  Report { cohorts: cohorts.map(cohort => summarize(cohort, students)), students: records }
}

fn summarize(cohort: Cohort, students: [Student]) -> CohortSummary {
  times = students.filter_map(student => {
    is_counted = student.transcript.is_graduated and student.cohort.name == cohort.name
    if is_counted { student.transcript.terms.size } else { none }
  })

  CohortSummary {
    name: cohort.name,
    size: cohort.size,
    graduated: times.size,
    on_time: times.count(terms => terms <= cohort.planned_terms),
    graduation_times: Set.of(times).keys().sorted().map(terms => {
      GraduationTime { terms, students: times.count(time => time == terms) }
    }),
  }
}

fn student_record(catalog: Catalog, student: Student) -> StudentRecord {
  proved require student.transcript.follows_rules(catalog)

  transcript = student.transcript
  StudentRecord {
    cohort: student.cohort.name,
    catalog_year: transcript.catalog_year,
    major: catalog.major_name(transcript.degree),
    graduated: transcript.is_graduated,
    credits: transcript.credits(catalog),
    terms: List.filled_by(transcript.terms.size, at => term_record(catalog, student, at)),
  }
}

fn term_record(catalog: Catalog, student: Student, at: Size) -> TermRecord {
  term = student.transcript.terms[at]
  number = student.first_term + at
  TermRecord {
    year: number / catalog.seasons.size,
    season: catalog.seasons[number % catalog.seasons.size],
    major: catalog.major_name(term.degree),
    classes: term.sections.map(id => {
      section = catalog.sections[id]
      course = catalog.courses[section.course].name
      ClassRecord { course, section: section.name, passed: term.passed.has(section.course) }
    }),
  }
}
