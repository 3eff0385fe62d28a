// Measures what a scheduling decision costs, by running the same students again without it.

import graph
import json { Json }
import ./campus
import ./catalog { Catalog, CourseId, Season, Section, SectionId }
import ./obstacle { Obstacle }
import ./scenario { Scenario }
import ./student { Student }

pub type Remedy = offer | add_seats | move

type Fix {
  remedy: Remedy,
  course: CourseId,
  season: Season,
  // The corequisites that get the same remedy, in order of their names.
  others: List<CourseId> = [],
}

pub data Ranking {
  // The extra terms of all the students, with the schedule as it is.
  extra_terms: Int,
  // The one that saves most comes first.
  fixes: List<FixResult>,
  // The number of other fixes that could have been tried.
  untried: Size,
}

pub Ranking is Json

// Each difference is from the schedule as it is, and is negative if the fix made things worse. It's
// 0 if none of the classes that the fix changes ever ran.
pub data FixResult {
  remedy: Remedy,
  course: Text,
  season: Text,
  // The corequisites that get the same remedy, in order, if there are any.
  others: List<Text>? = none,
  extra_terms_saved: Int,
  more_on_time: Int,
  more_graduated: Int,
  // With the fix, the most students who took the course in that season of any one year.
  peak_enrollment: Int,
}

pub FixResult is Json { others as "with" }

// Tries the `count` most promising fixes, each by itself.
pub fn rank(catalog: Catalog, input: Scenario, count: Size) -> Ranking {
  students = campus.run(catalog, input)
  before = Outcome.of(students)
  everyone = students.size
  candidates = candidates_for(catalog, students)

  var fixes = candidates.first_items(count).map(fix => {
    fixed = fix.applied_to(catalog, everyone)
    rerun = campus.run(fixed, input)
    peaks = ([fix.course] + fix.others).map(id => peak_enrollment(fixed, rerun, id, fix.season))

    // Classes that never run may still move students' plans, but that's no saving to count on.
    after = if peaks.any(peak => peak > 0) { Outcome.of(rerun) } else { before }
    others = fix.others.map(id => catalog.courses[id].name)
    FixResult {
      remedy: fix.remedy,
      course: catalog.courses[fix.course].name,
      season: catalog.seasons[fix.season],
      others: if others.is_empty() { none } else { others },
      extra_terms_saved: before.extra_terms - after.extra_terms,
      more_on_time: after.on_time - before.on_time,
      more_graduated: after.graduated - before.graduated,
      peak_enrollment: peaks[0],
    }
  })

  fixes.sort_by(fix => (-fix.extra_terms_saved, -fix.more_graduated, -fix.more_on_time))
  Ranking { extra_terms: before.extra_terms, untried: candidates.size - fixes.size, fixes }
}

type Outcome { extra_terms: Int, on_time: Int, graduated: Int }

fn Outcome.of(students: [Student]) -> Outcome {
  Outcome {
    extra_terms: students.sum(student => student.delays.extra_terms.size),
    on_time: students.count(student => student.is_on_time()),
    graduated: students.count(student => student.transcript.is_graduated),
  }
}

fn fix_for(obstacle: Obstacle) -> Fix? {
  match obstacle {
    :not_offered(course, season) => Fix { remedy: :offer, course, season }
    :full(course, season) => Fix { remedy: :add_seats, course, season }
    :clash(course, _, season) => Fix { remedy: :move, course, season }
    :cancelled(..) | :failed(_) | :prerequisites(_) | :credit_limit | :major_change(_) => none
  }
}

type Evidence { extra_terms: Int = 0, refusals: Int = 0 }

// A decision that was never blamed may still have used up the time that students had to spare, so
// any that turned a student away is a candidate. Those with the most blame come first.
fn candidates_for(catalog: Catalog, students: [Student]) -> List<Fix> {
  var evidence = Map<Fix, Evidence>()
  for student in students {
    for obstacle in student.turned_away_by {
      evidence.get_or_insert(fix_for(obstacle) else continue, Evidence {}).refusals += 1
    }

    for delay in student.delays.extra_terms {
      evidence.get_or_insert(fix_for(delay.obstacle) else continue, Evidence {}).extra_terms += 1
    }
  }

  filled = filled_courses(catalog, students)
  var merged = Map<Fix, Evidence>()
  for fix, found in evidence {
    edit total = merged.get_or_insert(fix.with_corequisites(catalog, filled), Evidence {})
    total.extra_terms += found.extra_terms
    total.refusals += found.refusals
  }

  merged.keys().sorted_by(fix => (-merged[fix].extra_terms, -merged[fix].refusals))
}

// The courses that had a class with no seat left when registration ended, each with its season.
fn filled_courses(catalog: Catalog, students: [Student]) -> Set<(CourseId, Season)> {
  var sizes = Map<(Int, SectionId), Int>()
  for student in students {
    for at, term in student.transcript.terms {
      for id in term.sections { sizes.increment((student.first_term + at, id)) }
    }

    for seat in student.lost_seats { sizes.increment(seat) }
  }

  var full = catalog.sections.filter(section => section.capacity == 0)
  for (_, id), size in sizes {
    if size == catalog.sections[id].capacity { full.push(catalog.sections[id]) }
  }

  Set.of(full.map(section => (section.course, section.season)))
}

// Changing a lab without its lecture would save nothing. If the fixes for several courses would
// make the same changes, each becomes the one whose course sorts first.
fn Fix.with_corequisites(self, catalog: Catalog, filled: Set<(CourseId, Season)>) -> Fix {
  changed = @courses_changed(catalog, filled).keys().sorted_by(id => catalog.courses[id].name)
  course = changed.first_where(id => {
    Fix { remedy: @remedy, course: id, season: @season }.courses_changed(catalog, filled)
      .has(@course)
  }) else panic("a fix changes its own course")

  Fix { ..self, course, others: changed.filter(id => id != course) }
}

// The fix's course, and each corequisite with no alternative that needs the same remedy, in turn.
fn Fix.courses_changed(self, catalog: Catalog, filled: Set<(CourseId, Season)>) -> Set<CourseId> {
  graph.reachable([@course], course => {
    sole = catalog.courses[course].corequisites.filter(group => group.size == 1).map(it => it[0])
    sole.filter(id => match @remedy {
      :offer => catalog.sections_in(id, @season).is_empty()
      :add_seats => filled.has((id, @season))
      :move => false
    })
  })
}

fn Fix.applied_to(self, catalog: Catalog, everyone: Size) -> Catalog {
  var courses = catalog.courses, sections = catalog.sections
  for course in [@course] + @others {
    in_season = catalog.sections_in(course, @season)
    match @remedy {
      :add_seats => for id in in_season { sections[id].capacity = everyone }
      :move => for id in in_season { sections[id].meetings.clear() }
      :offer => for section in new_sections(catalog, course, @season, everyone) {
        courses[course].sections.push(sections.size)
        sections.push(section)
      }
    }
  }

  Catalog { ..catalog, courses, sections }
}

// Repeats the classes of the nearest earlier season that has any. A course with none at all gets
// one that has no set time, and seats for everyone.
fn new_sections(
  catalog: Catalog,
  course: CourseId,
  season: Season,
  everyone: Size,
) -> List<Section> {
  for back in 1..catalog.seasons.size {
    earlier = catalog.sections_in(course, (season - back).floor_mod(catalog.seasons.size))
    if earlier.is_empty() { continue }
    return earlier.map(id => Section { ..catalog.sections[id], season })
  }

  [Section { name: "new", course, season, capacity: everyone, meetings: [] }]
}

fn peak_enrollment(fixed: Catalog, students: [Student], course: CourseId, season: Season) -> Int {
  sections = fixed.sections_in(course, season)
  var enrollments = Map<Int, Int>(), peak = 0
  for student in students {
    for at, term in student.transcript.terms {
      if not term.sections.any(id => sections.has(id)) { continue }
      enrollments.increment(student.first_term + at)
      peak = max(peak, enrollments[student.first_term + at])
    }
  }

  peak
}
