// Checks each ranked fix by making its change to the scenario, and comparing the two reports.

import ./helpers/colleges {
  college_with_minimums, random_college, with_corequisites, with_major_changes,
}
import ./helpers/records { course_named, is_on_time }
import ./helpers/samples { all_of, cohort, college, course, section }
import /curriculum { rank_fixes, simulate_scenario }
import /model/fixes { FixResult }
import /model/report { NamedObstacle, Report }
import /model/scenario { Scenario, Section }

const everyone = 1000

// The classes that a course gets when it's offered in one more season.
fn new_sections(input: Scenario, sections: [Section], season: Str) -> List<Section> {
  at = input.seasons.find(season) else panic("no such season")
  year_before = input.seasons[at..] + input.seasons[..at]
  latest = year_before.last_where(name => sections.any(it => it.season == name))
    else return [Section { id: "new", season, capacity: everyone }]

  sections.filter(it => it.season == latest).map(it => Section { ..it, id: "new {it.id}", season })
}

fn with_fix(input: Scenario, fix: FixResult) -> Scenario {
  var changed = copy input
  for edit fixed in changed.courses {
    if not changed_by(fix).has(fixed.id) { continue }
    if fix.remedy is :offer {
      fixed.sections += new_sections(input, fixed.sections, fix.season)
    }

    for edit class in fixed.sections {
      if class.season != fix.season { continue }
      if fix.remedy is :add_seats { class.capacity = everyone }
      if fix.remedy is :move { class.meetings = [] }
    }
  }

  changed
}

fn changed_by(fix: FixResult) -> List<Text> { [fix.course] + (fix.others else []) }

fn has_filled(written: Report, course: Str, class: Section) -> Bool {
  years = written.students.flat_map(student => student.terms).filter_map(term => {
    if term.classes.any(it => it.course == course and it.section == class.id) {
      term.year
    } else {
      none
    }
  })

  class.capacity == 0 or years.any(year => years.count(other => other == year) == class.capacity)
}

// The course, and the corequisites that the same fix for it would have to change.
fn to_change(input: Scenario, written: Report, fix: FixResult, course: Str) -> List<Text> {
  var found = Set.of(["{course}"])
  for _ in input.courses {
    groups = found.keys().flat_map(name => course_named(input, name).corequisites)
    for group in groups.filter(it => it.size == 1) {
      classes = course_named(input, group[0]).sections.filter(it => it.season == fix.season)
      is_changed = match fix.remedy {
        :offer => classes.is_empty()
        :add_seats => classes.any(class => has_filled(written, group[0], class))
        :move => false
      }

      if is_changed { found.add(group[0]) }
    }
  }

  found.keys().sorted()
}

fn extra_terms(written: Report) -> Int { written.students.sum(student => student.extra_terms.size) }

fn on_time(written: Report) -> Int { written.students.count(is_on_time) }

fn graduated(written: Report) -> Int { written.students.count(student => student.graduated) }

fn peak_enrollment(written: Report, fix: FixResult) -> Int {
  years = written.students.flat_map(student => student.terms).filter_map(term => {
    is_counted = term.season == fix.season and term.classes.any(class => class.course == fix.course)
    if is_counted { term.year } else { none }
  })

  years.map(year => years.count(other => other == year)).max() else 0
}

// Whether anyone has a class on their record that the fix offers, moves or adds seats to.
fn has_any_class_run(written: Report, fix: FixResult) -> Bool {
  written.students.flat_map(student => student.terms).any(term => {
    term.season == fix.season and term.classes.any(class => changed_by(fix).has(class.course))
  })
}

fn check_figures(input: Scenario) {
  before = simulate_scenario(input)
  ranking = rank_fixes(input, 4)
  expect ranking.extra_terms == extra_terms(before)
  expect ranking.fixes.map(fix => -fix.extra_terms_saved).is_sorted()
  for fix in ranking.fixes {
    after = simulate_scenario(with_fix(input, fix))
    expect fix.peak_enrollment == peak_enrollment(after, fix)
    if not has_any_class_run(after, fix) {
      expect (fix.extra_terms_saved, fix.more_on_time, fix.more_graduated) == (0, 0, 0)
      continue
    }

    expect fix.extra_terms_saved == extra_terms(before) - extra_terms(after)
    expect fix.more_on_time == on_time(after) - on_time(before)
    expect fix.more_graduated == graduated(after) - graduated(before)
  }
}

test "a fix's figures are what making that change would give, or 0 if its classes never run" (
  seed: u64,
) {
  check_figures(with_major_changes(random_college(seed)))
}

test "a fix's figures are what making that change would give where classes are cancelled" (
  seed: u64,
) {
  check_figures(college_with_minimums(seed))
}

test "with corequisites, a fix's figures are right, and no two fixes make the same changes" (
  seed: u64,
) {
  input = with_corequisites(with_major_changes(random_college(seed)))
  check_figures(input)

  written = simulate_scenario(input)
  fixes = rank_fixes(input, 8).fixes
  for fix in fixes {
    changed = changed_by(fix).sorted()
    expect changed_by(fix)[1..].is_sorted()
    expect changed.first_where(name => to_change(input, written, fix, name) == changed)
      == fix.course
  }

  expect Set.of(fixes.map(fix => (fix.remedy, fix.season, changed_by(fix).sorted()))).size
    == fixes.size
}

test "a course that runs in two of three seasons is offered as it is in the season before" {
  seasons: List<Text> = ["fall", "spring", "summer"]
  missing = each(0..3)
  before = section(seasons[(missing + 2) % 3], capacity: 3)
  after = section(seasons[(missing + 1) % 3], capacity: 5)
  entering = scenario.Cohort { ..cohort(1, size: 10), season: seasons[missing] }
  courses = [course("A", "", [after, before])]
  input = Scenario { ..college(courses, [all_of("A")], [entering]), seasons }

  check_figures(input)
  offer = rank_fixes(input, 4).fixes.first_where(fix => fix.remedy is :offer) else panic("no offer")
  expect offer.season == seasons[missing] and offer.more_on_time == 3
}

fn is_cured_by(obstacle: NamedObstacle, fix: FixResult) -> Bool {
  cause: report.Cause = match fix.remedy {
    :offer => :not_offered
    :add_seats => :full
    :move => :clash
  }

  obstacle.cause == cause and obstacle.course == fix.course and obstacle.season == fix.season
}

test "the decisions that are blamed for most extra terms are the ones that are tried" (seed: u64) {
  input = with_major_changes(random_college(seed))
  totals = simulate_scenario(input).obstacles
  ranking = rank_fixes(input, 2)

  var untried = Map<NamedObstacle, Int>()
  for total in totals {
    if total.obstacle.season is none or ranking.fixes.any(fix => is_cured_by(total.obstacle, fix)) {
      continue
    }

    // One move ends a course's clashes with all the others.
    decision = NamedObstacle { ..total.obstacle, other_course: none }
    untried.get_or_insert(decision, 0) += total.extra_terms
  }

  expect ranking.untried >= untried.size and (ranking.fixes.size == 2 or ranking.untried == 0)
  for fix in ranking.fixes {
    blame = totals.filter(it => is_cured_by(it.obstacle, fix)).sum(it => Int(it.extra_terms))
    expect untried.all((_, other) => other <= blame)
  }
}
