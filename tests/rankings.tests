// Checks each ranked fix by making its change to the scenario, and comparing the two reports.

import ./audit { is_on_time }
import ./colleges { random_college, with_major_changes }
import /curriculum { rank_fixes, simulate_scenario }
import /model/fixes { FixResult }
import /model/report { NamedObstacle, Report }
import /model/samples { all_of, cohort, college, course, section }
import /model/scenario { Scenario, Section }

const everyone = 1000

// The classes that a course gets when it's offered in one more season.
fn new_sections(input: Scenario, sections: [Section], season: Str) -> List<Section> {
  at = input.seasons.find(season) else panic("no such season")
  year_before = input.seasons[at..] + input.seasons[..at]
  latest = year_before.last_where(name => sections.any(it => it.season == name))
    else return [Section { id: "new", season, capacity: everyone }]

  sections.filter(it => it.season == latest).map(it => Section { ..it, id: "new {it.id}", season })
}

fn with_fix(input: Scenario, fix: FixResult) -> Scenario {
  var changed = copy input
  edit fixed = changed.courses.first_where(it => it.id == fix.course) else panic("no such course")
  if fix.remedy is :offer {
    fixed.sections += new_sections(input, fixed.sections, fix.season)
  }

  for edit class in fixed.sections {
    if class.season != fix.season { continue }
    if fix.remedy is :add_seats { class.capacity = everyone }
    if fix.remedy is :move { class.meetings = [] }
  }

  changed
}

fn extra_terms(written: Report) -> Int { written.students.sum(student => student.extra_terms.size) }

fn on_time(written: Report) -> Int { written.students.count(is_on_time) }

fn graduated(written: Report) -> Int { written.students.count(student => student.graduated) }

fn peak_enrollment(written: Report, fix: FixResult) -> Int {
  years = written.students.flat_map(student => student.terms).filter_map(term => {
    is_counted = term.season == fix.season and term.classes.any(class => class.course == fix.course)
    if is_counted { term.year } else { none }
  })

  years.map(year => years.count(other => other == year)).max() else 0
}

fn check_figures(input: Scenario) {
  before = simulate_scenario(input)
  ranking = rank_fixes(input, 4)
  expect ranking.extra_terms == extra_terms(before)
  expect ranking.fixes.map(fix => -fix.extra_terms_saved).is_sorted()
  for fix in ranking.fixes {
    after = simulate_scenario(with_fix(input, fix))
    expect fix.extra_terms_saved == extra_terms(before) - extra_terms(after)
    expect fix.more_on_time == on_time(after) - on_time(before)
    expect fix.more_graduated == graduated(after) - graduated(before)
    expect fix.peak_enrollment == peak_enrollment(after, fix)
  }
}

test "a fix's figures are what making that change to the scenario would give" (seed: u64) {
  check_figures(with_major_changes(random_college(seed)))
}

test "a course that runs in two of three seasons is offered as it is in the season before" {
  seasons: List<Text> = ["fall", "spring", "summer"]
  missing = each(0..3)
  before = section(seasons[(missing + 2) % 3], capacity: 3)
  after = section(seasons[(missing + 1) % 3], capacity: 5)
  entering = scenario.Cohort { ..cohort(1, size: 10), season: seasons[missing] }
  courses = [course("A", "", [after, before])]
  input = Scenario { ..college(courses, [all_of("A")], [entering]), seasons }

  check_figures(input)
  offer = rank_fixes(input, 4).fixes.first_where(fix => fix.remedy is :offer) else panic("no offer")
  expect offer.season == seasons[missing] and offer.more_on_time == 3
}

fn is_cured_by(obstacle: NamedObstacle, fix: FixResult) -> Bool {
  cause: report.Cause = match fix.remedy {
    :offer => :not_offered
    :add_seats => :full
    :move => :clash
  }

  obstacle.cause == cause and obstacle.course == fix.course and obstacle.season == fix.season
}

test "the decisions that are blamed for most extra terms are the ones that are tried" (seed: u64) {
  input = with_major_changes(random_college(seed))
  totals = simulate_scenario(input).obstacles
  ranking = rank_fixes(input, 2)

  var untried = Map<NamedObstacle, Int>()
  for total in totals {
    if total.obstacle.season is none or ranking.fixes.any(fix => is_cured_by(total.obstacle, fix)) {
      continue
    }

    // One move ends a course's clashes with all the others.
    decision = NamedObstacle { ..total.obstacle, other_course: none }
    untried.get_or_insert(decision, 0) += total.extra_terms
  }

  expect ranking.untried >= untried.size and (ranking.fixes.size == 2 or ranking.untried == 0)
  for fix in ranking.fixes {
    blame = totals.filter(it => is_cured_by(it.obstacle, fix)).sum(it => Int(it.extra_terms))
    expect untried.all((_, other) => other <= blame)
  }
}
