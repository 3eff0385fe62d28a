// Small colleges whose answers could surprise a registrar. README.md warns of them under "Limits".

import ./helpers/outcomes { blame, fixes_for, histories, history, tally, terms_lost_in }
import ./helpers/samples {
  all_of, bound_lecture, going_with, hundred_students, in_fall, in_spring, names, one_of, open,
  section,
}
import /curriculum { rank_fixes, simulate_scenario }
import /model/report { ExtraTerm, NamedObstacle }
import /model/scenario { Course, Degree, MajorChange, Meeting, Requirement, Scenario, Section }

fn with_max_terms(college: Scenario, max_terms: u16) -> Scenario {
  var input = copy college
  input.cohorts[0].max_terms = max_terms
  input
}

// One extra term for this obstacle in the first fall, and one in the spring after it.
fn in_both_seasons(obstacle: NamedObstacle) -> List<ExtraTerm> {
  [
    ExtraTerm { lost_in_term: 1, obstacle: NamedObstacle { ..obstacle, season: "fall" } },
    ExtraTerm { lost_in_term: 2, obstacle: NamedObstacle { ..obstacle, season: "spring" } },
  ]
}

test "students don't pack their terms, so the order of the courses can make them late" (seed: u64) {
  big = names("B0 B1 B2 B3 B4 B5").map(id => open(id, 4))
  small = names("S0 S1").map(id => open(id))
  required = [all_of("B0 B1 B2 B3 B4 B5 S0 S1")]
  expect histories(hundred_students(seed, big + small, required, 2)) == ["B0 B1 B2 S0/B3 B4 B5 S1"]

  input = hundred_students(seed, small + big, required, 2)
  expect tally(input) == ["100 B0 B1 S0 S1/B2 B3 B4/B5"]
  expect blame(input) == ["100 credit_limit"] and terms_lost_in(input) == [1]
}

test "students who leave after their planned terms have no obstacle, but a fix helps them" (
  seed: u64,
) {
  input = with_max_terms(hundred_students(seed, [in_spring(open("A"))], [all_of("A")]), 1)
  expect simulate_scenario(input).cohorts[0].graduated == 0 and blame(input) == []
  expect fixes_for(input) == ["offer A fall: 0"]

  fix = rank_fixes(input, 9).fixes[0]
  expect fix.more_on_time == 100 and fix.more_graduated == 100
}

test "a lost term keeps its obstacle after a change to a major that doesn't have it" (seed: u64) {
  art = [open("A"), open("B", after: "A"), open("C", after: "B")]
  law = [open("X"), open("Y", after: "X")]
  var input = hundred_students(seed, art[..] + law, [all_of("C")], planned_terms: 2)
  input.degrees.push(Degree { major: "law", catalog_year: 2026, requirements: [all_of("Y")] })
  input.major_changes = [MajorChange { from: "art", to: "law", rate: 1.0 }]
  expect tally(input) == ["100 A/X/Y"]
  expect blame(input) == ["100 prerequisites A"] and terms_lost_in(input) == [0]
}

test "students don't spread over sections, so the last few may never get a class" (seed: u64) {
  sections = names("fall spring").flat_map(season => {
    first = Section { ..section(season, capacity: 40), min_enrollment: 15 }
    [first, Section { ..first, id: "second {season}" }][..]
  })

  var input = hundred_students(seed, [Course { ..open("A"), sections }], [all_of("A")])
  input = with_max_terms(input, 3)
  input.cohorts[0].size = 50
  written = simulate_scenario(input)
  unfinished = written.students.filter(student => not student.graduated)
  expect written.cohorts[0].on_time == 40 and unfinished.size == 10
  for student in unfinished {
    expect history(student) == "//"
    expect student.extra_terms == in_both_seasons(NamedObstacle { cause: :cancelled, course: "A" })
  }

  expect fixes_for(input) == []
}

test "students keep trying for a pair that always clashes, though there's another way" (seed: u64) {
  meetings: List<Meeting> = [Meeting { days: [:mon], start: "9:00", end: "9:50" }]
  pair = [bound_lecture(), going_with(open("Lab"), "Lec")].map(it => {
    Course { ..it, sections: it.sections.map(class => Section { ..class, meetings }) }
  })

  courses = pair + [open("Q", after: "Z"), open("Z")]
  input = with_max_terms(hundred_students(seed, courses, [one_of("Lec Q")]), 3)
  clash = NamedObstacle { cause: :clash, course: "Lec", other_course: "Lab" }
  for student in simulate_scenario(input).students {
    expect history(student) == "//" and student.extra_terms == in_both_seasons(clash)
  }
}

test "a fix doesn't reach past a corequisite that needs no change" (seed: u64) {
  courses = [
    in_spring(going_with(open("Lab"), "Lec")),
    going_with(open("Lec"), "Drill"),
    in_spring(open("Drill")),
  ]

  input = hundred_students(seed, courses, [all_of("Lab")])
  expect tally(input) == ["100 /Drill Lab Lec"]
  expect blame(input) == ["100 not_offered Lab fall"] and terms_lost_in(input) == [1]
  expect fixes_for(input) == ["offer Lab fall: 0", "offer Drill fall: 0"]
}

test "a missing season shows as a chain, unless its course is listed first in its group" (
  seed: u64,
) {
  (before_stats, blamed) =
    each(("Calc2|Logic", "100 prerequisites Logic"), ("Logic|Calc2", "100 not_offered Logic fall"))
  maths = [open("Calc1"), open("Calc2", after: "Calc1"), in_spring(open("Logic"))]
  courses = maths[..] + [open("Stats", after: before_stats)]
  input = hundred_students(seed, courses, [all_of("Calc1 Calc2 Logic Stats")], planned_terms: 2)
  expect blame(input) == [blamed]
}

// Those who take P in fall have too little room left for A, even if it were offered.
test "a missing season shows as the credit limit, though its fix puts everyone on time" (
  seed: u64,
) {
  courses = [in_spring(open("A")), open("P", 4), open("Q")]
  var input = hundred_students(seed, courses, [all_of("A")], max_credits: 6)
  input.degrees[0].total_credits = 6
  expect blame(input).any(total => total.ends_with(" credit_limit"))
  expect fixes_for(input) == ["offer A fall: 100"]
}

// With room for PE, a student whose load is otherwise full plans again after a refusal.
test "a small course that only another major needs can change what students take" {
  courses = [in_fall(open("A")), open("B"), in_fall(open("C")), in_spring(open("D", 4))]
  two = Requirement { courses: names("A B D"), min_courses: 2 }
  var input = hundred_students(0, courses, [one_of("C D"), two], 2, max_credits: 4)
  expect simulate_scenario(input).cohorts[0].on_time == 4

  input.courses.push(open("PE", 1))
  input.degrees.push(Degree { major: "law", catalog_year: 2026, requirements: [all_of("PE")] })
  expect simulate_scenario(input).cohorts[0].on_time == 76
}
