import ./load
import /tests/helpers/outcomes { fixes_in }
import /tests/helpers/samples { all_of, cohort, college, course, section }

fn rank_for(
  courses: [scenario.Course],
  required: Str,
  planned_terms: u16,
  count: Size = 9,
) -> Ranking {
  input = college(courses, [all_of(required)], [cohort(planned_terms, size: 10)])
  rank(load.read_catalog(input), input, count)
}

test "offering a spring-only course in fall can save a whole year" {
  courses = [course("A", "", [section("spring")]), course("B", "A", [section("spring")])]
  ranking = rank_for(courses, "B", 2)
  expect ranking.extra_terms == 20 and ranking.untried == 0
  expect fixes_in(ranking) == ["offer A fall: 20", "offer B fall: 10"]
  expect ranking.fixes.map(fix => fix.more_on_time) == [10, 0]
}

test "adding seats says how many would be used" {
  small = course("A", "", [section("fall", capacity: 4), section("spring", capacity: 4)])
  ranking = rank_for([small], "A", 1)
  expect fixes_in(ranking) == ["add_seats A fall: 8", "add_seats A spring: 2"]
  expect ranking.fixes.map(fix => fix.peak_enrollment) == [10, 6]
}

test "moving a class ends its clash" {
  at_nine = [section("fall", 9), section("spring", 9)]
  courses = [course("A", "", at_nine), course("B", "", at_nine)]
  expect fixes_in(rank_for(courses, "A B", 1)) == ["move B fall: 10"]
}

test "a new offering has the seats of the old one" {
  ranking = rank_for([course("A", "", [section("spring", capacity: 3)])], "A", 1)
  expect ranking.fixes.any(fix => fix.remedy is :offer and fix.peak_enrollment == 3)
}

test "a fix can offer a course that has no sections" {
  best = rank_for([course("A", "", [])], "A", 1).fixes[0]
  expect best.season == "fall" and best.more_graduated == 10 and best.extra_terms_saved == 70
}

test "the decision with the most blame is tried first" {
  in_spring = [section("spring")]
  courses = [course("A", "", in_spring), course("B", "", in_spring), course("C", "B")]
  ranking = rank_for(courses, "A C", 2, count: 1)
  expect fixes_in(ranking) == ["offer B fall: 10"] and ranking.untried == 1
}

test "a fix that changes nobody's graduation saves nothing, whatever their luck" {
  risky = scenario.Course { ..course("C", "B"), pass_rate: 0.4 }
  ranking = rank_for([course("A", "", [section("spring")]), course("B"), risky], "A C", 2)
  expect ranking.extra_terms > 0 and fixes_in(ranking) == ["offer A fall: 0"]
}
