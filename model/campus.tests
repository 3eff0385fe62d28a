import /tests/helpers/samples { all_of, cohort, college, course, section }

// Each student's courses, with a slash after each term, and a star if they didn't graduate.
fn courses_by_term(input: Scenario) -> List<Text> {
  offered = load.read_catalog(input)
  run(offered, input).map(each => {
    terms = each.transcript.terms.map(term => {
      term.sections.map(id => offered.courses[offered.sections[id].course].name).join(" ") + "/"
    })

    terms.join("") + if each.transcript.is_graduated { "" } else { "*" }
  })
}

fn one_seat(id: Str, after: Str = "") -> scenario.Course {
  course(id, after, [section("fall", capacity: 1), section("spring", capacity: 1)])
}

test "a student follows a chain, and waits for its seasons" {
  courses = [
    course("A", "", [section("spring")]),
    course("B", "A", [section("spring")]),
    course("C"),
  ]
  expect courses_by_term(college(courses, [all_of("B C")], [cohort(4)])) == ["C/A//B/"]
}

test "students who share one seat take turns" {
  found = courses_by_term(college([one_seat("A")], [all_of("A")], [cohort(4, size: 3)]))
  expect found.sorted() == ["//A/", "/A/", "A/"]
}

test "a higher priority registers first" {
  honors = scenario.Cohort { ..cohort(4), name: "honors", priority: 1 }
  var input = college([one_seat("A")], [all_of("A")], [cohort(4), honors])
  input.seed = u64(each(0..8))
  expect courses_by_term(input) == ["/A/", "A/"]
}

test "at the same priority, the student with more credits registers first" {
  later = scenario.Cohort { ..cohort(4), name: "later", season: "spring" }
  courses = [course("A"), course("B", "", [section("spring", capacity: 1)])]
  var input = college(courses, [all_of("A B")], [later, cohort(4)])
  input.seed = u64(each(0..8))
  expect courses_by_term(input) == ["A//B/", "A/B/"]
}

test "a student who never passes repeats the course until their time is up" {
  hopeless = scenario.Course { ..course("A"), pass_rate: 0.0 }
  expect courses_by_term(college([hopeless], [all_of("A")], [cohort(4)])) == ["A/A/A/A/A/A/A/A/*"]
}

test "where two courses can lead to each other, a student goes in by the way that's open" {
  closed = each(
    course("A", "", []),
    course("A", "", [section("fall", capacity: 0)]),
    scenario.Course { ..course("A"), credits: 7 },
  )

  var courses: List<scenario.Course> = [closed, course("B"), course("X", "A|Y"), course("Y", "B|X")]
  if each(false, true) { courses.reverse() }
  expect courses_by_term(college(courses, [all_of("X")], [cohort(4)])) == ["B/Y/X/"]
}

test "a student who keeps failing one way into a circle tries the other" {
  hopeless = scenario.Course { ..course("A"), pass_rate: 0.0 }
  courses = [hopeless, course("B"), course("X", "A|Y"), course("Y", "B|X")]
  expect courses_by_term(college(courses, [all_of("X")], [cohort(4)])) == ["A/A/A/B/Y/X/"]
}

test "cohorts on campus together follow their own catalogs" {
  next_year = scenario.Cohort { ..cohort(4), name: "next", year: 2027 }
  courses = [course("A"), course("B", "A"), course("C", "B"), course("D")]
  var input = college(courses, [all_of("C")], [cohort(4), next_year])
  input.degrees.push(scenario.Degree {
    major: "art",
    catalog_year: 2027,
    requirements: [all_of("D")],
  })

  expect courses_by_term(input) == ["A/B/C/", "D/"]
}

// Art needs A, B and C in turn. Law needs D.
fn with_change(change: scenario.MajorChange, law_since: u16 = 2026) -> Scenario {
  courses = [course("A"), course("B", "A"), course("C", "B"), course("D")]
  var input = college(courses, [all_of("C")], [cohort(4)])
  input.degrees.push(scenario.Degree {
    major: "law",
    catalog_year: law_since,
    requirements: [all_of("D")],
  })

  input.major_changes.push(change)
  input
}

const to_law = scenario.MajorChange { from: "art", to: "law", rate: 1.0 }

test "a student who changes major follows the new one, if it's in their catalog" {
  expect courses_by_term(with_change(to_law)) == ["A/D/"]
  expect courses_by_term(with_change(to_law, law_since: 2027)) == ["A/B/C/"]
}

test "a change of major may need a failed course, or be only for the first terms" {
  var input = with_change(scenario.MajorChange { ..to_law, only_after_failing: true })
  expect courses_by_term(input) == ["A/B/C/"]
  input.courses[1].pass_rate = 0.0
  input.major_changes[0].within_terms = 2
  expect courses_by_term(input) == ["A/B/D/"]
  input.major_changes[0].within_terms = 1
  expect courses_by_term(input) == ["A/B/B/B/B/B/B/B/*"]
}

test "a change of major is made about as often as its rate says" {
  var input = with_change(scenario.MajorChange { ..to_law, rate: 0.25, within_terms: 1 })
  input.cohorts[0].size = 80
  expect 10 <= courses_by_term(input).count(history => history == "A/D/") <= 30
}

test "a change of major needs two different majors that exist" {
  to = each("art", "music")
  expect courses_by_term(with_change(scenario.MajorChange { ..to_law, to })) fails Invalid { .. }
}

test "a scenario may have no students" {
  expect courses_by_term(college([course("A")], [all_of("A")], [cohort(4, size: 0)])).is_empty()
}

test "a bad cohort is refused" {
  (bad, reason) = each(
    (scenario.Cohort { ..cohort(4), major: "law" }, "there is no major law"),
    (scenario.Cohort { ..cohort(4), season: "winter" }, "there is no season winter"),
    (scenario.Cohort { ..cohort(4), year: 2025 }, "art has no catalog for 2025"),
    (cohort(9), "max_terms is less than planned_terms"),
  )

  _ = courses_by_term(college([course("A")], [all_of("A")], [bad])) catch e {
    expect "{e}" == "cohort new: {reason}"
    return
  }

  panic("the cohort was accepted")
}
