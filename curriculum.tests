import ./model/report { GraduationTime }
import ./tests/helpers/samples { all_of, cohort, college, course, section }

const one_student = """
  \{"seasons": ["fall", "spring"],
   "courses": [\{"id": "A", "credits": 3, "pass_rate": 1,
                "sections": [\{"id": "1", "season": "spring", "capacity": 1}]}],
   "degrees": [\{"major": "art", "catalog_year": 2020, "total_credits": 3}],
   "cohorts": [\{"name": "new", "size": 1, "major": "art", "year": 2026, "season": "spring",
                "max_credits": 15, "planned_terms": 1, "max_terms": 2}]}
  """

test "a report is written as JSON" {
  written = json.parse(simulate_json(one_student))
  term = written.at("students").item(0).at("terms").item(0)
  expect term.at("year").int() == 2026 and term.at("season").text() == "spring"
  expect term.at("classes").item(0).at("passed").bool()
}

test "a scenario with a bad number, or a field that it has no place for, is refused" {
  (good, bad, place) = each(
    (`"pass_rate": 1`, `"pass_rate": 85`, "courses[0].pass_rate"),
    (`"capacity": 1`, `"capacity": -1`, "courses[0].sections[0].capacity"),
    (`"capacity": 1`, `"capacity": 1, "min_enrollment": -1`, "sections[0].min_enrollment"),
    (`"capacity": 1`, `"capacity": 1, "min_enrollment": 0.5`, "sections[0].min_enrollment"),
    (`"max_credits": 15`, `"max_credits": 0`, "cohorts[0].max_credits"),
    (`"size": 1`, `"size": 1, "students": ["Ann"]`, "cohorts[0]"),
    (`"major": "art", "year"`, `"major": "law", "year"`, "cohort new"),
  )

  _ = simulate_json(one_student.replace(good, bad)) catch e {
    expect e.message.contains(place)
    return
  }

  panic("the scenario was accepted")
}

test "a cohort's summary counts its graduates by their number of terms" {
  courses = [course("A", "", [section("fall", capacity: 2)])]
  summary = simulate_scenario(college(courses, [all_of("A")], [cohort(3, size: 9)])).cohorts[0]
  expect summary.size == 9 and summary.graduated == 8 and summary.on_time == 4
  expect summary.graduation_times
    == [1, 3, 5, 7].map(terms => GraduationTime { terms, students: 2 })
}
