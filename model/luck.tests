fn course_with(name: Str, pass_rate: F64) -> Course {
  Course { name, credits: 3, prerequisites: [], pass_rate, sections: [] }
}

fn students(cohort: Str) -> List<Luck> { List.filled_by(10_000, number => Luck(7, cohort, number)) }

test "a course is passed about as often as its rate says" {
  percent = each(0, 30, 90, 100)
  course = course_with("A", F64(percent) / 100.0)
  passes = students("new").count(luck => luck.passes(course, 0))
  expect (passes - percent * 100).abs() <= if percent % 100 == 0 { 0 } else { 150 }
}

test "courses, attempts and cohorts have separate luck" {
  (a, b) = (course_with("A", 0.5), course_with("B", 0.5))
  (new, transfers) = (students("new"), students("transfers"))
  agreements = each(
    new.count(luck => luck.passes(a, 0) == luck.passes(b, 0)),
    new.count(luck => luck.passes(a, 0) == luck.passes(a, 1)),
    List
      .filled_by(10_000, at => new[at].passes(a, 0) == transfers[at].passes(a, 0))
      .count(it => it),
  )

  expect 4800 <= agreements <= 5200
}
