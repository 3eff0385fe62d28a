test "a wait is less effort than one more course, and any chain is less than a closed course" {
  one = Effort.of_chain(1)
  expect no_effort < one < one.plus_wait() < one.plus_courses(1)
  expect Effort.of_chain(1_000_000) < one.made_impossible() < one.made_impossible().plus_courses(1)
  expect one.made_impossible().made_impossible() < unknown_effort
}

test "an effort gives back its chain and its wait" (courses: u16, has_wait: Bool) {
  effort = (if has_wait { no_effort.plus_wait() } else { no_effort }).plus_courses(courses)
  expect effort.is_possible() and effort.chain() == Int(courses) and effort.has_wait() == has_wait

  closed = effort.made_impossible()
  expect not closed.is_possible() and closed.chain() is none and closed.has_wait() == has_wait
}
