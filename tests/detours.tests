// Checks that nobody takes a prerequisite just for an elective, if another needs nothing extra.

import ./spare { histories, hundred_students, open }
import /model/samples { all_of, one_of }

test "an elective whose prerequisite is compulsory is preferred" (seed: u64) {
  courses =
    ["A", "B", "R", "S"].map(id => open(id)) + [open("P", after: "A"), open("Q", after: "B")]
  input = hundred_students(seed, courses, [all_of("A R S"), one_of("P Q")], 2, max_credits: 6)
  expect histories(input) == ["A R/P S"]
}

test "so is such a choice of prerequisite" (seed: u64) {
  core = [open("A1"), open("A2", after: "A1"), open("X", after: "Q|P")]
  courses = core[..] + [open("P", after: "A2"), open("B"), open("Q", after: "B")]
  input = hundred_students(seed, courses, [all_of("A2 X")], 4, max_credits: 3)
  expect histories(input) == ["A1/A2/P/X"]
}

test "but not if it would need another term" (seed: u64) {
  core = [open("A1"), open("A2", after: "A1"), open("A3", after: "A2")]
  courses = core[..] + [open("P", after: "A3"), open("B"), open("Q", after: "B")]
  input = hundred_students(seed, courses, [all_of("A3"), one_of("P Q")], 3, max_credits: 6)
  expect histories(input) == ["A1 B/A2 Q/A3"]
}
