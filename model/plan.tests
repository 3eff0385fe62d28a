import ./load
import ./scenario
import /tests/helpers/samples {
  all_of, art_student, college, course, going_with, names, one_of, section,
}

fn plan_for(
  courses: [scenario.Course],
  requirements: [scenario.Requirement],
  blocked: Str = "",
  failed: Str = "",
  number: Size = 0,
) -> Text {
  offered = load.read_catalog(college(courses, requirements))
  var planner = art_student(offered, number)
  planner.failures =
    names(failed).filter_map(name => offered.courses.find_where(c => c.name == name))
  plan = Plan(offered, planner, [], id => offered.courses[id].name == blocked)
  plan.steps.map(step => offered.courses[step.course].name).join(" ")
}

test "the start of the longest chain comes first, with prerequisites that no requirement names" {
  courses = [course("A"), course("B"), course("C", "B"), course("D", "C"), course("unneeded")]
  expect plan_for(courses, [all_of("A D")]) == "B C A D"
}

test "between equal chains, the course that unlocks more comes first" {
  courses = [course("A"), course("B"), course("C", "A"), course("D", "B"), course("E", "B")]
  expect plan_for(courses, [all_of("A B C D E")]) == "B A C D E"
}

test "of courses that unlock as much, a required one comes first, and then one seldom offered" {
  courses = [course("A", "", [section("fall")]), course("B"), course("C", "", [section("fall")])]
  expect plan_for(courses, [one_of("A"), all_of("B C")]) == "A C B"
  expect plan_for(courses + [course("D", "A")], [one_of("A D"), all_of("B C")]) == "C B A"
}

test "a required course stands in for a choice" {
  courses = [course("A"), course("B"), course("C", "A|B")]
  expect plan_for(courses, [one_of("A B"), all_of("C"), all_of("B")]) == "B C"
}

test "an elective's prerequisite counts toward the same requirement" {
  courses = [course("A"), course("B", "A"), course("C", "B")]
  two = scenario.Requirement { courses: ["B", "C"], min_credits: 6 }
  expect plan_for(courses, [two], number: each(0..5)) == "A B C"
}

test "electives differ from one student to another" {
  plans = List.filled_by(
    20,
    number => plan_for([course("A"), course("B")], [one_of("A B")], number: number),
  )
  expect Set.of(plans) == Set.of(names("A B"))
}

test "an elective is avoided if it's blocked or was failed twice" {
  number = each(0..5)
  courses = [course("A"), course("B")]
  expect plan_for(courses, [one_of("A B")], blocked: "A", number: number) == "B"
  expect plan_for(courses, [one_of("A B")], failed: "B B", number: number) == "A"
  expect plan_for(courses, [one_of("A B")], failed: "A", number: number)
    == plan_for(courses, [one_of("A B")], number: number)
}

test "a longer route is taken only if the short one is never open" {
  others = [course("B"), course("C", "B")]
  expect plan_for(others + [course("A")], [one_of("A C")], blocked: "A") == "A"
  expect plan_for(others + [course("A", "", [])], [one_of("A C")]) == "B C"
}

test "a course without credits doesn't help toward a number of credits" {
  courses = [scenario.Course { ..course("A"), credits: 0 }, course("B")]
  three_credits = scenario.Requirement { courses: ["A", "B"], min_credits: 3 }
  expect plan_for(courses, [three_credits], number: each(0..5)) == "B"
}

fn worth(credits: u16, id: Str) -> scenario.Course { scenario.Course { ..course(id), credits } }

test "of two courses that could go but not both, the preferred one is kept" {
  number = each(0..20)
  courses = [worth(1, "A"), worth(1, "B"), course("C")]
  four = scenario.Requirement { courses: ["A", "B", "C"], min_credits: 4 }
  favorite = plan_for(courses, [one_of("A B")], number: number)
  expect names(plan_for(courses, [four], number: number)).sorted() == [favorite, "C"]
  expect plan_for(courses, [four], failed: "A A C C C", number: number) == "B C"
}

test "a student's preference between two of their classes doesn't depend on their room" {
  number = each(0..8)
  courses = [worth(1, "A"), worth(1, "B"), course("C")]
  four = scenario.Requirement { courses: ["A", "B", "C"], min_credits: 4 }
  favorite = plan_for(courses, [one_of("A B")], number: number)
  offered = load.read_catalog(college(courses, [four]))
  student = art_student(offered, number)
  plan = Plan(offered, student, [0, 1], id => offered.courses[id].name == favorite)
  expect plan.steps.map(step => offered.courses[step.course].name) == [favorite, "C"]
}

test "a spare course's prerequisites go with it" {
  courses = [course("A"), course("B", "A"), course("C"), course("D", "C"), course("E", "D")]
  expect plan_for(courses, [one_of("B D"), one_of("E")], number: each(0..8)) == "C D E"
}

test "an elective stands in for a prerequisite, and takes over its place in the chain" {
  courses = [course("A"), course("B"), course("C", "A|B"), course("D"), course("E", "", [])]
  expect plan_for(courses, [all_of("C D"), one_of("B E")]) == "B C D"
}

test "where two courses can lead to each other, one way in is kept" {
  courses = [course("A"), course("B"), course("X", "A|Y"), course("Y", "B|X")]
  expect plan_for(courses, [all_of("X Y")]) == "A X Y"
  expect plan_for(courses, [all_of("B X Y")]) == "B Y X"
}

test "the credits that are still needed don't change when a spare course is dropped" {
  courses = [worth(1, "A"), worth(4, "B"), worth(4, "C")]
  six = scenario.Requirement { courses: ["A", "B", "C"], min_credits: 6 }
  offered = load.read_catalog(college(courses, [six]))
  expect Plan(offered, art_student(offered, each(0..8)), [], _ => false).needed_credits == 6
}

test "a corequisite that no requirement names is planned, and its prerequisites are in the chain" {
  courses = [course("A"), course("B", "A"), going_with(course("C"), "B"), course("D", "C")]
  offered = load.read_catalog(college(courses, [all_of("D")]))
  steps = art_student(offered).plan.steps
  expect steps.map(step => "{offered.courses[step.course].name}{step.chain}").join(" ")
    == "A3 C2 B2 D1"
}

test "a corequisite is as urgent as the course that needs it" {
  lecture = each(course("Lec"), going_with(course("Lec"), "Lab"))
  lab = going_with(course("Lab", "", [section("fall")]), "Lec")
  expect plan_for([course("A"), lecture, lab], [all_of("A Lec Lab")]) == "Lab Lec A"
}

test "the easiest choice of corequisite is planned, unless another is required" {
  courses = [course("A"), course("P", "A"), course("Q"), going_with(course("Lab"), "P|Q")]
  expect plan_for(courses, [all_of("Lab")]) == "Lab Q"
  expect plan_for(courses, [all_of("Lab P")]) == "A P Lab"
}

test "an elective is as hard to reach as its corequisite" {
  lecture = each(course("Lec", "A"), going_with(course("Lec", "A"), "Lab"))
  courses = [course("A"), lecture, going_with(course("Lab"), "Lec"), course("B")]
  expect plan_for(courses, [one_of("Lab B")], number: each(0..8)) == "B"
}

test "courses that only need each other are spare together" {
  pair = [going_with(course("Lec"), "Lab"), going_with(course("Lab"), "Lec")]
  courses = pair[..] + [course("B"), course("C", "B"), course("D", "B")]
  expect plan_for(courses, [one_of("Lec B"), one_of("C D")], number: each(0..8)).size == "B C".size
}

test "a course doesn't wait for one that goes with it" {
  courses = [going_with(course("A"), "X"), course("B"), course("X", "A|B")]
  expect plan_for(courses, [all_of("A X")]) == "B A X"
}

test "a forecast counts the credits that are needed, and a comparison counts courses in full" {
  six = scenario.Requirement { courses: ["A", "B"], min_credits: 6 }
  offered = load.read_catalog(college([worth(4, "A"), worth(4, "B")], [six]))
  plan = art_student(offered).plan
  expect plan.length_by_needed_credits() == Length { chain: 1, credits: 6 }
  expect plan.length_by_needed_credits_after(offered, [0]) == Length { chain: 1, credits: 2 }
  expect length_by_full_credits(offered, plan.steps) == Length { chain: 1, credits: 8 }
}

// Y is planned as an elective, and then turns out to be the soonest way to X. If P is dropped for
// Q, G's late link to N gives `mark_required` a second pass, which reaches Z.
test "in a circle, what a required course needs at two removes may count as required" {
  core = [course("A1"), course("A2", "A1"), course("A3", "A2"), course("G", "N N|M")]
  late = [course("M"), course("N", "", [])]
  circle = [course("Z", "", [section("fall")]), course("X", "A3|Y"), course("Y", "Z|X")]
  others = [course("Closed", "", []), course("P"), course("Q"), course("R", "Q"), course("S", "Q")]
  requirements = [
    all_of("A3 G M X"),
    one_of("Z Closed"),
    one_of("Y Closed"),
    one_of("P Q"),
    one_of("R S"),
  ]
  courses = core[..] + late + circle + others
  expect plan_for(courses, requirements, blocked: "Q").starts_with("Z A1 ")
  expect plan_for(courses, requirements[..3]).starts_with("A1 Z ")
}
