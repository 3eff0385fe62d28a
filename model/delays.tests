import ./campus
import ./load
import ./scenario { Course, Degree, MajorChange, Scenario }
import /tests/helpers/samples { all_of, cohort, college, course, one_of, section }

const fall = 0
const spring = 1

fn delays_in(input: Scenario) -> List<List<(Int, Obstacle)>> {
  campus.run(load.read_catalog(input), input).map(each => {
    each.delays.extra_terms.map(delay => (Int(delay.term), delay.obstacle))
  })
}

// Each student takes six credits a term.
fn delays_of(
  courses: [Course],
  required: Str,
  planned_terms: u16,
  size: u32 = 1,
) -> List<List<(Int, Obstacle)>> {
  delays_in(college(courses, [all_of(required)], [cohort(planned_terms, size)]))
}

test "failing a spring-only course costs a year, one term for the grade and one for the wait" {
  risky = Course { ..course("B", "A", [section("spring")]), pass_rate: 0.5 }
  found = delays_of([course("A"), risky], "B", 2, size: 40)
  expect found.has([]) and found.has([(2, :failed(1)), (3, :not_offered(1, fall))])
  expect found.all(delays => delays.size % 2 == 0)
}

test "a wait that there was time for isn't blamed" {
  courses = [course("A", "", [section("spring")]), course("B"), course("C", "B")]
  expect delays_of(courses, "A C", 2) == [[]]
}

test "a full class is blamed for each term that it keeps a student out" {
  one_seat = course("A", "", [section("fall", capacity: 1), section("spring", capacity: 1)])
  expect delays_of([one_seat], "A", 1, size: 3).sorted_by(delays => delays.size)
    == [[], [(1, :full(0, fall))], [(1, :full(0, fall)), (2, :full(0, spring))]]
}

test "a clash that costs a term is blamed for it" {
  at_nine = [section("fall", 9), section("spring", 9)]
  courses = [course("A", "", at_nine), course("B", "", at_nine)]
  expect delays_of(courses, "A B", 1) == [[(1, :clash(1, 0, fall))]]
}

test "of two courses that are missed, the one that starts the long chain is blamed" {
  in_spring = [section("spring")]
  courses = [course("A", "", in_spring), course("B", "", in_spring), course("C", "B")]
  expect delays_of(courses, "A C", 2) == [[(1, :not_offered(1, fall))]]
}

test "a degree that's too long from the start is blamed on its credits or its chain" {
  expect delays_of([course("A"), course("B"), course("C")], "A B C", 1) == [[(0, :credit_limit)]]
  expect delays_of([course("A"), course("B", "A"), course("C", "B")], "C", 1)
    == [[(0, :credit_limit), (0, :prerequisites(0))]]
}

test "a term that's left short by a bottleneck is blamed on the prerequisite" {
  courses = [course("A"), course("B", "A"), course("C", "A"), course("D", "A")]
  expect delays_of(courses, "B C D", 2) == [[(1, :prerequisites(0))]]
}

test "credits that were lost early are blamed when they run short later" {
  in_spring = [section("spring")]
  others = ["D", "E", "F"].map(id => course(id, "A"))
  courses = [course("A"), course("B", "", in_spring), course("C", "", in_spring)] + others
  var input = college(courses, [all_of("A B C D E F")], [cohort(3)])
  input.cohorts[0].max_credits = 8
  expect delays_in(input) == [[(1, :not_offered(1, fall))]]
}

test "giving up on a course for a longer route is blamed on failing it" {
  hopeless = Course { ..course("A"), pass_rate: 0.0 }
  courses = [hopeless, course("B"), course("C", "B"), course("D", "C")]
  found = delays_in(college(courses, [one_of("A D")], [cohort(1)]))[0]
  expect found.size >= 4 and found.all(delay => delay.1 == :failed(0))
}

test "a student who never finishes has an obstacle for each extra term that they attend" {
  expect delays_of([course("A", "", [])], "A", 6)
    == [[(6, :not_offered(0, spring)), (7, :not_offered(0, fall))]]
}

// X needs A or B, and A runs only in spring. Everyone takes B, but they all fail R.
test "a course that was replaced at no cost isn't blamed for a failure" {
  hopeless = Course { ..course("R"), pass_rate: 0.0 }
  courses = [hopeless, course("A", "", [section("spring")]), course("B"), course("X", "A|B")]
  in_spring = course("S", "", [section("spring")])
  expect delays_of(courses[..] + [in_spring], "R S X", 2)[0][0] == (1, :failed(0))
}

// Here A and B are both required, and the seminar keeps students planning once they have B and R.
test "a course doesn't hold up a chain that another class has opened" {
  hopeless = Course { ..course("R"), pass_rate: 0.0 }
  courses = [hopeless, course("A", "", [section("spring")]), course("B"), course("S")]
  small = [Course { ..course("X", "A|B"), credits: 2 }, Course { ..course("Seminar"), credits: 1 }]
  var input = college(courses[..] + small, [all_of("R A B S X")], [cohort(2)])
  input.cohorts[0].max_credits = 8
  expect delays_in(input)[0][0] == (1, :failed(0))

  input.courses[0].pass_rate = 1.0
  expect delays_in(input) == [[]]
}

// Law's three courses take three terms, since no two fit together. Its own students have time.
test "a change of major is blamed when the credits that it wasted run short later" {
  in_law = ["C", "D", "E"].map(id => Course { ..course(id), credits: 4 })
  var input = college([course("A"), course("B", "A")][..] + in_law, [all_of("B")], [cohort(3)])
  input.degrees.push(Degree { major: "law", catalog_year: 2026, requirements: [all_of("C D E")] })
  input.cohorts.push(Cohort { ..cohort(3), name: "law", major: "law" })
  expect delays_in(input) == [[], []]

  input.major_changes.push(MajorChange { from: "art", to: "law", rate: 1.0 })
  expect delays_in(input) == [[(1, :major_change(1))], []]
}

test "a chain isn't blamed if what waits for it wouldn't have fitted" (seed: u64) {
  courses = [course("A"), course("B", "A"), course("C", "A")].map(it => Course { ..it, credits: 4 })
  input = Scenario { ..college(courses, [all_of("A B C")], [cohort(2, size: 10)]), seed }
  expect delays_in(input).all(delays => delays == [(1, :credit_limit)])
}

test "a refusal isn't blamed if classes that are as urgent left it no room" (seed: u64) {
  first = [course("A", "", [section("spring")]), course("B"), course("C")]
  second =
    [course("X", "A"), course("Y", "B"), course("Z", "C")].map(it => Course { ..it, credits: 1 })
  input = Scenario { ..college(first[..] + second, [all_of("X Y Z")], [cohort(2, size: 10)]), seed }
  students = campus.run(load.read_catalog(input), input)
  expect students.all(
    it => it.transcript.terms.size == 3 and it.transcript.terms[0].passed.sorted() == [1, 2]
  )
  expect delays_in(input).all(delays => delays == [(1, :credit_limit)])
}

test "a refusal is blamed if less urgent classes took its room" {
  courses = [course("A", "", [section("spring")]), course("X", "A"), course("B"), course("C")]
  expect delays_of(courses, "X B C", 2) == [[(1, :not_offered(0, fall))]]
}
