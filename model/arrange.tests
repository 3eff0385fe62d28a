import random
import ./catalog { Section }

// The options of each course, where each section is given by its meetings.
fn offer(courses: [List<List<Meeting>>]) -> (Catalog, List<List<SectionId>>) {
  var sections = List<Section>(), options = List<List<SectionId>>()
  for course, times in courses {
    options.push(List.filled_by(times.size, at => sections.size + at))
    sections += times.map(meetings => Section {
      name: "",
      course,
      season: 0,
      capacity: 1,
      meetings,
    })
  }

  (Catalog { seasons: [], majors: [], courses: [], sections, degrees: [] }, options)
}

fn hour(start: Int, length: Int = 1) -> Meeting {
  Meeting { start: start * 60, end: (start + length) * 60 }
}

fn are_apart(a: [Meeting], b: [Meeting]) -> Bool {
  a.all(x => b.all(y => x.end <= y.start or y.end <= x.start))
}

fn can_all_meet(courses: [List<List<Meeting>>], busy: [Meeting] = []) -> Bool {
  next = courses.first() else return true
  next.any(meetings => are_apart(meetings, busy) and can_all_meet(courses[1..], busy + meetings))
}

test "up to eight courses are arranged whenever they can be" (seed: u64) {
  var rng = random.new(seed)
  count = rng.between(1, 8)
  courses = List.filled_by(count, _ => List.filled_by(rng.between(1, 4), _ => {
    meetings = if rng.chance(0.03) { 0 } else { rng.between(1, 2) }
    List.filled_by(meetings, _ => hour(rng.below(2 * count), rng.between(1, 2)))
  }))

  (offered, options) = offer(courses)
  found = arrangement(offered, options)
  expect (found is not none) == can_all_meet(courses)

  chosen = (found else return).map(id => offered.sections[id])
  expect chosen.map(section => Int(section.course)).sorted() == List.filled_by(count, at => at)
  expect can_all_meet(chosen.map(section => [section.meetings]))
}

// Each section has an hour to itself, and then a lab in one of a few hours that they all share.
fn with_shared_labs(count: Int, labs: Int) -> List<List<List<Meeting>>> {
  List.filled_by(count, course => {
    List.filled_by(3 * labs, at => [hour(100 + 3 * labs * course + at), hour(at % labs)])
  })
}

test "too many courses for their hours are given up on without trying every way" {
  count = each(8, 20)
  (offered, options) = offer(with_shared_labs(count, labs: count - 1))
  expect arrangement(offered, options) is none
}

// The first course's favorite sections each take two labs, which only shows at the last course.
test "the search for eight courses has no limit" {
  var courses = with_shared_labs(8, labs: 8)
  courses[0] = List.filled_by(8, lab => [hour(99), hour(lab, if lab < 7 { 2 } else { 1 })])
  (offered, options) = offer(courses)
  var search = Search { is_exact: true }
  expect search.arrange(offered, options) is not none and search.tries > most_tries
  expect arrangement(offered, options) is not none
}
