// Searches for the corequisites that a student could take along with a course.

import ./catalog { Catalog, CourseId }

// The course, and then one from each group of corequisites that it or those still need. A group
// that has a course `at_hand` needs no other. An option with a lower `rank` is tried sooner, and
// one with none is never tried. They have `room` credits at most. If some courses don't `fit`
// together, neither may any more.
pub fn taken_together(
  catalog: Catalog,
  course: CourseId,
  room: Int,
  at_hand: fn(CourseId) -> Bool,
  rank: fn(CourseId) -> Int?,
  fit: fn([CourseId]) -> Bool,
) -> List<CourseId>? {
  claim if result is some(found) {
    is_complete(catalog, found, at_hand)
      and every id in found { id == course or rank(id) is not none }
  }

  var pending: List<List<CourseId>> = [[course]]
  while pending.pop() is some(chosen) {
    invariant every courses in pending {
      every id in courses { id == course or rank(id) is not none }
    }

    groups = unmet_groups(catalog, chosen, at_hand)
    if catalog.credits_of_courses(chosen) + fewest_credits(catalog, groups) > room
        or not fit(chosen) {
      continue
    }

    // The group with fewest options goes first, so that a dead end shows early.
    tightest = groups.min_by(group => group.count(id => rank(id) is not none))
      else return trimmed(catalog, chosen, at_hand)

    options = tightest
      .filter(id => rank(id) is not none)
      .sorted_by(id => rank(id) else panic("it has a rank"))
    for id in reverse options {
      invariant every courses in pending {
        every it in courses { it == course or rank(it) is not none }
      }

      pending.push(chosen + [id])
    }
  }

  none
}

// No way of meeting these groups takes fewer credits. It spares trying each way to go over a limit.
fn fewest_credits(catalog: Catalog, groups: [List<CourseId>]) -> Int {
  var credits = 0
  for at, group in groups {
    if groups[..at].any(earlier => group.any(id => earlier.has(id))) { continue }
    credits += group.map(id => catalog.courses[id].credits).min() else panic("a group isn't empty")
  }

  credits
}

// A later choice may have met an earlier group too.
fn trimmed(
  catalog: Catalog,
  take chosen: List<CourseId>,
  at_hand: fn(CourseId) -> Bool,
) -> List<CourseId> {
  proved require is_complete(catalog, chosen, at_hand)
  claim is_complete(catalog, result, at_hand)
  claim every id in result { (old chosen).has(id) }

  for at in reverse 1..chosen.size {
    invariant is_complete(catalog, chosen, at_hand)
    invariant every id in chosen { (old chosen).has(id) }

    rest = chosen[..at] + chosen[at + 1..]
    if unmet_groups(catalog, rest, at_hand).is_empty() { chosen = rest }
  }

  chosen
}

spec fn is_complete(catalog: Catalog, chosen: [CourseId], at_hand: fn(CourseId) -> Bool) -> Bool {
  every id in chosen {
    id < catalog.courses.size and every group in catalog.courses[id].corequisites {
      any it in group { at_hand(it) or chosen.has(it) }
    }
  }
}

fn unmet_groups(
  catalog: Catalog,
  chosen: [CourseId],
  at_hand: fn(CourseId) -> Bool,
) -> List<List<CourseId>> {
  claim if result.is_empty() { is_complete(catalog, chosen, at_hand) }

  var unmet = List<List<CourseId>>()
  for course in chosen {
    for group in catalog.courses[course].corequisites {
      if not group.any(id => at_hand(id) or chosen.has(id)) { unmet.push(group) }
    }
  }

  unmet
}
