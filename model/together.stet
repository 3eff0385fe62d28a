// Searches for the corequisites that a student could take along with a course.

import ./catalog { Catalog, CourseId }

// The course, and then one from each group of corequisites that it or those still need. A group
// that has a course `at_hand` needs no other. An option with a lower `rank` is tried sooner, and
// one with none is never tried. If some courses don't `fit` together, neither may any more.
pub fn taken_together(
  catalog: Catalog,
  course: CourseId,
  at_hand: fn(CourseId) -> Bool,
  rank: fn(CourseId) -> Int?,
  fit: fn([CourseId]) -> Bool,
) -> List<CourseId>? {
  var pending: List<List<CourseId>> = [[course]]
  while pending.pop() is some(chosen) {
    if not fit(chosen) { continue }

    groups = unmet_groups(catalog, chosen, at_hand).map(group => {
      group.filter_map(id => rank(id).map(place => (place, id))).sorted_by(option => option.0)
    })

    // The group with fewest options goes first, so that a dead end shows early.
    tightest = groups.min_by(options => options.size) else return trimmed(catalog, chosen, at_hand)
    for (_, id) in reverse tightest { pending.push(chosen + [id]) }
  }

  none
}

// A later choice may have met an earlier group too.
fn trimmed(
  catalog: Catalog,
  take chosen: List<CourseId>,
  at_hand: fn(CourseId) -> Bool,
) -> List<CourseId> {
  for at in reverse 1..chosen.size {
    rest = chosen[..at] + chosen[at + 1..]
    if unmet_groups(catalog, rest, at_hand).is_empty() { chosen = rest }
  }

  chosen
}

fn unmet_groups(
  catalog: Catalog,
  chosen: [CourseId],
  at_hand: fn(CourseId) -> Bool,
) -> List<List<CourseId>> {
  chosen.flat_map(course => {
    catalog.courses[course].corequisites.filter(group => {
      not group.any(id => at_hand(id) or chosen.has(id))
    })
  })
}
