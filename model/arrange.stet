// Searches for one section of each of several courses, so that no two of them clash.

import ./catalog { Catalog, Meeting, SectionId }

// The search always finishes for this many courses. For more, it stops after `most_tries` sections.
const most_exact = 8
const most_tries = 1000

// `options` has the sections that would do for each course, with the favorite first. The result is
// in no special order.
pub fn arrangement(catalog: Catalog, options: [List<SectionId>]) -> List<SectionId>? {
  var search = Search { is_exact: options.size <= most_exact }
  search.arrange(catalog, options)
}

type Search {
  is_exact: Bool,
  tries: Int = 0,
  // The sections that were left, each time that they led nowhere. Many choices leave the same ones,
  // such as two sections at one hour, or two courses that trade hours.
  dead_ends: Set<List<SectionId>> = Set(),
}

fn Search.arrange(edit self, catalog: Catalog, options: [List<SectionId>]) -> List<SectionId>? {
  tightest = options.find_min_by(sections => sections.size) else return some([])
  if options[tightest].is_empty() { return none }

  left = options.flat_map(sections => sections)
  if @dead_ends.has(left) or has_too_few_hours(catalog, options) { return none }

  others = options[..tightest] + options[tightest + 1..]
  for id in options[tightest] {
    if not @is_exact and @tries == most_tries { return none }
    @tries += 1

    section = catalog.sections[id]
    fitting = others.map(ids => ids.filter(it => not catalog.sections[it].clashes_with(section)))
    if @arrange(catalog, fitting) is some(found) { return found + [id] }
  }

  @dead_ends.add(left)
  none
}

// Whether some of the courses outnumber the times at which their first meetings could be. It spares
// trying each way to fit eight courses into seven hours.
fn has_too_few_hours(catalog: Catalog, options: [List<SectionId>]) -> Bool {
  var meetings = List<Meeting>(), courses = 0
  for ids in options.sorted_by(sections => sections.size) {
    if ids.any(id => catalog.sections[id].meetings.is_empty()) { continue }
    courses += 1
    for id in ids { meetings.push_unique(catalog.sections[id].meetings[0]) }
    meetings.sort_by(meeting => meeting.end)
    if most_in_turn(meetings) < courses { return true }
  }

  false
}

// The most of these meetings that one person could attend. They're in order of their ends.
fn most_in_turn(meetings: [Meeting]) -> Int {
  var count = 0, free_from = 0
  for meeting in meetings {
    if meeting.start < free_from { continue }
    count += 1
    free_from = meeting.end
  }

  count
}
