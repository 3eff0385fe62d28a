fn section_at(times: [(Int, Int)]) -> Section {
  meetings = times.map(((start, end)) => Meeting { start, end })
  Section { name: "1", course: 0, season: 0, capacity: 1, meetings }
}

test "classes clash only if they share a minute" {
  class = section_at([(540, 600), (3420, 3480)])
  expect class.clashes_with(class)
  expect class.clashes_with(section_at([(100, 200), (3479, 3500)]))
  expect class.clashes_with(section_at([(550, 560)]))
  expect not class.clashes_with(section_at([(480, 540), (600, 660)]))
  expect not class.clashes_with(section_at([]))
}

test "a degree is in force until a later catalog of its major replaces it" {
  degrees = [(0, 2030), (1, 2028), (0, 2026)].map(((major, year)) => {
    Degree { major, year, requirements: [] }
  })

  catalog = Catalog { seasons: [], majors: ["art", "law"], courses: [], sections: [], degrees }
  expect catalog.degree_for(0, 2025) is none
  expect catalog.degree_for(0, 2026) == 2
  expect catalog.degree_for(0, 2029) == 2
  expect catalog.degree_for(0, 2030) == 0
  expect catalog.degree_for(0, 9999) == 0
  expect catalog.degree_for(1, 2027) is none
}
