// Picks the electives that meet a requirement.

part of plan

type Elective { effort: Effort, taste_rank: u64, course: CourseId }

// A student prefers the elective with the lower rank.
fn Elective.rank(self) -> (Effort, u64) { (@effort, @taste_rank) }

fn is_preferred(a: Elective, b: Elective) -> Bool { a.rank() < b.rank() }

fn Draft.elective(self, catalog: Catalog, student: Student, course: CourseId) -> Elective {
  taste_rank = student.luck.taste_rank(catalog.courses[course])
  Elective { effort: @efforts[course], taste_rank, course }
}

// How far the latest electives that were planned for their credits went past what was needed, and
// the position of the requirement that they were for.
type Excess { credits: Int = 0, requirement: Size = 0 }

// Plans the easiest of a requirement's courses until it would be met. If they were planned just for
// their credits, it returns how many more those are than were needed.
fn Draft.add_electives(
  edit self,
  catalog: Catalog,
  student: Student,
  requirement: Requirement,
  edit first_links: List<Link>,
) -> Int? {
  proved require @is_in_step(catalog, student.transcript)
  claim @is_in_step(catalog, student.transcript)

  var short = @shortfall(catalog, requirement)
  if short.is_made_up() { return none }
  is_for_credits = short.courses <= 0

  options = requirement.courses.filter_map(course => {
    if @is_covered[course] { none } else { @elective(catalog, student, course) }
  })

  var electives = Heap.of(options, is_preferred)
  while not short.is_made_up() {
    decreases electives.size

    best = electives.pop(is_preferred) else panic("a requirement has enough courses to meet it")
    if short.courses <= 0 and catalog.courses[best.course].credits == 0 { continue }

    // The elective's prerequisites may count toward the requirement too.
    @add(best.course, is_elective: true)
    for id in @add_prerequisites(catalog, student, edit first_links) {
      if requirement.lists(id) { short.count(catalog.courses[id]) }
    }
  }

  if is_for_credits { -short.credits } else { none }
}

// What a requirement would still lack after the plan so far.
type Shortfall { courses: Int, credits: Int }

fn Draft.shortfall(
  self,
  catalog: Catalog,
  requirement: Requirement,
  without: [CourseId] = [],
) -> Shortfall {
  var short = Shortfall { courses: requirement.min_courses, credits: requirement.min_credits }
  for id in requirement.courses {
    if @is_covered[id] and not without.has(id) { short.count(catalog.courses[id]) }
  }

  short
}

fn Shortfall.count(edit self, course: Course) {
  @courses -= 1
  @credits -= course.credits
}

fn Shortfall.is_made_up(self) -> Bool { @courses <= 0 and @credits <= 0 }
