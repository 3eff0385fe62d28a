// Works out which courses a student still means to take, and which of them matter most.

part corequisites, detours, efforts

import graph
import ./catalog { Catalog, Cluster, Course, CourseId, Requirement }
import ./route { covers, in_order_of_taking, keeping_corequisites }
import ./spare {
  covered_courses, could_graduate, has_enough_among, is_enough, is_spare, spare_courses,
}
import ./student { Student }
import ./together { taken_together }
import ./transcript { Term, Transcript, was_passed }

pub data Step {
  course: CourseId,
  // The number of courses in the longest chain of the plan that starts with this one.
  chain: Size = 1,
  // The number of the plan's courses that are waiting directly for this one.
  unlocks: Int = 0,
  is_elective: Bool,
}

// Enough courses to finish a degree and none to spare, with the most urgent first.
pub data Plan {
  steps: List<Step>,
  // The credits that are still needed. The last elective may be worth more than is needed of it.
  credits: Int,
  // The courses that the student has passed, but could graduate without by this plan.
  wasted: List<CourseId> = [],
}

// For each course, whether it's passed or planned.
pub spec fn coverage(catalog: Catalog, past: [Term], planned: [CourseId]) -> [Bool] {
  range_list(0, catalog.courses.size).map(id => was_passed(past, id) or planned.has(id))
}

// Whether a student with these terms behind them could earn the degree by the planned courses, and
// couldn't if any one of those were left out. That second part isn't claimed where a cluster is
// tight, since the choice of corequisite that would be left may not fit in a term.
pub spec fn is_just_enough(
  catalog: Catalog,
  degree: Int,
  max_credits: Int,
  past: [Term],
  planned: [CourseId],
) -> Bool {
  opaque
  if not 0 <= degree < catalog.degrees.size { return false }
  requirements = catalog.degrees[degree].requirements
  is_passed = coverage(catalog, past, [])
  is_covered = coverage(catalog, past, planned)
  is_enough(catalog, requirements, is_passed, is_covered)
    and (is_any_cluster_tight(catalog, max_credits, is_covered) or every course in planned {
      not is_spare(catalog, requirements, is_passed, is_covered, course)
    })
}

// Whether the covered courses of a cluster that has a choice couldn't all be taken in one term.
pub spec fn is_any_cluster_tight(catalog: Catalog, max_credits: Int, is_covered: [Bool]) -> Bool {
  any cluster in catalog.clusters {
    cluster.has_choice
      and not catalog.fit_in_term(cluster.courses.filter(id => covers(is_covered, id)), max_credits)
  }
}

pub spec fn Plan.courses(self) -> [CourseId] { @steps.map(step => step.course) }

pub spec fn Plan.suits(self, catalog: Catalog, student: Student) -> Bool {
  record = student.transcript
  is_just_enough(catalog, record.degree, student.cohort.max_credits, record.terms, @courses())
}

pub fn Plan.has(self, course: CourseId) -> Bool {
  claim result == @courses().has(course)

  @steps.any(step => step.course == course)
}

// How many courses are more urgent. Returns none if the course isn't planned.
pub fn Plan.position_of(self, course: CourseId) -> Int? {
  @steps.find_where(step => step.course == course)
}

// Whether moving to this plan would waste a passed course that the `current` one has a use for.
pub fn Plan.wastes_more_than(self, current: Plan) -> Bool {
  @wasted.any(id => not current.wasted.has(id))
}

// The fewest terms that the plan could take, if each course were passed at the first chance.
pub fn Plan.terms_needed(self, max_credits: Int) -> Int {
  max(@longest_chain(), @terms_of_credits(max_credits))
}

fn Plan.longest_chain(self) -> Size { @steps.first()?.chain else 0 }

// Returns none if the course isn't planned.
pub fn Plan.chain_from(self, course: CourseId) -> Size? {
  @steps.first_where(step => step.course == course)?.chain
}

// Each course counts in full here, since all of its credits have to fit in a term.
pub fn Plan.is_longer_than(self, catalog: Catalog, other: Plan) -> Bool {
  @longest_chain() > other.longest_chain()
    or credits_of(catalog, @steps) > credits_of(catalog, other.steps)
}

// The credits that would still be needed once these of the plan's courses were passed.
pub fn Plan.credits_after(self, catalog: Catalog, passed: [CourseId]) -> Int {
  max(0, @credits - passed.sum(id => Int(catalog.courses[id].credits)))
}

// The fewest terms that the rest of the plan could take, once a term's classes were `passed`.
pub fn Plan.terms_after(self, catalog: Catalog, passed: [CourseId], max_credits: Int) -> Int {
  planned = passed.filter(id => @has(id))
  chain = @steps.filter(step => not planned.has(step.course)).map(step => step.chain).max() else 0
  max(chain, @credits_after(catalog, planned).ceil_div(max_credits))
}

fn credits_of(catalog: Catalog, steps: [Step]) -> Int {
  steps.sum(step => Int(catalog.courses[step.course].credits))
}

// The fewest terms that just these courses could take. As in `is_longer_than`, each counts in full.
fn best_case(catalog: Catalog, steps: [Step], max_credits: Int) -> Int {
  chain = steps.map(step => step.chain).max() else 0
  max(chain, credits_of(catalog, steps).ceil_div(max_credits))
}

pub fn Plan.terms_of_credits(self, max_credits: Int) -> Int { @credits.ceil_div(max_credits) }

// The plan that a student would make from nothing between terms, when no course is blocked.
pub fn outlook(catalog: Catalog, student: Student) -> Plan {
  proved require student.transcript.follows_rules(catalog)
  claim result.suits(catalog, student)

  Plan(catalog, student, [], _ => false)
}

// The student's next plan, once the term that they registered for by this one is on their record.
// They choose afresh, but without a setback they only waste a passed course to save a term.
pub fn Plan.after_term(self, catalog: Catalog, student: Student, had_setback: Bool) -> Plan {
  proved require student.transcript.follows_rules(catalog)
  claim result.suits(catalog, student)

  fresh = outlook(catalog, student)
  if had_setback or not fresh.wastes_more_than(self) { return fresh }

  var draft = Draft(catalog, student, _ => false)
  for step in @steps { draft.add(step.course, step.is_elective) }
  _ = draft.drop_spare_courses(catalog, student, requirements_of(catalog, student))
  draft.relink(catalog, student)

  kept = draft.finish(catalog, student, @wasted)
  limit = student.cohort.max_credits
  if best_case(catalog, fresh.steps, limit) < best_case(catalog, kept.steps, limit) {
    fresh
  } else {
    kept
  }
}

// The plan includes the `enrolled` courses, unless it could do without them. Where there's a
// choice, it avoids a course that `is_blocked` this term.
pub fn Plan.new(
  catalog: Catalog,
  student: Student,
  enrolled: [CourseId],
  is_blocked: fn(CourseId) -> Bool,
) -> Plan {
  proved require student.transcript.follows_rules(catalog)
  claim result.suits(catalog, student)

  var draft = Draft(catalog, student, is_blocked)
  draft.enrolled = enrolled

  // What's compulsory goes in first, so that it can count toward the choices.
  requirements = requirements_of(catalog, student)
  for requirement in requirements {
    if requirement.min_courses < requirement.courses.size { continue }
    for id in requirement.courses { draft.add(id, is_elective: false) }
  }

  for id in enrolled { draft.add(id, is_elective: true) }
  _ = draft.add_prerequisites(catalog, student)
  for at, requirement in requirements {
    if draft.add_electives(catalog, student, requirement) is some(credits) {
      draft.excess = Excess { credits, requirement: at }
    }
  }

  // So far, each course has been planned after prerequisites that have an earlier place.
  draft.links.sort_by(link => place_of(catalog, draft.efforts, link.course))
  draft.links.reverse()

  // A course that they already have a seat in is no wait, however little room they have left.
  for id in enrolled { draft.efforts[id] = own_effort(student, id) }
  var spare = draft.drop_spare_courses(catalog, student, requirements)
  if draft.has_late_link(catalog, student) { draft.relink(catalog, student) }
  while draft.without_a_detour(catalog, student) is some(shorter) {
    decreases draft.steps.size

    draft = shorter
    spare = draft.drop_spare_courses(catalog, student, requirements)
  }

  draft.finish(catalog, student, draft.wasted_among(catalog, student, spare))
}

fn requirements_of(catalog: Catalog, student: Student) -> [Requirement] {
  catalog.degrees[student.transcript.degree].requirements
}

type Draft {
  efforts: List<Int>,
  is_passed: List<Bool>,
  // For each course, whether it's passed or planned.
  is_covered: List<Bool>,
  steps: Map<CourseId, Step> = Map(),
  // Planned courses whose prerequisites haven't been planned yet.
  pending: List<CourseId> = [],
  links: List<Link> = [],
  // The student's classes this term, which have their corequisites.
  enrolled: List<CourseId> = [],
  excess: Excess = Excess {},
}

// A planned course, and the planned prerequisite or corequisite that it has `needed`.
type Link { course: CourseId, needed: CourseId, is_corequisite: Bool }

// How far the latest electives that were planned for their credits went past what was needed, and
// the position of the requirement that they were for.
type Excess { credits: Int = 0, requirement: Size = 0 }

// Whether `is_covered` agrees with the transcript and the steps, of which none is already passed.
spec fn Draft.is_in_step(self, catalog: Catalog, transcript: Transcript) -> Bool {
  @is_covered.size == catalog.courses.size
    and @is_passed.size == catalog.courses.size
    and (every id, is_in in @is_passed { is_in == was_passed(transcript.terms, id) })
    and (every id, is_in in @is_covered {
      is_in == (was_passed(transcript.terms, id) or @steps.has(id))
    })
    and every id, step in @steps {
      step.course == id and id < catalog.courses.size and not was_passed(transcript.terms, id)
    }
}

spec fn Draft.has_none_to_spare(self, catalog: Catalog, student: Student) -> Bool {
  degree = catalog.degrees.get(student.transcript.degree) else return false
  is_any_cluster_tight(catalog, student.cohort.max_credits, @is_covered) or every id, _ in @steps {
    not is_spare(catalog, degree.requirements, @is_passed, @is_covered, id)
  }
}

fn Draft.new(catalog: Catalog, student: Student, is_blocked: fn(CourseId) -> Bool) -> Draft {
  proved require student.transcript.follows_rules(catalog)
  claim result.is_in_step(catalog, student.transcript) and result.steps.is_empty()

  Draft {
    efforts: efforts(catalog, student, id => own_effort(student, id), is_blocked),
    is_passed: student.transcript.is_passed,
    is_covered: student.transcript.is_passed,
  }
}

fn Draft.finish(self, catalog: Catalog, student: Student, wasted: [CourseId]) -> Plan {
  proved require @is_in_step(catalog, student.transcript) and @has_none_to_spare(catalog, student)
  claim result.suits(catalog, student)

  // That a draft has enough courses isn't proved, so it's checked.
  if not could_graduate(catalog, requirements_of(catalog, student), @is_passed, @is_covered) {
    panic("a plan is enough to graduate")
  }

  steps = @ranked(catalog)
  prove coverage(catalog, student.transcript.terms, []) == @is_passed
  prove coverage(catalog, student.transcript.terms, steps.map(step => step.course)) == @is_covered
  credits = credits_of(catalog, steps) - @excess.credits
  Plan { steps, credits, wasted }
}

fn Draft.add(edit self, course: CourseId, is_elective: Bool) {
  if @is_covered[course] { return }
  @is_covered[course] = true
  @steps[course] = Step { course, is_elective }
  @pending.push(course)
}

fn Draft.drop(edit self, catalog: Catalog, student: Student, course: CourseId) {
  proved require @is_in_step(catalog, student.transcript)
  proved require not was_passed(student.transcript.terms, course)
  claim @is_in_step(catalog, student.transcript)

  @is_covered[course] = false
  @steps.retain((id, _) => id != course)
  if requirements_of(catalog, student)[@excess.requirement].lists(course) {
    @excess.credits = max(0, @excess.credits - catalog.courses[course].credits)
  }
}

// Returns the courses that were pending, along with the prerequisites and corequisites that it
// planned for them.
fn Draft.add_prerequisites(edit self, catalog: Catalog, student: Student) -> List<CourseId> {
  proved require @is_in_step(catalog, student.transcript)
  claim @is_in_step(catalog, student.transcript)

  var finished = List<CourseId>()
  while @pending.pop() is some(course) {
    finished.push(course)
    for group in catalog.courses[course].prerequisites {
      if group.any(option => student.transcript.has_passed(option)) { continue }
      planned = group.filter(option => {
        @is_covered[option]
          and place_of(catalog, @efforts, option) < place_of(catalog, @efforts, course)
      })

      option = easiest(if planned.is_empty() { group } else { planned }, @efforts)
      @add(option, @steps[course].is_elective)
      @links.push(Link { course, needed: option, is_corequisite: false })
    }

    for option in @corequisites_for(catalog, student, course) {
      @add(option, @steps[course].is_elective)
      @links.push(Link { course, needed: option, is_corequisite: true })
    }
  }

  finished
}

type Elective { effort: Int, taste_rank: u64, course: CourseId }

// A student prefers the elective with the lower rank.
fn Elective.rank(self) -> (Int, u64) { (@effort, @taste_rank) }

fn is_preferred(a: Elective, b: Elective) -> Bool { a.rank() < b.rank() }

fn Draft.elective(self, catalog: Catalog, student: Student, course: CourseId) -> Elective {
  taste_rank = student.luck.taste_rank(catalog.courses[course])
  Elective { effort: @efforts[course], taste_rank, course }
}

// Plans the easiest of a requirement's courses until it would be met. If they were planned just for
// their credits, it returns how many more those are than were needed.
fn Draft.add_electives(
  edit self,
  catalog: Catalog,
  student: Student,
  requirement: Requirement,
) -> Int? {
  proved require @is_in_step(catalog, student.transcript)
  claim @is_in_step(catalog, student.transcript)

  var short = @shortfall(catalog, requirement)
  if short.is_made_up() { return none }
  is_for_credits = short.courses <= 0

  options = requirement.courses.filter_map(course => {
    if @is_covered[course] { none } else { @elective(catalog, student, course) }
  })

  var electives = Heap.of(options, is_preferred)
  while not short.is_made_up() {
    decreases electives.size

    best = electives.pop(is_preferred) else panic("a requirement has enough courses to meet it")
    if short.courses <= 0 and catalog.courses[best.course].credits == 0 { continue }

    // The elective's prerequisites may count toward the requirement too.
    @add(best.course, is_elective: true)
    for id in @add_prerequisites(catalog, student) {
      if requirement.lists(id) { short.count(catalog.courses[id]) }
    }
  }

  if is_for_credits { -short.credits } else { none }
}

// What a requirement would still lack after the plan so far.
type Shortfall { courses: Int, credits: Int }

fn Draft.shortfall(
  self,
  catalog: Catalog,
  requirement: Requirement,
  without: [CourseId] = [],
) -> Shortfall {
  var short = Shortfall { courses: requirement.min_courses, credits: requirement.min_credits }
  for id in requirement.courses {
    if @is_covered[id] and not without.has(id) { short.count(catalog.courses[id]) }
  }

  short
}

fn Shortfall.count(edit self, course: Course) {
  @courses -= 1
  @credits -= course.credits
}

fn Shortfall.is_made_up(self) -> Bool { @courses <= 0 and @credits <= 0 }

// A later choice can make an earlier one needless. Spare courses go one at a time, the least
// preferred first, since dropping one may make another needed, or leave its prerequisites spare.
// Returns the spare courses that are left, which are ones that the student has already passed.
fn Draft.drop_spare_courses(
  edit self,
  catalog: Catalog,
  student: Student,
  requirements: [Requirement],
) -> List<CourseId> {
  proved require @is_in_step(catalog, student.transcript)
  claim @is_in_step(catalog, student.transcript)
  claim is_any_cluster_tight(catalog, student.cohort.max_credits, @is_covered)
    or every id, _ in @steps {
      not is_spare(catalog, requirements, @is_passed, @is_covered, id)
    }

  planned = @steps.size
  var spare = spare_courses(catalog, requirements, @is_passed, @is_covered)
  loop {
    decreases @steps.size

    var options = spare.filter(id => @steps.has(id)) + @spare_in_clusters(catalog, requirements)
    if has_tight_cluster(catalog, student.cohort.max_credits, @is_covered) {
      options.retain(id => {
        @strands_nothing(catalog, student, @covered_without(@with_partners(catalog, id)))
      })
    }

    worst = options.max_by(id => @elective(catalog, student, id).rank()) else break
    @drop_with_partners(catalog, student, worst)
    spare = spare_courses(catalog, requirements, @is_passed, @is_covered)
  }

  if @steps.size < planned { @relink(catalog, student) }
  spare.filter(id => @is_passed[id])
}

// How soon each course could be finished by way of the planned courses alone, on the scale of
// efforts. Failures make no difference to that. Returns none if no group has two planned courses to
// compare.
fn Draft.finishing_times(self, catalog: Catalog, student: Student) -> List<Int>? {
  has_choice = @steps.any((id, _) => {
    course = catalog.courses[id]
    course.prerequisites.any(group => @has_choice_in(group))
      or course.corequisites.any(group => @has_choice_in(group))
  })

  if not has_choice { return none }
  efforts(
    catalog,
    student,
    id => if @is_covered[id] { course_effort } else { none },
    id => has_wait(@efforts[id]),
  )
}

fn Draft.has_choice_in(self, group: [CourseId]) -> Bool {
  group.count(id => @is_covered[id]) > 1 and not group.any(id => @is_passed[id])
}

// A course is linked as soon as it's planned, and a later choice may meet the same group sooner.
fn Draft.has_late_link(self, catalog: Catalog, student: Student) -> Bool {
  times = @finishing_times(catalog, student) else return false
  @links.any(link => link.groups(catalog).any(group => {
    @has_choice_in(group) and group.any(id => times[id] < times[link.needed])
  }))
}

// Works out afresh which of the planned courses each one is waiting for.
fn Draft.relink(edit self, catalog: Catalog, student: Student) {
  proved require @is_in_step(catalog, student.transcript)
  claim @is_in_step(catalog, student.transcript)

  @links.clear()
  times = @finishing_times(catalog, student) else @efforts
  stages = in_order_of_taking(catalog, @is_passed, covered_courses(@is_covered))
  for course in reverse stages.keys() {
    if not @steps.has(course) { continue }
    for group in catalog.courses[course].prerequisites {
      @link(times, course, group, is_corequisite: false)
    }

    for group in catalog.courses[course].corequisites {
      @link(times, course, group, is_corequisite: true)
    }
  }
}

// Links a course to the one of a group that could be finished soonest, and then to the easiest,
// unless one has been passed.
fn Draft.link(edit self, times: [Int], course: CourseId, group: [CourseId], is_corequisite: Bool) {
  if group.any(id => @is_passed[id]) { return }
  needed = group.filter(id => @is_covered[id]).min_by(id => (times[id], @efforts[id]))
    else panic("a plan has the prerequisites and corequisites of its courses")
  if not @steps[course].is_elective { @steps[needed].is_elective = false }
  @links.push(Link { course, needed, is_corequisite })
}

// The steps, with their chains and what they unlock. A corequisite adds no term to a chain.
fn Draft.linked_steps(self) -> List<Step> {
  proved require every id, step in @steps { step.course == id }
  claim every step in result { @steps.has(step.course) }
  claim every id, _ in @steps {
    any step in result { step.course == id }
  }

  var steps = copy @steps
  for link in @links {
    if not link.is_corequisite { steps[link.needed].unlocks += 1 }
  }

  // The links of later courses are first, so one pass settles all but a cluster.
  var is_settled = false
  while not is_settled {
    is_settled = true
    for link in @links {
      chain = steps[link.course].chain + Int(not link.is_corequisite)
      edit step = steps[link.needed]
      if chain <= step.chain { continue }
      step.chain = chain
      is_settled = false
    }
  }

  steps.values()
}

fn Draft.ranked(self, catalog: Catalog) -> List<Step> {
  proved require every id, step in @steps { step.course == id }
  claim every step in result { @steps.has(step.course) }
  claim every id, _ in @steps {
    any step in result { step.course == id }
  }

  // Among equals, a course that's offered in fewer seasons can't wait as well.
  var steps = @linked_steps()
  steps.sort_by(step => {
    (-step.chain, -step.unlocks, step.is_elective, catalog.season_count(step.course))
  })

  // A corequisite that would come later moves up to just after the course that needs it.
  if @links.any(link => link.is_corequisite) {
    var places = Map<CourseId, Int>()
    for at, step in steps {
      for id in @going_with(step.course) { _ = places.get_or_insert(id, at) }
    }

    steps.sort_by(step => places[step.course])
  }

  steps
}
