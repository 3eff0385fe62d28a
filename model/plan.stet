// Works out which courses a student still means to take, and which of them matter most.
//
// A plan is made in three stages. A Draft gathers courses. A LinkedDraft has none to spare, and
// knows which is waiting for which. Once its detours are out, it's ranked, and that's the Plan.

part plan/draft, plan/efforts, plan/electives, plan/adding_corequisites
part plan/dropping, plan/dropping_corequisites
part plan/links, plan/detours, plan/ranking, plan/length

import graph
import ./catalog { Catalog, Cluster, Course, CourseId, Requirement }
import ./corequisite_search { taken_together }
import ./effort { Effort, no_effort, unknown_effort }
import ./route { covers, in_order_of_taking, keeping_corequisites }
import ./spare {
  covered_courses, could_graduate, has_enough_among, is_enough, is_spare, spare_courses,
}
import ./student { Student }
import ./transcript { Term, Transcript, was_passed }

pub data Step {
  course: CourseId,
  // The number of courses in the longest chain of the plan that starts with this one.
  chain: Size = 1,
  // The number of the plan's courses that are waiting directly for this one.
  unlocks: Int = 0,
  is_elective: Bool,
}

// Enough courses to finish a degree and none to spare, with the most urgent first.
pub data Plan {
  steps: List<Step>,
  // The credits that are still needed. The last elective may be worth more than is needed of it.
  needed_credits: Int,
  // The courses that the student has passed, but could graduate without by this plan.
  wasted: List<CourseId> = [],
}

// For each course, whether it's passed or planned.
pub spec fn coverage(catalog: Catalog, past: [Term], planned: [CourseId]) -> [Bool] {
  range_list(0, catalog.courses.size).map(id => was_passed(past, id) or planned.has(id))
}

// Whether a student with these terms behind them could earn the degree by the planned courses, and
// couldn't if any one of those were left out. That second part isn't claimed where a cluster is
// tight, since the choice of corequisite that would be left may not fit in a term.
pub spec fn is_just_enough(
  catalog: Catalog,
  degree: Int,
  max_credits: Int,
  past: [Term],
  planned: [CourseId],
) -> Bool {
  opaque
  if not 0 <= degree < catalog.degrees.size { return false }
  requirements = catalog.degrees[degree].requirements
  is_passed = coverage(catalog, past, [])
  is_covered = coverage(catalog, past, planned)
  is_enough(catalog, requirements, is_passed, is_covered)
    and (is_any_cluster_tight(catalog, max_credits, is_covered) or every course in planned {
      not is_spare(catalog, requirements, is_passed, is_covered, course)
    })
}

// Whether the covered courses of a cluster that has a choice couldn't all be taken in one term.
pub spec fn is_any_cluster_tight(catalog: Catalog, max_credits: Int, is_covered: [Bool]) -> Bool {
  any cluster in catalog.clusters {
    cluster.has_choice
      and not catalog.fit_in_term(cluster.courses.filter(id => covers(is_covered, id)), max_credits)
  }
}

pub spec fn Plan.courses(self) -> [CourseId] { @steps.map(step => step.course) }

pub spec fn Plan.suits(self, catalog: Catalog, student: Student) -> Bool {
  record = student.transcript
  is_just_enough(catalog, record.degree, student.cohort.max_credits, record.terms, @courses())
}

pub fn Plan.has(self, course: CourseId) -> Bool {
  claim result == @courses().has(course)

  @steps.any(step => step.course == course)
}

// How many courses are more urgent. Returns none if the course isn't planned.
pub fn Plan.position_of(self, course: CourseId) -> Int? {
  @steps.find_where(step => step.course == course)
}

// Whether moving to this plan would waste a passed course that the `current` one has a use for.
pub fn Plan.wastes_more_than(self, current: Plan) -> Bool {
  @wasted.any(id => not current.wasted.has(id))
}

// Returns none if the course isn't planned.
pub fn Plan.chain_from(self, course: CourseId) -> Size? {
  @steps.first_where(step => step.course == course)?.chain
}

// The plan that a student would make from nothing between terms, when no course is blocked.
pub fn outlook(catalog: Catalog, student: Student) -> Plan {
  proved require student.transcript.follows_rules(catalog)
  claim result.suits(catalog, student)

  Plan(catalog, student, [], _ => false)
}

// The student's next plan, once the term that they registered for by this one is on their record.
// They choose afresh, but without a setback they only waste a passed course to save a term.
pub fn Plan.after_term(self, catalog: Catalog, student: Student, had_setback: Bool) -> Plan {
  proved require student.transcript.follows_rules(catalog)
  claim result.suits(catalog, student)

  fresh = outlook(catalog, student)
  if had_setback or not fresh.wastes_more_than(self) { return fresh }

  var draft = Draft(catalog, student, _ => false)
  for step in @steps { draft.add(step.course, step.is_elective) }
  kept = LinkedDraft(catalog, student, draft, first_links: none).finish(catalog, student, @wasted)

  limit = student.cohort.max_credits
  fresh_terms = length_by_full_credits(catalog, fresh.steps).fewest_terms(limit)
  kept_terms = length_by_full_credits(catalog, kept.steps).fewest_terms(limit)
  if fresh_terms < kept_terms { fresh } else { kept }
}

// The plan includes the `enrolled` courses, unless it could do without them. Where there's a
// choice, it avoids a course that `is_blocked` this term.
pub fn Plan.new(
  catalog: Catalog,
  student: Student,
  enrolled: [CourseId],
  is_blocked: fn(CourseId) -> Bool,
) -> Plan {
  proved require student.transcript.follows_rules(catalog)
  claim result.suits(catalog, student)

  var draft = Draft(catalog, student, is_blocked)
  first_links = draft.fill(catalog, student, enrolled)
  var linked = LinkedDraft(catalog, student, draft, first_links)
  while linked.without_a_detour(catalog, student) is some(shorter) {
    decreases linked.draft.steps.size

    linked = shorter
  }

  linked.finish(catalog, student, linked.draft.wasted_among(catalog, student, linked.spare))
}

fn requirements_of(catalog: Catalog, student: Student) -> [Requirement] {
  catalog.degrees[student.transcript.degree].requirements
}

fn LinkedDraft.finish(self, catalog: Catalog, student: Student, wasted: [CourseId]) -> Plan {
  proved require @is_trim(catalog, student)
  claim result.suits(catalog, student)

  // That a draft has enough courses isn't proved, so it's checked.
  if not could_graduate(
    catalog,
    requirements_of(catalog, student),
    @draft.is_passed,
    @draft.is_covered,
  ) {
    panic("a plan is enough to graduate")
  }

  steps = @ranked(catalog)
  prove coverage(catalog, student.transcript.terms, []) == @draft.is_passed
  prove coverage(catalog, student.transcript.terms, steps.map(step => step.course))
    == @draft.is_covered
  Plan {
    steps,
    needed_credits: full_credits_of_steps(catalog, steps) - @draft.excess.credits,
    wasted,
  }
}
