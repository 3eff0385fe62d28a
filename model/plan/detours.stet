// Takes detours out of a plan. A detour is a prerequisite or a corequisite that's planned just for
// an elective, or for one choice of either, where another would do that needs nothing extra.

part of plan

// The courses that a requirement can't be met without.
fn compulsory_in(catalog: Catalog, requirement: Requirement) -> List<CourseId> {
  if requirement.min_courses == requirement.courses.size { return requirement.courses }

  credits = catalog.credits_of_courses(requirement.courses)
  requirement.courses.filter(id => credits - catalog.courses[id].credits < requirement.min_credits)
}

// What a student has to take whatever they choose.
type Core {
  // The courses that a requirement can't do without, and their sole prerequisites and corequisites.
  compulsory: Set<CourseId>,
  // Those, and each course on any open route to them.
  routes: Set<CourseId>,
}

fn Core.new(
  catalog: Catalog,
  requirements: [Requirement],
  is_passed: [Bool],
  efforts: [Effort],
) -> Core {
  var compulsory = Set<CourseId>()
  for requirement in requirements {
    compulsory.extend(compulsory_in(catalog, requirement).filter(id => efforts[id].is_possible()))
  }

  var pending = compulsory.keys(), core = Core { compulsory, routes: compulsory }
  while pending.pop() is some(course) {
    for group in catalog.courses[course].prerequisites {
      core.follow(course, group, efforts, edit pending)
    }

    if is_passed[course] { continue }
    for group in catalog.courses[course].corequisites {
      core.follow(course, group, efforts, edit pending)
    }
  }

  core
}

// Takes in the open courses of one of this course's groups.
fn Core.follow(
  edit self,
  course: CourseId,
  group: [CourseId],
  efforts: [Effort],
  edit pending: List<CourseId>,
) {
  is_forced = group.size == 1 and @compulsory.has(course)
  for option in group {
    if not efforts[option].is_possible() { continue }
    if is_forced { @compulsory.add(option) }
    if @routes.add(option) { pending.push(option) }
  }
}

// Whether there's no way through the compulsory courses without one of these.
fn Core.needs_one_of(self, catalog: Catalog, is_passed: [Bool], group: [CourseId]) -> Bool {
  if group.any(id => @compulsory.has(id)) { return true }
  if not group.any(id => @routes.has(id)) { return false }

  others = @routes.keys().filter(id => not group.has(id)).sorted()
  taken = in_order_of_taking(catalog, is_passed, others)
  not @compulsory.all(id => taken.has(id))
}

// The same plan without one of its detours, if it has any that can go at no cost to its best case.
fn LinkedDraft.without_a_detour(self, catalog: Catalog, student: Student) -> LinkedDraft? {
  proved require @draft.is_in_step(catalog, student.transcript)
  claim if result is some(shorter) { shorter.is_trim(catalog, student) }

  if @links.is_empty() { return none }

  core = Core(catalog, requirements_of(catalog, student), @draft.is_passed, @draft.efforts)
  var extras = Set<CourseId>()
  for Link { course: choice, needed, .. } in @links {
    if core.compulsory.has(needed) or extras.has(needed) { continue }
    options = @options_beside(catalog, student, choice)
    if not options.any(id => @draft.could_stand_in(catalog, core, id)) { continue }
    extras.add_all(@leading_to(needed).difference(core.compulsory))
  }

  for extra in extras {
    // Several choices may share it, and it only goes with the last of them.
    choices = @following(extra).filter(id => id != extra and not @draft.enrolled.has(id))
    var trial = copy self, has_changed = false
    for choice in reverse choices {
      trial = trial.with_stand_in(catalog, student, core, choice, extra) else continue
      if not trial.draft.steps.has(extra) { return trial }
      has_changed = true
    }

    // A course with corequisites is as easy as its stand-in, which may be better used further down.
    if not has_changed or not catalog.courses[extra].is_corequisite { continue }
    for choice in choices {
      direct = @with_stand_in(catalog, student, core, choice, extra) else continue
      if not direct.draft.steps.has(extra) { return direct }
    }
  }

  none
}

// Whether the course is open and unplanned, with prerequisites and corequisites that the student
// has passed or must take anyway. A lab may also go with the planned lecture that has a choice of
// labs.
fn Draft.could_stand_in(self, catalog: Catalog, core: Core, id: CourseId) -> Bool {
  if @is_covered[id] or not @efforts[id].is_possible() { return false }
  course = catalog.courses[id]
  course.prerequisites.all(group => @meets_anyway(catalog, core, group))
    and course.corequisites.all(group => {
      group.any(option => @is_covered[option] and catalog.share_cluster(option, id))
        or @meets_anyway(catalog, core, group)
    })
}

fn Draft.meets_anyway(self, catalog: Catalog, core: Core, group: [CourseId]) -> Bool {
  group.any(option => @is_passed[option])
    or (group.any(option => @is_covered[option]) and core.needs_one_of(catalog, @is_passed, group))
}

// The courses that could stand in for a planned one and its `extra`, as a heap with the preferred
// one first. Any whose own chain is longer than `terms` is left out.
fn LinkedDraft.stand_ins(
  self,
  catalog: Catalog,
  student: Student,
  core: Core,
  choice: CourseId,
  extra: CourseId,
  terms: Int,
) -> Heap<Elective> {
  // An effort counts repeated failures and cancellations as part of a chain. A best case doesn't.
  repeats = student.times_thwarted_by(
    id => not student.transcript.has_passed(id) and is_put_off_by(student, id)
  )
  longest = terms + repeats
  open_now = Effort.of_chain(1)
  var options = @options_beside(catalog, student, choice).filter(id => {
    // Nobody waits for a course that's blocked just to do without a corequisite.
    if @draft.efforts[choice] == open_now and @draft.efforts[id] == open_now.plus_wait() {
      return false
    }

    chain = @draft.efforts[id].chain() else return false
    chain <= longest and @draft.could_stand_in(catalog, core, id)
  })

  if options.is_empty() { return Heap() }

  // A prerequisite that a requirement depends on isn't planned just for the choice.
  requirements = requirements_of(catalog, student)
  shortfalls = requirements.map(it => @draft.shortfall(catalog, it, without: [choice, extra]))
  options.retain(id => {
    makes_up(catalog, requirements, shortfalls, id)
      and catalog.courses[id].has_corequisites(it => it != extra and @draft.is_covered[it])
  })

  // Among prerequisites that are as easy, a student takes the first that's listed.
  is_prerequisite =
    @links.any(link => link.needed == choice and not catalog.share_cluster(link.course, choice))
  ranked = List.filled_by(options.size, at => {
    elective = @draft.elective(catalog, student, options[at])
    if is_prerequisite { Elective { ..elective, taste_rank: u64(at) } } else { elective }
  })

  Heap.of(ranked, is_preferred)
}

// The courses of a group, or else a requirement, that depends on this choice or on the courses
// that would be dropped with it. Ahead of those come the choices that its own cluster has beside
// it.
fn LinkedDraft.options_beside(
  self,
  catalog: Catalog,
  student: Student,
  choice: CourseId,
) -> List<CourseId> {
  in_cluster = @links
    .filter(link => link.needed == choice and catalog.share_cluster(link.course, choice))
    .flat_map(link => link.groups(catalog))
    .flat_map(group => group)

  leaving = @draft.courses_to_drop(catalog, choice)
  links = @links.filter(link => leaving.has(link.needed) and not leaving.has(link.course))
  groups = links.flat_map(link => link.groups(catalog))
  if groups.first_where(group => group.all(id => leaving.has(id) or not @draft.is_covered[id]))
      is some(group) {
    return in_cluster + group
  }

  for requirement in requirements_of(catalog, student) {
    if not @draft.shortfall(catalog, requirement, without: leaving).is_made_up() {
      return in_cluster + requirement.courses
    }
  }

  // The group's other planned courses can only be reached through this one.
  in_cluster + groups.flat_map(group => group)
}

// The plan with another course in place of `choice`, and a best case that's no longer. It leaves
// out the `extra` prerequisite too, unless some other course is still waiting for that.
fn LinkedDraft.with_stand_in(
  self,
  catalog: Catalog,
  student: Student,
  core: Core,
  choice: CourseId,
  extra: CourseId,
) -> LinkedDraft? {
  proved require @draft.is_in_step(catalog, student.transcript)
  claim if result is some(changed) { changed.is_trim(catalog, student) }

  step = try @draft.steps.get(choice)
  limit = student.cohort.max_credits
  terms = length_by_full_credits(catalog, @steps_with_chains()).fewest_terms(limit)
  var options = @stand_ins(catalog, student, core, choice, extra, terms)
  requirements = requirements_of(catalog, student)
  while options.pop(is_preferred) is some(Elective { course: other, .. }) {
    var trial = copy @draft
    trial.add(other, step.is_elective)
    trial.drop_with_dependents(catalog, student, choice)
    if not could_graduate(catalog, requirements, @draft.is_passed, trial.is_covered) { continue }
    if not @draft.strands_nothing(catalog, student, trial.is_covered) { continue }

    // It goes first, since it may not be the only course that has become spare.
    spare = spare_courses(catalog, requirements, @draft.is_passed, trial.is_covered)
    if trial.steps.has(extra)
        and spare.has(extra)
        and trial.strands_nothing(catalog, student, trial.covered_without([extra])) {
      trial.drop(catalog, student, extra)
    }

    linked = LinkedDraft(catalog, student, trial, first_links: none)
    new_route = linked.leading_to(other).difference(@leading_to(choice))
    if new_route.any(id => is_put_off_by(student, id)) { continue }

    length = length_by_full_credits(catalog, linked.steps_with_chains())
    if length.fewest_terms(limit) <= terms { return linked }
  }

  none
}

// Whether this one course would make up what each of the requirements lacks.
fn makes_up(
  catalog: Catalog,
  requirements: [Requirement],
  shortfalls: [Shortfall],
  course: CourseId,
) -> Bool {
  for at, requirement in requirements {
    var short = copy shortfalls[at]
    if not short.is_made_up() and requirement.lists(course) { short.count(catalog.courses[course]) }
    if not short.is_made_up() { return false }
  }

  true
}
