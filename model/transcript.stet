// One student's record, and the rules that it always follows.

import ./catalog { Catalog, CourseId, DegreeId, MajorId, Requirement, SectionId, meet_together }

pub data Term {
  degree: DegreeId,
  sections: List<SectionId>,
  passed: List<CourseId>,
  // This differs from `degree` if the student changed major at the end of the term.
  next_degree: DegreeId,
}

pub type Transcript {
  pub readonly catalog_year: Int,
  pub readonly degree: DegreeId,
  pub readonly terms: List<Term>,
  pub readonly is_graduated: Bool,
  // For each course, whether one of the terms passed it.
  pub readonly is_passed: List<Bool>,
}

pub spec fn was_passed(terms: [Term], course: Int) -> Bool {
  any term in terms { term.passed.has(course) }
}

// Whether a student with these terms behind them may take this section.
pub spec fn may_take(catalog: Catalog, past: [Term], section: Int) -> Bool {
  if not 0 <= section < catalog.sections.size { return false }
  course = catalog.sections[section].course
  course < catalog.courses.size
    and not was_passed(past, course)
    and every group in catalog.courses[course].prerequisites {
      any option in group { was_passed(past, option) }
    }
}

// Whether these are sections of different courses that never meet at the same time.
pub spec fn go_together(catalog: Catalog, a: Int, b: Int) -> Bool {
  0 <= a < catalog.sections.size
    and 0 <= b < catalog.sections.size
    and catalog.sections[a].course != catalog.sections[b].course
    and not meet_together(catalog.sections[a], catalog.sections[b])
}

pub spec fn is_legal_schedule(catalog: Catalog, past: [Term], sections: [SectionId]) -> Bool {
  every i, section in sections {
    may_take(catalog, past, section)
      and every j in 0..i { go_together(catalog, sections[j], section) }
  }
}

// Whether each group of each class's corequisites has a course that was passed in one of the past
// terms, or is another of these classes.
pub spec fn have_corequisites(catalog: Catalog, past: [Term], sections: [SectionId]) -> Bool {
  every id in sections {
    id < catalog.sections.size
      and catalog.sections[id].course < catalog.courses.size
      and every group in catalog.courses[catalog.sections[id].course].corequisites {
        any option in group {
          was_passed(past, option) or has_class_of(catalog, sections, option)
        }
      }
  }
}

pub spec fn has_class_of(catalog: Catalog, sections: [SectionId], course: Int) -> Bool {
  any id in sections {
    id < catalog.sections.size and catalog.sections[id].course == course
  }
}

pub spec fn are_taught_in(catalog: Catalog, courses: [CourseId], sections: [SectionId]) -> Bool {
  every course in courses {
    any section in sections {
      section < catalog.sections.size and catalog.sections[section].course == course
    }
  }
}

// The credits of those of these courses that were passed, however often each was taken.
pub spec fn credits_from(catalog: Catalog, terms: [Term], courses: [Int]) -> Int {
  courses.sum(course => {
    if 0 <= course < catalog.courses.size and was_passed(terms, course) {
      Int(catalog.courses[course].credits)
    } else {
      0
    }
  })
}

pub spec fn is_met(catalog: Catalog, terms: [Term], requirement: Requirement) -> Bool {
  requirement.courses.count(course => was_passed(terms, course)) >= requirement.min_courses
    and credits_from(catalog, terms, requirement.courses) >= requirement.min_credits
}

pub spec fn is_earned(catalog: Catalog, terms: [Term], degree: Int) -> Bool {
  0 <= degree < catalog.degrees.size and every requirement in catalog.degrees[degree].requirements {
    is_met(catalog, terms, requirement)
  }
}

// The rules for one term, given the terms before it.
pub spec fn is_legal_term(
  catalog: Catalog,
  year: Int,
  past: [Term],
  term: Term,
  graduates: Bool,
) -> Bool {
  is_legal_schedule(catalog, past, term.sections)
    and have_corequisites(catalog, past, term.sections)
    and are_taught_in(catalog, term.passed, term.sections)
    and catalog.is_in_force(term.degree, year)
    and catalog.is_in_force(term.next_degree, year)
    and (past.size == 0 or past[past.size - 1].next_degree == term.degree)
    and graduates == is_earned(catalog, past + [term], term.next_degree)
    // Nobody loses a finished degree by changing major.
    and (term.next_degree == term.degree or not is_earned(catalog, past + [term], term.degree))
}

spec fn Transcript.is_up_to_date(self) -> Bool {
  every course, is_passed in @is_passed { is_passed == was_passed(@terms, course) }
}

pub spec fn Transcript.follows_rules(self, catalog: Catalog) -> Bool {
  @is_passed.size == catalog.courses.size
    and @is_up_to_date()
    and catalog.is_in_force(@degree, @catalog_year)
    and (if @terms.last() is some(last) { last.next_degree == @degree } else { not @is_graduated })
    and every i, term in @terms {
      is_legal_term(
        catalog,
        @catalog_year,
        @terms[..i],
        term,
        @is_graduated and i == @terms.size - 1,
      )
    }
}

pub spec fn Transcript.first_degree(self) -> DegreeId {
  if @terms.is_empty() { @degree } else { @terms[0].degree }
}

// Returns none if the major has no catalog for that year.
pub fn Transcript.start(catalog: Catalog, major: MajorId, catalog_year: Int) -> Transcript? {
  claim if result is some(started) {
    started.follows_rules(catalog)
      and started.terms.is_empty()
      and started.catalog_year == catalog_year
      and catalog.degrees[started.degree].major == major
  }

  Transcript {
    catalog_year,
    degree: try catalog.degree_for(major, catalog_year),
    terms: [],
    is_graduated: false,
    is_passed: List.filled(catalog.courses.size, false),
  }
}

pub fn Transcript.has_passed(self, course: CourseId) -> Bool { @is_passed[course] }

// The same as `has_passed`, but slower. It takes any number, so a claim can ask it of every course.
pub fn Transcript.lists_as_passed(self, course: CourseId) -> Bool {
  claim result == was_passed(@terms, course)

  @terms.any(term => term.passed.has(course))
}

// Whether the student has this course's prerequisites, and hasn't passed it yet.
pub fn Transcript.is_eligible(self, catalog: Catalog, course: CourseId) -> Bool {
  proved require @follows_rules(catalog)
  claim if result {
    every id, section in catalog.sections {
      if section.course == course { may_take(catalog, @terms, id) }
    }
  }

  if @is_passed[course] { return false }
  for group in catalog.courses[course].prerequisites {
    if not group.any(option => @is_passed[option]) { return false }
  }

  true
}

pub fn Transcript.credits(self, catalog: Catalog) -> Int {
  proved require @follows_rules(catalog)
  claim result == credits_from(catalog, @terms, range_list(0, catalog.courses.size))

  var credits = 0
  for id, course in catalog.courses {
    if @is_passed[id] { credits += course.credits }
  }

  credits
}

// Records a term, and graduates the student if it completes their degree. If it doesn't, they move
// to `new_major`, as long as that has a catalog for their year.
pub fn Transcript.add_term(
  edit self,
  catalog: Catalog,
  sections: [SectionId],
  passed: [CourseId],
  new_major: MajorId?,
) {
  proved require @follows_rules(catalog) and not @is_graduated
  proved require is_legal_schedule(catalog, @terms, sections)
  proved require have_corequisites(catalog, @terms, sections)
  proved require are_taught_in(catalog, passed, sections)
  claim @follows_rules(catalog) and @catalog_year == old @catalog_year
  claim @terms
    == old @terms + [Term { degree: old @degree, sections, passed, next_degree: @degree }]

  for at, id in passed {
    invariant @is_passed.size == catalog.courses.size
    invariant every course, is_passed in @is_passed {
      is_passed == (was_passed(@terms, course) or passed[..at].has(course))
    }

    @is_passed[id] = true
  }

  @terms.push(Term { degree: @degree, sections, passed, next_degree: @degree })
  @is_graduated = @has_earned(catalog, @degree)
  if @is_graduated { return }

  major = new_major else return
  @degree = catalog.degree_for(major, @catalog_year) else return
  @terms[@terms.size - 1].next_degree = @degree
  @is_graduated = @has_earned(catalog, @degree)
}

fn Transcript.has_earned(self, catalog: Catalog, degree: DegreeId) -> Bool {
  proved require @is_up_to_date()
  claim result == is_earned(catalog, @terms, degree)

  for requirement in catalog.degrees[degree].requirements {
    if not @meets(catalog, requirement) { return false }
  }

  true
}

fn Transcript.meets(self, catalog: Catalog, requirement: Requirement) -> Bool {
  proved require @is_up_to_date()
  claim result == is_met(catalog, @terms, requirement)

  var courses = 0, credits = 0
  for id in requirement.courses {
    if @is_passed[id] {
      courses += 1
      credits += catalog.courses[id].credits
    }
  }

  courses >= requirement.min_courses and credits >= requirement.min_credits
}
