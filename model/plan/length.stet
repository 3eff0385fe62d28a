// Measures how long a plan is. Its credits can be counted in two ways, since the last elective may
// be worth more than is needed of it.
// - A forecast counts the needed credits, as the student may yet find a smaller elective.
// - A comparison of two plans counts full credits, as all of a course has to fit in a term.

part of plan

// The number of courses in a plan's longest chain, and its credits.
pub data Length { chain: Size, credits: Int }

// The best case, which is that each course is passed at the first chance, at a full load.
pub fn Length.fewest_terms(self, max_credits: Int) -> Int {
  max(@chain, @terms_for_credits(max_credits))
}

pub fn Length.terms_for_credits(self, max_credits: Int) -> Int { @credits.ceil_div(max_credits) }

// Whether it's longer in either way.
pub fn Length.exceeds(self, other: Length) -> Bool {
  @chain > other.chain or @credits > other.credits
}

pub fn Plan.length_by_needed_credits(self) -> Length {
  Length { chain: longest_chain(@steps), credits: @needed_credits }
}

// What would be left of the plan once these courses were passed, without planning again.
pub fn Plan.length_by_needed_credits_after(self, catalog: Catalog, passed: [CourseId]) -> Length {
  earned = catalog.credits_of_courses(passed.filter(id => @has(id)))
  Length {
    chain: longest_chain(@steps.filter(step => not passed.has(step.course))),
    credits: max(0, @needed_credits - earned),
  }
}

pub fn length_by_full_credits(catalog: Catalog, steps: [Step]) -> Length {
  Length { chain: longest_chain(steps), credits: full_credits_of_steps(catalog, steps) }
}

fn longest_chain(steps: [Step]) -> Size { steps.max_by(step => step.chain)?.chain else 0 }

fn full_credits_of_steps(catalog: Catalog, steps: [Step]) -> Int {
  steps.sum(step => Int(catalog.courses[step.course].credits))
}
