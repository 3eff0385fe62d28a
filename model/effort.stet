// How hard a course is for a student to reach.

// Efforts are ordered by how many of the route's courses are closed to the student, then by the
// length of its chain, and then by whether it starts with a wait. So nobody takes a longer route to
// avoid a wait. The three share one number, since each plan compares the efforts of the whole
// catalog, and only this module sees it.
pub type Effort { packed: Int }

pub Effort is Ordered

// A route has at most one wait, at its start.
const per_wait = 1
const per_course = 2
const per_closed_course = 1 << 32

// That of a course that's already passed.
pub const no_effort = Effort { packed: 0 }

// That of a course that no route has been found to. It's more than any other, and can't be added
// to.
pub const unknown_effort = Effort { packed: Int.max_value() }

pub fn Effort.of_chain(courses: Size) -> Effort { no_effort.plus_courses(courses) }

pub fn Effort.plus_courses(self, courses: Size) -> Effort {
  Effort { packed: @packed + courses * per_course }
}

pub fn Effort.plus_wait(self) -> Effort { Effort { packed: @packed + per_wait } }

pub fn Effort.made_impossible(self) -> Effort { Effort { packed: @packed + per_closed_course } }

pub fn Effort.is_possible(self) -> Bool { @packed < per_closed_course }

pub fn Effort.has_wait(self) -> Bool { @packed % per_course == per_wait }

// Returns none if the route is impossible.
pub fn Effort.chain(self) -> Int? {
  if @is_possible() { @packed / per_course } else { none }
}
