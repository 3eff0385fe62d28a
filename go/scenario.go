package curriculum

// Scenario is everything that a simulation needs. It describes students only by their number, so
// it has no place for a real student's record.
type Scenario struct {
	// The terms of an academic year in order, such as fall and spring. Students attend them all.
	Seasons []string `json:"seasons,omitempty"`
	Courses []Course `json:"courses,omitempty"`
	Degrees []Degree `json:"degrees,omitempty"`
	Cohorts []Cohort `json:"cohorts,omitempty"`
	// They're tried in order at the end of each term, and the first that comes up is made.
	MajorChanges []MajorChange `json:"major_changes,omitempty"`
	// Another seed invents other students.
	Seed uint64 `json:"seed,omitempty"`
	// A call that needs more bytes than this returns an error. 0 means DefaultMemoryLimit.
	MemoryLimit uint64 `json:"-"`
}

// Course is one course of the catalog, with its classes.
type Course struct {
	ID      string `json:"id"`
	Credits uint16 `json:"credits"`
	// The chance of passing at each attempt, from 0 to 1.
	PassRate float64 `json:"pass_rate"`
	// A student needs one course from each group: {{"A"}, {"B", "C"}} is A, and also B or C.
	Prerequisites [][]string `json:"prerequisites,omitempty"`
	// They need one from each of these groups too, either passed earlier or taken in the same term.
	// That binds only this course, but two courses may list each other.
	Corequisites [][]string `json:"corequisites,omitempty"`
	Sections     []Section  `json:"sections,omitempty"`
}

// Section is one class of a course, which runs every year in its season.
type Section struct {
	// No other section of the same course may have this ID, in any season.
	ID       string `json:"id"`
	Season   string `json:"season"`
	Capacity uint32 `json:"capacity"`
	// The class is cancelled in a term when it has fewer students than this. It can't be more than
	// Capacity.
	MinEnrollment uint32 `json:"min_enrollment,omitempty"`
	// A section without meetings, such as an online one, clashes with nothing.
	Meetings []Meeting `json:"meetings,omitempty"`
}

// Meeting is a weekly class time.
type Meeting struct {
	// Each is one of mon, tue, wed, thu, fri, sat and sun.
	Days []string `json:"days,omitempty"`
	// The times are on a 24-hour clock, as in "13:30".
	Start string `json:"start"`
	End   string `json:"end"`
}

// Degree is what a major requires, from its catalog year until a later catalog replaces it.
type Degree struct {
	Major       string `json:"major"`
	CatalogYear uint16 `json:"catalog_year"`
	// The credits to earn in all, from any courses.
	TotalCredits uint32        `json:"total_credits,omitempty"`
	Requirements []Requirement `json:"requirements,omitempty"`
}

// Requirement is met by passing enough of its courses to reach both minimums. With neither
// minimum, every one of the courses is required.
type Requirement struct {
	Courses    []string `json:"courses,omitempty"`
	MinCourses uint32   `json:"min_courses,omitempty"`
	MinCredits uint32   `json:"min_credits,omitempty"`
}

// Cohort is a number of invented students who enter together.
type Cohort struct {
	Name  string `json:"name"`
	Size  uint32 `json:"size"`
	Major string `json:"major"`
	// The academic year in which they enter, which is also their catalog year.
	Year   uint16 `json:"year"`
	Season string `json:"season"`
	// The most credits that one of them takes in a term.
	MaxCredits uint16 `json:"max_credits"`
	// Any term after this many is an extra one.
	PlannedTerms uint16 `json:"planned_terms"`
	// A student who hasn't graduated after this many terms leaves.
	MaxTerms uint16 `json:"max_terms"`
	// A higher priority registers first.
	Priority int32 `json:"priority,omitempty"`
}

// MajorChange is the chance that a student in one major moves to another, at the end of a term.
// They keep their catalog year and the courses that they've passed.
type MajorChange struct {
	From string `json:"from"`
	To   string `json:"to"`
	// From 0 to 1.
	Rate float64 `json:"rate"`
	// If this is set, the change applies only to a term in which the student failed a course.
	OnlyAfterFailing bool `json:"only_after_failing,omitempty"`
	// If this isn't 0, the change applies only to this many of a student's first terms.
	WithinTerms uint16 `json:"within_terms,omitempty"`
}
