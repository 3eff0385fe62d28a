package curriculum

import "fmt"

// Report is the outcome of a simulation.
type Report struct {
	Cohorts []CohortSummary `json:"cohorts"`
	// The obstacle with the most extra terms comes first.
	Obstacles []ObstacleTotal `json:"obstacles"`
	// Every invented student, cohort by cohort.
	Students []Student `json:"students"`
}

// CohortSummary says when a cohort's students graduated.
type CohortSummary struct {
	Name      string `json:"name"`
	Size      int    `json:"size"`
	Graduated int    `json:"graduated"`
	// Those who graduated within the cohort's PlannedTerms.
	OnTime int `json:"on_time"`
	// How many graduated after each number of terms, fewest terms first.
	GraduationTimes []GraduationTime `json:"graduation_times"`
}

// GraduationTime is the number of students who graduated after exactly this many terms.
type GraduationTime struct {
	Terms    int `json:"terms"`
	Students int `json:"students"`
}

// Student is one invented student's record. If they graduated, it was in the last of their Terms.
type Student struct {
	Cohort      string `json:"cohort"`
	CatalogYear int    `json:"catalog_year"`
	// The major that they ended in.
	Major     string `json:"major"`
	Graduated bool   `json:"graduated"`
	Credits   int    `json:"credits"`
	Terms     []Term `json:"terms"`
	// One for each term that they attended beyond their cohort's PlannedTerms.
	ExtraTerms []ExtraTerm `json:"extra_terms"`
}

// Term is one term of a student's record.
type Term struct {
	// The academic year, so a spring has the same one as the fall before it.
	Year    int     `json:"year"`
	Season  string  `json:"season"`
	Major   string  `json:"major"`
	Classes []Class `json:"classes"`
}

// Class is one attempt at a course. One that was lost to a cancellation isn't on the record.
type Class struct {
	Course  string `json:"course"`
	Section string `json:"section"`
	Passed  bool   `json:"passed"`
}

// ExtraTerm says why a student needed one more term.
type ExtraTerm struct {
	// The student's term in which they met the obstacle, counting from 1. It's 0 if their first
	// plan was already too long, though the degree may have a shorter one.
	LostInTerm int      `json:"lost_in_term"`
	Obstacle   Obstacle `json:"obstacle"`
}

// ObstacleTotal counts the extra terms that were put down to an obstacle, and who had them.
type ObstacleTotal struct {
	Obstacle   Obstacle `json:"obstacle"`
	ExtraTerms int      `json:"extra_terms"`
	Students   int      `json:"students"`
}

// Obstacle is something that held a student back. Its Cause says which other fields are set.
type Obstacle struct {
	Cause       Cause  `json:"cause"`
	Course      string `json:"course,omitempty"`
	Season      string `json:"season,omitempty"`
	OtherCourse string `json:"other_course,omitempty"`
	Major       string `json:"major,omitempty"`
}

// Cause is a kind of obstacle.
type Cause string

const (
	NotOffered    Cause = "not_offered"   // Course has no section in Season.
	Full          Cause = "full"          // Course had no seat that the student could use in Season.
	Clash         Cause = "clash"         // Course met at the same time as OtherCourse in Season.
	Cancelled     Cause = "cancelled"     // The student's class of Course had too few students in Season.
	Failed        Cause = "failed"        // The student failed Course.
	Prerequisites Cause = "prerequisites" // Other courses were waiting on a chain that starts with Course.
	CreditLimit   Cause = "credit_limit"  // The courses didn't fit in the student's MaxCredits.
	ChangedMajor  Cause = "major_change"  // The student moved to Major.
)

func (o Obstacle) String() string {
	switch o.Cause {
	case NotOffered:
		return fmt.Sprintf("%s isn't offered in %s", o.Course, o.Season)
	case Full:
		return fmt.Sprintf("%s is full in %s", o.Course, o.Season)
	case Clash:
		return fmt.Sprintf("%s clashes with %s in %s", o.Course, o.OtherCourse, o.Season)
	case Cancelled:
		return fmt.Sprintf("%s was cancelled in %s", o.Course, o.Season)
	case Failed:
		return "failed " + o.Course
	case Prerequisites:
		return "a chain of prerequisites from " + o.Course
	case CreditLimit:
		return "the limit on a term's credits"
	case ChangedMajor:
		return "changed major to " + o.Major
	}
	return string(o.Cause)
}
