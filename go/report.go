package curriculum

// Report is the outcome of a simulation.
type Report struct {
	Cohorts []CohortSummary `json:"cohorts"`
	// Every invented student, cohort by cohort.
	Students []Student `json:"students"`
}

// CohortSummary says when a cohort's students graduated.
type CohortSummary struct {
	Name      string `json:"name"`
	Size      int    `json:"size"`
	Graduated int    `json:"graduated"`
	// Those who graduated within the cohort's PlannedTerms.
	OnTime int `json:"on_time"`
	// How many graduated after each number of terms, fewest terms first.
	GraduationTimes []GraduationTime `json:"graduation_times"`
}

// GraduationTime is the number of students who graduated after exactly this many terms.
type GraduationTime struct {
	Terms    int `json:"terms"`
	Students int `json:"students"`
}

// Student is one invented student's record. If they graduated, it was in the last of their Terms.
type Student struct {
	Cohort      string `json:"cohort"`
	CatalogYear int    `json:"catalog_year"`
	// The major that they ended in.
	Major     string `json:"major"`
	Graduated bool   `json:"graduated"`
	Credits   int    `json:"credits"`
	Terms     []Term `json:"terms"`
}

// Term is one term of a student's record.
type Term struct {
	// The academic year, so a spring has the same one as the fall before it.
	Year    int     `json:"year"`
	Season  string  `json:"season"`
	Major   string  `json:"major"`
	Classes []Class `json:"classes"`
}

// Class is one attempt at a course.
type Class struct {
	Course  string `json:"course"`
	Section string `json:"section"`
	Passed  bool   `json:"passed"`
}
