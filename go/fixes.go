package curriculum

import (
	"fmt"
	"strings"
)

// Ranking says what each of a number of scheduling decisions costs.
type Ranking struct {
	// The extra terms of all the students, with the schedule as it is.
	ExtraTerms int `json:"extra_terms"`
	// The fix that saves the most extra terms comes first.
	Fixes []Fix `json:"fixes"`
	// The number of other fixes that a higher count would have tried.
	Untried int `json:"untried"`
}

// Fix is one change to the schedule, and the difference that it made by itself. A difference is
// negative if the change made things worse. They're all 0 if none of the classes that it changes,
// in Course or With, ever ran.
type Fix struct {
	Remedy Remedy `json:"remedy"`
	Course string `json:"course"`
	Season string `json:"season"`
	// The corequisites that get the same remedy, sorted by name. Each has no alternative, and either
	// has no section in that season (for Offer) or filled a class in it (for AddSeats).
	With            []string `json:"with,omitempty"`
	ExtraTermsSaved int      `json:"extra_terms_saved"`
	MoreOnTime      int      `json:"more_on_time"`
	MoreGraduated   int      `json:"more_graduated"`
	// With the fix, the most students who took Course itself in that season of any one year. A
	// cancelled class doesn't count.
	PeakEnrollment int `json:"peak_enrollment"`
}

// Remedy is a kind of change to one course in one season.
type Remedy string

const (
	Offer    Remedy = "offer"     // Repeat the classes of the nearest earlier season that has any.
	AddSeats Remedy = "add_seats" // Give its classes seats for everyone.
	Move     Remedy = "move"      // Move its classes to hours when nothing else meets.
)

func (f Fix) String() string {
	if len(f.With) > 0 {
		return f.change() + ", with " + strings.Join(f.With, ", ")
	}
	return f.change()
}

func (f Fix) change() string {
	switch f.Remedy {
	case Offer:
		return fmt.Sprintf("offer %s in %s", f.Course, f.Season)
	case AddSeats:
		return fmt.Sprintf("add seats to %s in %s", f.Course, f.Season)
	case Move:
		return fmt.Sprintf("move %s to a free hour in %s", f.Course, f.Season)
	}
	return string(f.Remedy)
}
