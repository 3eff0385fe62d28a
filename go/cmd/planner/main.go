// Planner prints when a scenario's students graduate, what delays them and which fixes help most.
package main

import (
	"flag"
	"fmt"
	"io"
	"math"
	"os"
	"strings"
	"text/tabwriter"

	"curriculum"
)

const obstaclesShown = 10

func main() {
	fixes := flag.Uint64("fixes", 10, "the number of changes to the schedule to try")
	flag.Parse()
	if flag.NArg() != 1 || *fixes > math.MaxUint32 {
		fmt.Fprintln(os.Stderr, "usage: planner [-fixes N] SCENARIO.json")
		os.Exit(2)
	}
	if err := plan(os.Stdout, flag.Arg(0), uint32(*fixes)); err != nil {
		fmt.Fprintln(os.Stderr, "planner:", err)
		os.Exit(1)
	}
}

func plan(out io.Writer, path string, fixes uint32) error {
	source, err := os.ReadFile(path)
	if err != nil {
		return err
	}
	scenario, err := curriculum.ParseScenario(source)
	if err != nil {
		return err
	}
	report, err := curriculum.Simulate(scenario)
	if err != nil {
		return err
	}

	table := tabwriter.NewWriter(out, 0, 0, 2, ' ', 0)
	printReport(table, report)
	if fixes > 0 {
		ranking, err := curriculum.RankFixes(scenario, fixes)
		if err != nil {
			return err
		}
		printRanking(table, ranking)
	}
	return table.Flush()
}

func printReport(out io.Writer, report curriculum.Report) {
	fmt.Fprintln(out, "Cohort\tStudents\tOn time\tUnfinished\tGraduates by terms taken")
	for _, cohort := range report.Cohorts {
		var times []string
		for _, time := range cohort.GraduationTimes {
			times = append(times, fmt.Sprintf("%d in %d", time.Students, time.Terms))
		}
		unfinished := cohort.Size - cohort.Graduated
		fmt.Fprintf(out, "%s\t%d\t%d\t%d\t%s\n", cohort.Name, cohort.Size, cohort.OnTime, unfinished, strings.Join(times, ", "))
	}

	fmt.Fprintln(out, "\nObstacle\tExtra terms\tStudents")
	shown := report.Obstacles[:min(obstaclesShown, len(report.Obstacles))]
	for _, total := range shown {
		fmt.Fprintf(out, "%v\t%d\t%d\n", total.Obstacle, total.ExtraTerms, total.Students)
	}
	if rest := len(report.Obstacles) - len(shown); rest > 0 {
		fmt.Fprintf(out, "and %d more\n", rest)
	}
}

func printRanking(out io.Writer, ranking curriculum.Ranking) {
	fmt.Fprintf(out, "\nFix\tSaves, of %d extra terms\tOn time\tPeak enrollment\n", ranking.ExtraTerms)
	for _, fix := range ranking.Fixes {
		fmt.Fprintf(out, "%v\t%d\t%+d\t%d\n", fix, fix.ExtraTermsSaved, fix.MoreOnTime, fix.PeakEnrollment)
	}
	if ranking.Untried > 0 {
		fmt.Fprintf(out, "and %d not tried\n", ranking.Untried)
	}
}
