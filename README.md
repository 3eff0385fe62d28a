# Students Through a Curriculum

A library for Go that moves invented students through prerequisites, full classes and failed courses, term by term, and shows which scheduling decisions delay graduation most.

## Try it
It needs Stet, Go 1.24 or later, and a C compiler for cgo.

```sh
stet release curriculum.stet --lib c -o go/lib
cd go
go run ./cmd/planner -fixes 5 cmd/planner/college.json
```

The sample is a two-year college with two majors:

```text
Cohort            Students  On time  Unfinished  Graduates by terms taken
engineering 2026  70        28       0           28 in 4, 24 in 5, 12 in 6, 1 in 7, 4 in 8, 1 in 9
business 2026     50        19       0           19 in 4, 6 in 5, 24 in 6, 1 in 7
engineering 2027  70        22       0           22 in 4, 22 in 5, 15 in 6, 5 in 7, 4 in 8, 2 in 9
business 2027     50        16       0           16 in 4, 11 in 5, 22 in 6, 1 in 8

Obstacle                         Extra terms  Students
Finance isn't offered in spring  52           51
Statics isn't offered in fall    37           28
changed major to business        36           20
failed Accounting I              27           23
failed Finance                   15           15
failed Accounting II             14           14
failed Statics                   13           10
failed Calculus I                11           11
failed Physics I                 10           10
failed Calculus II               9            7
and 20 more

Fix                                     Saves, of 281 extra terms  On time  Peak enrollment
offer Finance in spring                 58                         +5       25
offer Statics in fall                   28                         +8       27
add seats to Business Plan in spring    5                          +5       57
move Circuits to a free hour in spring  3                          +3       47
move Circuits to a free hour in fall    0                          +2       27
and 37 not tried
```
