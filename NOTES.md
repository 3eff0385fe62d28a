# Notes

## Open questions
None.

## Rules that must always hold
1. Nobody enrolls in a course before they have passed its prerequisites.
2. Nobody is in two classes that meet at the same time.
3. No class has more students than seats.
4. A repeated course earns its credits only once.
5. A student graduates in the first term when every requirement of their own catalog year is met, and not before.
6. Each extra term has one obstacle, which that student really met.
7. The same scenario always gives the same report.
8. Nobody enrolls in a course that their own plan could do without.
9. Nobody takes more credits in a term than their cohort's limit.
10. A student who'd have at most eight classes is never turned away for a clash that a change of sections would have cured.
11. Nobody is in a class unless each group of its corequisites has a course that they passed earlier or are taking that term.
12. No class runs with fewer students than its minimum.
13. A course that nobody could use changes no report or ranking.

## Other rules
Scenarios
- Credits are whole numbers, and a course is simply passed or failed, at the same rate on each attempt.
- Only the scenario's cohorts take seats. To see a steady state, give several years of cohorts.
- A course may have no sections, as a retired one has. Prerequisites that nobody could ever meet, and a requirement with too few courses or credits to meet it, are refused.
- A course is of no use if no requirement, prerequisite or corequisite names it, and either it has no credits or no degree has a total of credits. Being named only by courses of no use doesn't make it useful. It's still refused if it makes no sense.
- A section's `min_enrollment` is 0 if it's left out. One above its capacity is refused.
- A course that a requirement lists twice counts once.
- Names have to be UTF-8. In a Go string that isn't, each bad byte becomes U+FFFD, in the report too.
- One course may count toward two requirements. Its credits still count once toward the degree's total.
- If a major has no catalog for a student's year, the latest earlier one is still in force.
- A course can't be taken in the same term as its prerequisite.
- Corequisites bind only the course that lists them, but courses may list each other. An unknown name, an empty group, a course that lists itself, and a course that nobody could ever take, whatever the sections and credit limits, are refused.
- Each class is passed or failed by itself. A failed corequisite takes no passed course away, and is repeated only if it's still needed.

Choosing courses
- A student plans just enough to graduate, including prerequisites and corequisites that no requirement names.
- Nobody plans a spare course: one that they could graduate without, by what they've passed and the rest of their plan, and that no other planned course depends on for a prerequisite or a corequisite. Courses that only each other depend on are spare together. A plan may go over a minimum of credits if no course could be left out.
- A corequisite isn't spare if the other choice that's planned could only be taken with the course, and can't share a term with it.
- Where either of two courses could go, but not both, they keep the one that they'd prefer as an elective.
- They try first for the course that starts the longest chain. Ties go to the one that directly unlocks more, then to a required one, and then to the one that's offered in fewer seasons. The order of the course list may settle the rest. They don't pack their terms, so that order can make a student late.
- Where a student plans several courses that would each meet a prerequisite or a corequisite, the chain runs through the one that they could finish soonest, both in choosing courses and in blame. That's the one with the shortest chain behind it, however often they've failed it. One that's closed to them comes last, and of two with equal chains, one that can't be had this term is the later.
- A corequisite adds no term to a chain, though its own prerequisites do. It's at least as urgent as the course that needs it. Otherwise students choose among corequisites, and avoid needless ones, as they do prerequisites.
- Among electives they take the one with the shortest chain of prerequisites left, and then follow their own random taste. Any course may fill out a degree's total credits.
- They don't plan a prerequisite just for an elective, or for one choice of prerequisite, if another would do whose own prerequisites they've passed or must take anyway, and their best case would be no longer by it. That other one mustn't be closed to them, or add a course that they've failed more than once to the route.
- That best case counts neither seasons nor seats, so they may then have to wait for the one that needs nothing extra.
- They must take a course anyway if a requirement can't be met without it, or if there's no open way around it to such a course.
- A prerequisite isn't just for an elective if a requirement would be short without it, even the degree's total. Those students follow their taste.
- If an elective or one choice of prerequisite is refused, they take another that's as easy to reach, before they go on to less urgent courses. A refusal doesn't send them by a longer route unless the course can never be had.
- A corequisite doesn't make a route longer, so they take an elective with its corequisite rather than wait for one that was refused.
- They needn't repeat an elective that they've failed, since they choose afresh. One failure doesn't put them off it, and each further one counts as one more course in its chain.
- In choosing courses, a cancellation counts as a failure of the cancelled course, and the two add up. It doesn't count against a course that they only lost along with it.
- They only plan again during registration while they have room for the smallest course that's of use to any degree. So a small course of another major may change what they take.
- Once they've given up on 16 refused courses in a term, they look only at those that fit their timetable. The rest don't count as having turned them away.
- They plan around a course that has no sections, no seats or too many credits for them, if there's any way to graduate without it. So they do around courses that can only be taken together, if those exceed the credit limit or have seats in no common season.
- Courses that can only be taken together aren't closed to them for always clashing. They keep trying, even if there's a longer way to graduate, and the clash is blamed.
- Where alternative prerequisites form a circle, they take the easiest way into it, whatever order the courses are listed in.
- A student gets a course along with the corequisites that it still needs, or holds no seat in it. A planned corequisite that can be taken alone is still taken when the course that needs it is refused.
- If one choice of corequisite is refused, they take another that's as easy to reach, unless it would be spare. So they wait for the refused one if they must take it anyway (rule 8).
- If a replacement makes one of their classes spare, they give it up, along with any that's left without its corequisite, and try again for what it kept them from. A clash with a class that they gave up isn't an obstacle, and nor is one that giving it up has cured.
- They plan afresh each term, but keep to their old plan if the new one would make a course that they've passed unneeded, unless its best case is fewer terms. That outranks doing without a prerequisite. Otherwise they only waste one after failing a course, losing one to a cancellation, changing major, or finding a course full, clashing or not offered.
- When they compare the best cases of two plans, each course counts in full, even if only some of its credits are needed.
- They try first the sections of a course that have been cancelled on them least often. For this count, its sections with the same minimum are one, whatever their season. Ties keep the listed order. A class that they only lost for want of a corequisite doesn't count.
- They take the first of those that has a seat and fits, however often it was cancelled. If none does, they move one other class to make room, and failing that as many as it takes, among all the sections that have a seat.

Terms
- Students register by their cohort's priority, then by most credits earned, and then by a lottery that's drawn each term. Each registers for all of their classes at once.
- A term in which a student gets no classes still counts. Nobody takes leave, or drops out before `max_terms`.
- A student who leaves without graduating has extra terms only up to `max_terms`. If that equals `planned_terms`, they have none, and so no obstacle.
- A student who changes major keeps the catalog year in which they entered.
- A student can't change to a major that has no catalog for their year.

Cancelling
- Students register without knowing what will run. Then each class with fewer students than its minimum is cancelled, for that term alone. All cohorts count together, and each section counts separately.
- A student also loses any class that this leaves without a corequisite (rule 11), and no longer counts toward its minimum. So a cancelled lab can leave its lecture too small, and then that's cancelled for everyone. Cancelling goes on in rounds until no class is too small.
- Students don't spread out over a course's sections, or gather in one section or elective, to save a class. So two groups that are put off their electives at the same moments may keep trading places.
- A lost class isn't on their record, and nobody gets another class, or a seat that was freed, in its place.
- It isn't a failure for a change of major. Nor is it an attempt, so it doesn't change which attempt they'll pass.

Obstacles
- A term is lost when the student's best case, which is the longer of their longest chain and their credits at a full load, slips further past their planned terms. If they catch up, the latest lost term is taken back.
- If a student's choice of classes makes up a lost term, it's taken back before that term's failures, cancellations or change of major count. One of those is then blamed for any term that they cost. The classes make it up if passing them all would have, by the plan that the student registered with or by their next one in the same major. A shorter plan that they'd only have found by passing doesn't count.
- The blame goes to a change of major in that term, even one that adds nothing, or else to what held up a chain that had no term to spare, or else to the setback so far that wasted most credits. An earlier change of major wasted the credits that it added to those still needed.
- A lost term keeps its obstacle after a change of major, even one that only the old major had.
- A refused course counts as kept out by the credit limit if it wouldn't have fitted beside the student's classes that start a chain at least as long as its own, apart from those that replaced it. So do courses that wait for a prerequisite, if none of them would have fitted in the term's unused credits. A chain that was too long from the start is still blamed in term 0.
- A class replaced a refused course if it came into the plan afterward, and the student could have done without it if that course alone hadn't been refused.
- A course is measured against the credit limit together with the corequisites that it still needs. Waiting for a corequisite's prerequisite is a chain.
- If a course couldn't have been had even by itself, its own obstacle counts. Otherwise it's what kept its corequisite out, named for that course, or a clash between them. If it's a third class that leaves them no way to fit, the clash names that class.
- A failed corequisite holds up no chain for a course that was passed, and isn't blamed at all if it's no longer needed.
- A cancelled class is blamed as a failed one would be. So it still used its credits and its hours, and a course that it kept out was still refused.
- A class that was lost for want of a corequisite is blamed on the cancellation that began it, even if it's then cancelled too.
- After term 0, the credit limit is only blamed if no other setback held up a chain that had no term to spare, and each that wasted credits has been blamed already.
- A course that was replaced is only blamed if the plan got longer, in its credits or its longest chain.
- A course counts as full, and not as a clash, if a full section would have fitted with no class moved.

Fixes
- Any decision that turned a student away may be tried. Those blamed for most extra terms go first, and then those with most refusals.
- No fix undoes a cancellation. A section that a fix changes or repeats keeps its minimum, and peak enrollment counts only classes that ran.
- If none of the classes that a fix offers, moves or adds seats to ever runs, its saving and its changes in those on time and graduated are all 0. It's still listed, and ranked by those figures. Those classes are all of its course's in that season, and those of the corequisites that it also changes. A class that nobody registers for doesn't run.
- Offering a course in a new season repeats its seats and times, so it adds seats to the year. A course with no sections gets one with no set time, no minimum and seats for everyone.
- A fix that offers a course also offers its corequisites that have no alternative and no section in that season, and theirs in turn. One that adds seats does likewise, for those that had a class with no seat left when registration ended, in that season of any year.
- A fix doesn't reach past a corequisite that needs no change. If Lab goes with Lec, which already runs in fall, then offering Lab in fall leaves Lec's own corequisites as they are.
- A fix lists those other courses in `with`, sorted by name, which is left out if there are none. Its peak enrollment is that of its own course.
- Fixes that make the same changes are one, under whichever of their courses sorts first.
