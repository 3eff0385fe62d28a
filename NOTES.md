# Notes

## Rules that must always hold
1. Nobody enrolls in a course before they have passed its prerequisites.
2. Nobody is in two classes that meet at the same time.
3. No class has more students than seats.
4. A repeated course earns its credits only once.
5. A student graduates in the first term when every requirement of their own catalog year is met, and not before.
6. Each extra term has one obstacle, which that student really met.
7. The same scenario always gives the same report.
8. Nobody enrolls in a course that their own plan could do without.
9. Nobody takes more credits in a term than their cohort's limit.
10. A student who'd have at most eight classes is never turned away for a clash that a change of sections would have cured.
11. Nobody is in a class unless each group of its corequisites has a course that they passed earlier or are taking that term.
12. No class runs with fewer students than its minimum.
13. A course that nobody could use changes no report or ranking.

## Other rules
These are the ones that neither SPEC.md nor README.md gives.

### Scenarios
- Credits are whole numbers. Each class is simply passed or failed, by itself, and at the same rate on each attempt. A failed corequisite takes no passed course away, and is repeated only if it's still needed.
- A course may have no sections, as a retired one has.
- These are refused: an unknown name, an empty group, a course that lists itself as a corequisite, a course that nobody could ever take whatever the sections and credit limits, and a requirement with too few courses or credits to meet it.
- A course is of no use (rule 13) if no requirement, prerequisite or corequisite names it, and either it has no credits or no degree has a total of credits. Being named only by courses of no use doesn't make it useful. It's still refused if it makes no sense.
- A course that a requirement lists twice counts once. One course may count toward two requirements, but only once toward the degree's total, which any course may fill out.
- If a major has no catalog for a student's year, the latest earlier one is still in force. A student who changes major keeps the year in which they entered, and can't change to a major that has no catalog in force for it.
- Names have to be UTF-8. In a Go string that isn't, each bad byte becomes U+FFFD, in the report too.

### Planning
- **Spare courses.** A plan has just enough to graduate (rule 8), including prerequisites and corequisites that no requirement names, so it may go over a minimum of credits if no course could be left out. Courses that only each other depend on are spare together. A corequisite isn't spare if the other planned choice could only be taken with the course, and can't share a term with it. Where either of two courses could go, but not both, students keep the one that they'd prefer as an elective.
- **Chains.** A corequisite adds no term to a chain, though its own prerequisites do. Where several planned courses would each meet a prerequisite or a corequisite, the chain runs through the one that could be finished soonest, both in choosing courses and in blame. That's the one with the shortest chain behind it, however often it was failed. A closed one comes last, and of two with equal chains, one that can't be had this term is the later.
- **Best case.** A plan's best case is the longer of its longest chain and its credits at a full load, and counts neither seasons nor seats. When two plans are compared, each course counts in full, even if only some of its credits are needed.
- **Electives.** Students take the one with the shortest chain of prerequisites left, and then follow their own random taste. They choose among corequisites as they do among prerequisites. Where alternative prerequisites form a circle, they take the easiest way into it, whatever order the courses are listed in.
- **Being put off.** They needn't repeat an elective that they've failed. One failure doesn't put them off it, and each further one counts as one more course in its chain. Cancellations add to that count, but a class that was only lost for want of a corequisite counts against neither its course nor its section.
- **Closed courses.** A course is closed if it has no sections, no seats or too many credits for the student. So are courses that can only be taken together, if they exceed the credit limit or have seats in no common season. Students plan around those if there's any way to graduate without them.
- **Detours.** They don't plan a prerequisite or a corequisite just for an elective, or for one choice in a group, if another would do whose own they've passed or must take anyway, and their best case would be no longer by it. That other one mustn't be closed, or add a course that they've been put off, though they may have to wait for it. They must take a course anyway if a requirement can't be met without it, or there's no open way around it to such a course. One that any requirement would be short without, even the degree's total, is no detour.
- **Wasting a passed course.** They keep to last term's plan if a new one would make a passed course unneeded, unless its best case is fewer terms. That outranks avoiding a detour. Otherwise they only waste one after a failure, a cancellation or a change of major, or on finding a course full, clashing or not offered.

### Registering
- Students register by their cohort's priority, then by most credits earned, and then by a lottery that's drawn each term. Each registers for all of their classes at once. A term in which they get none still counts.
- **Urgency.** They try first for the course that starts the longest chain. Ties go to the one that directly unlocks more, then to a required one, and then to the one that's offered in fewer seasons. A corequisite is at least as urgent as the course that needs it.
- **Sections.** If none of a course's open sections fits, they move one other class to make room, and failing that as many as it takes (rule 10). They only move classes then, even if it means taking a section that was cancelled on them.
- **Corequisites.** They get a course along with the corequisites that it still needs, or hold no seat in it. A planned corequisite that can be taken alone is still taken when the course that needs it is refused.
- **Replacing a refused course.** If an elective or one choice in a group is refused, they take another that's as easy to reach, before they go on to less urgent courses. One that needs a corequisite is no harder for that. They wait instead if the other is a longer route and the course isn't closed, or if they must take the refused one anyway. If a replacement makes one of their classes spare, they give it up, along with any that's left without its corequisite, and try again for what it kept them from.
- Once they've given up on 16 refused courses in a term, they look only at those that fit their timetable. The rest don't count as having turned them away.
- A cancelled class isn't an attempt, so it doesn't change which attempt they'll pass.

### Blame
- **Losing a term.** A term is lost when the student's best case slips further past their planned terms. If they catch up, the latest lost term is taken back. If their choice of classes makes one up, it's taken back before that term's failures, cancellations or change of major count, and one of those is blamed for any term that they cost. The classes make it up if passing them all would have, by the plan that the student registered with or by their next one in the same major. A shorter plan that they'd only have found by passing doesn't count.
- **Who's blamed.** Unless there was a change of major in that term, it's what held up a chain that had no term to spare, or else the setback so far that wasted most credits. An earlier change of major wasted the credits that it added to those still needed.
- **The credit limit.** A refused course counts as kept out by the limit if it and the corequisites that it still needs wouldn't have fitted beside the classes that start a chain at least as long as its own, apart from those that replaced it. So do courses that wait for a prerequisite, or for a corequisite's, if none would have fitted in the term's unused credits. Otherwise that wait is a chain, as is one that was too long in term 0. After term 0, the limit is only blamed if no other setback held up a chain that had no term to spare, and each that wasted credits has been blamed already.
- **A replaced course** is only blamed if the plan got longer, in its credits or its longest chain. A class replaced it if it came into the plan afterward, and the student could have done without it if that course alone hadn't been refused.
- **Full or clashing.** A course counts as full, and not as a clash, if a full section would have fitted with no class moved. A clash with a class that the student gave up isn't an obstacle, and nor is one that giving it up has cured.
- **Corequisites.** If a course couldn't have been had even by itself, its own obstacle counts. Otherwise it's what kept its corequisite out, named for that course, or a clash between them, or with a third class that leaves them no way to fit. A failed corequisite holds up no chain for a course that was passed, and isn't blamed at all if it's no longer needed.
- **Cancellations.** A cancelled class is blamed as a failed one would be. So it still used its credits and its hours, and a course that it kept out was still refused. A class that was lost for want of a corequisite is blamed on the cancellation that began it, even if it's then cancelled too.

### Fixes
- Any decision that turned a student away may be tried. Those blamed for most extra terms go first, and then those with most refusals. Fixes that make the same changes are one, under whichever of their courses sorts first.
- Offering a course in a new season repeats its seats and times, so it adds seats to the year. A course with no sections gets one with no set time, no minimum and seats for everyone.
- A fix that offers a course also offers its corequisites that have no alternative and no section in that season, and theirs in turn, but stops at one that needs no change. One that adds seats does likewise, for those that had a class with no seat left when registration ended, in that season of any year. It lists them in `with`, sorted by name, which is left out if there are none. Its peak enrollment is that of its own course.
- A fix whose classes never run is still listed, and ranked by its figures of 0. Its classes are all that its courses have in that season, and one that nobody registers for doesn't run.
