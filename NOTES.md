# Notes

## Rules that must always hold
1. No trend is ever measured across a restart.
2. Operations that always occurred in the same proportion are reported together, and none of them is blamed alone.
3. A gauge that returns to the same floor after every cycle is never called a leak, however high its peaks, and even if the time between readings changes. Nor does a run that does so add to a leak in another. If its troughs keep coming back over dozens of cycles, it passes though its readings don't keep step with its collections. README.md says how often they have to come back.
4. A cache that has clearly filled isn't called a leak, and doesn't hide one that stands out from the noise.
5. No operation is given a negative cost.
6. The suggested workload runs each remaining suspect without the others.
7. Input that makes no sense is refused, and too little input is never called healthy.
8. A floor never passes if it's clearly higher after every major collection, right to the end and with no sign of slowing. Nor does one that's still clearly climbing at the end of a run, even if a shutdown's zeros follow, or one that rose to the limit.
9. A test is within its budget only if its report has a most that's no more than the budget, and over it only if it's a leak whose least is more. A budget changes nothing else in the report, and raising it never makes the outcome worse.
10. The levels recorded during a blackout change nothing in the report, and nor does a blackout that holds no reading.

## Other rules
These are the rules that neither SPEC.md nor README.md gives.

### Input
- Levels and counts are whole numbers, and never negative. Readings may share a time, and restarts may come in any order.
- A reading at the very time of a restart is left out. It only counts toward `left_out` if it's in a blackout.
- The counts of a run's first reading aren't used, since some of that work came before the restart. That includes any that it gets from a blackout.
- An operation that never ran is in no group, and isn't a suspect.
- A shutdown is found among the readings that the blackouts leave.
- If a blackout's counts come to more than an Int holds, the refusal names the kept reading that would get them.

### What keeps a floor from passing
- "Clearly higher" in rule 8 means by more, over the second half of the run, than troughs can scatter, which is usually what the gauge climbs between two readings around its last low point. A fifth of that is enough if every cycle rose, and its other readings rose with it. A smaller rise can pass.
- "Slowing" in rule 8 means both by the time and by the whole load, which is judged by how fast the gauge climbs, and not by each operation's counts.
- "Clearly climbing" in rule 8 goes by the lowest reading in each block, for blocks of any length from a usual cycle to a sixth of the longest run. The last three have to rise, the second time by over half as much as the first. They or the run's last fifth have to gain one and a half times the scatter, and over a thousandth of the whole rise. The scatter is a reading's climb, or the deepest fall between blocks after the first quarter, but no more than three times the next deepest.
- A run that's shorter than the longest is taken to be warming up, unless its major cycles rose twice as much as the longest's did at the same age, or it's clearly climbing at its end. That climb is excused if the longest rose as much by the same age, taking up to half as long again or a third less.
- A verdict needs four steps from one low point to the next, over all the runs, unless the floor keeps falling in each. One that falls all through the second half passes, even if it ends higher than it began.
- If over a third of the readings are in cycles that never finished, and no leak was found, the verdict is undecided.
- A climb with no dips after level cycles is undecided, however long it goes on, once it's twice as long as any cycle and twice as high as the usual one. After a falling floor, it's undecided once it ends above the later peaks.
- If the major cycles rise, but are too few or too uneven to show a leak, the verdict is undecided, unless the low points showed that it's filling.
- A floor that's at the limit from a run's first reading has only risen to it if it gained more than a reading's climb.

### What counts as a leak
- Growth that lies mostly in the last major cycle is undecided, until its troughs have climbed half as far again as a major collection usually frees. So is growth that the last major collection mostly gave back.
- Growth that came mostly in one step isn't called a leak, since it may be something set up on first use.
- A run shows no leak, and adds none of its rise to another's, if its floor stopped. That takes a level stretch of its last fifth and last eight cycles, or a longer one of up to two fifths. It's level if the lowest readings of its four quarters are within the troughs' scatter. It also has to fall short of the earlier pace by more than that scatter, or vary by under a quarter of what that pace would add. That pace is the run's average, or a faster one in its later half. It's scaled down if the load or the leaking operations died down. A gauge that hardly ever dips needs no cycles.
- A floor that stops rising only because an operation stopped running is still a leak, if there are enough low points to show that the rise follows that operation's counts more closely than a warm-up's curve.

### Two timers
- Rule 3 wins over finding the smallest leaks. If collections come at even intervals, growth is undecided until a run has gained one and a half times what the gauge usually climbs between two readings. Less is enough if it follows the operations' counts, or if the readings keep one pace and a third of the troughs in a row are exactly level.
- If a run's readings change pace, that climb is the one at the slowest pace, up to the height of a cycle. Less is enough if some low point rose by more than the gauge could have climbed since the reading before it, and half a fast climb. If one pace is half as slow again as another, this holds even for uneven collections. A pace has to last for most of nine readings.
- Troughs that keep coming back on two timers turn a verdict of undecided or filling into a pass, whatever the low points and the major cycles left in doubt, and are then the report's low points. They never overrule a leak.
- Before such troughs settle, a warm-up may take an eighth of the run, or half if it rose by more than a reading's climb. It makes the verdict leveled off. A few troughs may be higher than the timers explain, if a later one came back down. They don't pass if they're overdue to come back and have stayed a fifth of a climb higher, or if the run ends over two cycles after the last.
- With restarts, each run's troughs have to come back like that. One that has at most half the readings of the longest needn't, if they rose no further than the longest's did by the same age, give or take a reading's climb.

### Blackouts
- However much the blackouts hide, that alone doesn't make a test undecided. Rules 3 and 8 go by the troughs whose falls were seen, and a verdict that they withdraw keeps its most and its safe time, unless the floor rose to the limit.
- If a run has a blackout, a leak is undecided instead where collections come at even intervals, those troughs only crept as two timers would take them, and the growth doesn't follow the operations.
- If the longest run has a blackout, a pass is undecided instead where the lowest of those troughs rose by more than a reading's climb from the second quarter to the last, and was still rising in the last eighth.

### Suspects, the plan and the forecast
- A suspect is cleared once it can't be behind a tenth of the leak. A smaller leak that's certain is still confirmed.
- If operations explain a leak as well as time does, they get the cost, and both are possible.
- The rate counts every call in the test, even before the first low point. But an operation that isn't confirmed, and that the whole test ran over twice as often as the fitted steps did, only counts at the steps' rate.
- A plan leaves out an operation that's confirmed by itself, and runs the cleared ones throughout. A rare suspect is sped up to five calls a phase. The plan doesn't know if one operation needs another.
- A forecast is for the last run, and supposes no further restart. If the leak was clearly faster in the last quarter of the fitted steps, the forecast goes by that pace, though `per_hour` and the costs stay averages. If the longest run's cycles were clearly getting taller, they're taken to go on doing so. A time past 36,000 years is given as the longest Duration.
- The safe time is 0 if the peaks already reach the limit, and is never later than a leak's forecast for its peaks.

### The range and the budget
- A leak's rate lies in its range, and so does the pace that its forecast goes by.
- The most allows for the troughs' scatter, two timers and a quiet end. It's always above 0, since a level that never moved may have gained nearly 1.
- A climb that dwarfs the cycles counts toward the most of a leak.
- For the range, a start-up operation is one with three quarters of its calls within an eighth of the longest run's length from a start.
- If the floor rose to the limit, a leak's most covers the steepest stretch on the later half of the way there, with the troughs' scatter added. Its rate, costs and least are the fit's. If no such stretch can be measured, the verdict is undecided.
- With too few low points for a verdict, there's still a most if some run has five troughs or low points.
- The time to run is above zero, and takes the last run to one and a half times the length at which the range would just settle the budget.
