# Notes

## Rules that must always hold
1. No trend is ever measured across a restart.
2. Operations that always occurred in the same proportion are reported together, and none of them is blamed alone.
3. A gauge that returns to the same floor after every cycle is never called a leak, however high its peaks, and even if the time between readings changes. Nor does a run that does so add to a leak in another.
4. A cache that has clearly filled isn't called a leak, and doesn't hide one that stands out from the noise.
5. No operation is given a negative cost.
6. The suggested workload runs each remaining suspect without the others.
7. Input that makes no sense is refused, and too little input is never called healthy.
8. A floor that's clearly higher after every major collection, right to the end and with no sign of slowing, is never reported as steady or leveled off.
9. A gauge whose troughs keep coming back to the same floor, over dozens of cycles, passes though its readings don't keep step with its collections. README.md says how often they have to come back.
10. A test is within its budget only if its report has a most that's no more than the budget, and over it only if it's a leak whose least is more.
11. A budget changes neither the range nor anything else that a report holds without one, and raising it never makes the outcome worse.
12. The levels recorded during a blackout change nothing in the report.
13. A blackout that holds no reading changes nothing in the report.
14. A test whose floor rose to the limit never passes.
15. A floor that's still clearly climbing at the end of a run never passes, even if a shutdown's zeros follow.

## Other rules
- "Clearly higher" in rule 8 means by more, over the second half of the run, than troughs can scatter, which is usually what the gauge climbs between two readings around its last low point. A fifth of that is enough if every cycle rose, and its other readings rose with it. A smaller rise can pass.
- "Slowing" in rule 8 means both by the time and by the whole load, which is judged by how fast the gauge climbs, and not by each operation's counts. So a leak with few major cycles may pass if its operation alone dies down.
- "Clearly climbing" in rule 15 goes by the lowest reading in each block, for blocks of any length from a usual cycle to a sixth of the longest run. The last three have to rise, the second time by over half as much as the first. They or the run's last fifth have to gain one and a half times the scatter, and over a thousandth of the whole rise. The scatter is a reading's climb, or the deepest fall between blocks after the first quarter, but no more than three times the next deepest.
- Rule 15 excuses a shorter run if the longest rose as much by the same age, taking up to half as long again or a third less.
- Rule 3 covers a run that has had no cycle yet, if a run with at least as many readings cycles on its floor. A longer climb may be called a leak.
- A heap with minor collections, but no major one yet, may be called a leak. A major collection that only the last reading shows doesn't count, since a crash looks the same.
- On a timer, rule 3 wins over finding the smallest leaks, since two drifting timers give the same readings as a leak that adds less than the gauge climbs between two of them.
- What an operation that only runs at start-up leaves behind, as a preload does, is a leak and not a cache, since nothing shows that it would stop.
- Levels and counts are whole numbers, and never negative. Readings may share a time, and restarts may come in any order.
- A reading at the very time of a restart is left out.
- A shutdown is found among the readings that the blackouts leave. Its counts aren't used, even for the groups, and the low points, the safe time and the time to run leave it out too.
- The counts of a run's first reading aren't used, since some of that work came before the restart.
- An operation that never ran is in no group, and isn't a suspect.
- A verdict needs four steps from one low point to the next, over all the runs, unless the floor keeps falling in each. One that falls all through the second half passes, even if it ends higher than it began.
- If over a third of the readings are in cycles that never finished, and no leak was found, the verdict is undecided.
- A climb with no dips after level cycles is undecided, however long it goes on, once it's twice as long as any cycle and twice as high as the usual one. After a falling floor, it's undecided once it ends above the later peaks.
- Growth that lies mostly in the last major cycle is undecided, until its troughs have climbed half as far again as a major collection usually frees. So is growth that the last major collection mostly gave back.
- If the major cycles rise, but are too few or too uneven to show a leak, the verdict is undecided. One of filling stays as it is.
- A run that's shorter than the longest is taken to be warming up, unless its major cycles rose twice as much as the longest's did at the same age, or rule 15 applies.
- If collections come at even intervals, growth is undecided until a run has gained one and a half times what the gauge usually climbs between two readings. Less is enough if it follows the operations' counts, or if the readings keep one pace and a third of the troughs in a row are exactly level.
- If a run's readings change pace, that climb is the one at the slowest pace, up to the height of a cycle. Less is enough if some low point rose by more than the gauge could have climbed since the reading before it, and half a fast climb. If one pace is half as slow again as another, this holds even for uneven collections. A pace has to last for most of nine readings.
- Troughs that keep coming back on two timers turn a verdict of undecided or filling into a pass, whatever the low points and the major cycles left in doubt, and are then the report's low points. They never overrule a leak.
- Before such troughs settle, a warm-up may take an eighth of the run, or half if it rose by more than a reading's climb. It makes the verdict leveled off. A few troughs may be higher than the timers explain, if a later one came back down. They don't pass if they're overdue to come back and have stayed a fifth of a climb higher, or if the run ends over two cycles after the last.
- With restarts, each run's troughs have to come back like that. One that's at most half as long as the longest needn't, if they rose no further than the longest's did by the same age, give or take a reading's climb.
- A run shows no leak, and adds none of its rise to another's, if its floor stopped. That takes a level stretch of its last fifth and last eight cycles, or a longer one of up to two fifths. It's level if the lowest readings of its four quarters are within the troughs' scatter. It also has to fall short of the earlier pace by more than that scatter, or vary by under a quarter of what that pace would add. That pace is the run's average, or a faster one in its later half. It's scaled down if the load or the leaking operations died down. A gauge that hardly ever dips needs no cycles.
- Growth that came mostly in one step isn't called a leak, since it may be something set up on first use.
- A floor that stops rising only because an operation stopped running is still a leak, if there are enough low points to show that the rise follows that operation's counts more closely than a warm-up's curve. With few major cycles, or troughs that scatter widely, it may pass.
- A suspect is cleared once it can't be behind a tenth of the leak. A smaller leak that's certain is still confirmed.
- If operations explain a leak as well as time does, they get the cost, and both are possible.
- The rate counts every call in the test, even before the first low point. But an operation that isn't confirmed, and that the whole test ran over twice as often as the fitted steps did, only counts at the steps' rate.
- A forecast counts from the last kept reading, for the last run, and supposes no further restart. If the leak was clearly faster in the last quarter of the fitted steps, the forecast goes by that pace, though `per_hour` and the costs stay averages. If the longest run's cycles were clearly getting taller, they're taken to go on doing so. A time past 36,000 years is given as the longest Duration.
- A plan leaves out an operation that's confirmed by itself, and runs the cleared ones throughout. A rare suspect is sped up to five calls a phase. The plan doesn't know if one operation needs another.
- The range holds the true rate at least 95 times in 100. Its least is never negative or above its most, and is 0 unless the verdict is a leak. A leak's rate lies in it, and so does the pace that its forecast goes by.
- A leak or a pass always has a most. Any other verdict has one too, unless there's too little input, the gauge ends in a climb that dwarfs its cycles, or its floor rose to the limit.
- A test that's undecided because it's still climbing keeps its most, and may be within a budget.
- The most leaves out a cache that has clearly filled, and counts one that's still filling. It allows for the troughs' scatter, two timers and a quiet end.
- A climb that dwarfs the cycles counts toward the most of a leak.
- If no leak was found, the most leaves out what a start-up operation left behind. That's one with three quarters of its calls within an eighth of the longest run's length from a start.
- If the floor rose to the limit, a leak's most covers the steepest stretch on the later half of the way there, with the troughs' scatter added. Its rate, costs and least are still the fit's. If no such stretch can be measured, the verdict is undecided.
- A floor that's at the limit from a run's first reading has only risen to it if it gained more than a reading's climb.
- The most is always above 0, since a level that never moved may have gained nearly 1.
- With too few low points for a verdict, there's still a most if some run has five troughs or low points.
- The time to run takes the last run to one and a half times the length at which the range would just settle the budget.
- A budget that isn't a finite number above 0 is refused, after the other checks.
- An unsettled outcome has a time to run, above zero, unless there's no most or a hundred times the test wouldn't do.
- The safe time counts as a forecast does, at the most. It's 0 if the peaks already reach the limit, and never later than a leak's forecast for its peaks.
- A blackout includes both of its ends. Blackouts may come in any order, overlap, or lie outside the test. One that ends before it begins is refused, after the checks of the names and of all the readings.
- A reading in a blackout is left out, and its counts are added to the next kept reading's. They aren't used if there's none, or if that's a run's first.
- If those counts come to more than an Int holds, the input is refused, naming the kept reading.
- However much the blackouts hide, that alone doesn't make a test undecided. Rules 3 and 8 go by the troughs that were seen, as the last two rules say.
- A blackout doesn't break up a run, though a restart during one does. The test lasts from the first kept reading to the last, and each run begins and ends with a kept one.
- Positions in a report or a refusal refer to the caller's whole list.
- A report counts the readings in blackouts, each once, and even one at the very time of a restart. If there are any, the summary's last line gives their number.
- Rule 3 wins over measuring across a blackout. If a run has one, a leak is undecided instead where collections come at even intervals, the troughs whose falls were seen only crept as two timers would take them, and the growth doesn't follow the operations. Its most and its safe time stay.
- So does rule 8. If the longest run has a blackout, a pass is undecided instead where the lowest of the troughs whose falls were seen rose by more than a reading's climb from the second quarter to the last, and was still rising in the last eighth.
