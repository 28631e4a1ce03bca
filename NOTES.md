# Notes

## Open questions
- SPEC.md doesn't say which side of a restart a reading falls on if both have the same time. It could be either, so that reading is left out.
- A gauge that has never come down could be leaking, or be partway through its first cycle. The same goes for one that has had minor collections but no major one. The readings look the same either way, so it can be called a leak.
- Is a long climb after level cycles a leak, or one more cycle? Rule 3 says never, so if the climb has no dips of its own, it's undecided however long it is.
- The floor is what the readings show. If readings and collections are both on timers that drift very slowly apart, the troughs can creep up as a leak's do. Taking readings just after a collection avoids that.

## Rules that must always hold
1. No trend is ever measured across a restart.
2. Operations that always occurred in the same proportion are reported together, and none of them is blamed alone.
3. A gauge that returns to the same floor after every cycle is never called a leak, however high its peaks.
4. A cache that has clearly filled isn't called a leak, and doesn't hide one that stands out from the noise.
5. No operation is given a negative cost.
6. The suggested workload runs each remaining suspect without the others.
7. Input that makes no sense is refused, and too little input is never called healthy.

## Other rules
- Levels and counts are whole numbers, and never negative. Readings may share a time, and restarts may come in any order.
- The counts of a run's first reading aren't used, since some of that work came before the restart.
- An operation that never ran is in no group, and isn't a suspect.
- A verdict needs four steps from one low point to the next, over all the runs, unless the floor keeps falling.
- If over a third of the readings are in cycles that never finished, and no leak was found, the verdict is undecided.
- Growth that came mostly in one step isn't called a leak, since it may be something set up on first use.
- A floor that stops rising only because an operation stopped running is still a leak.
- A suspect is cleared once it can't be behind a tenth of the leak. A smaller leak that's certain is still confirmed.
- If operations explain a leak as well as time does, they get the cost, and both are possible.
- A forecast counts from the last reading, for the last run, and supposes no further restart. A time past 36,000 years is given as the longest Duration.
- A plan leaves out an operation that's confirmed by itself, and runs the cleared ones throughout. It doesn't know if one operation needs another.
