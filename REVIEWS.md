# Reviews

These have since been mended: the first review's bugs 1 and 2 and its climb with no dips, and the second's bugs 1 and 5 and its readings after a shutdown. README.md gives the limits of each mend.

## 2027-01-09, after the ticket on blackouts
I called the library from a program that isn't committed. I tried gauges with known leaks, culprits and forecasts, restarts, late leaks and late caches, spikes, shutdowns, uneven and repeated readings, and blackouts of many places and lengths. 40,000 small odd inputs, with tied times and huge levels, gave no panic. A week of readings with 86,400 blackouts, or 40,000 restarts, took 3 seconds at most. On 2,400 simulated services, the guilty operation was never cleared, and no innocent one was confirmed.

Below, reading m is at minute m, from 0 to 1439. There are no operations, restarts or blackouts unless they're given, and division rounds down. T(P, m) is 200,000 + 1,000 × (60m mod P), and "the timers" are the 1,621 values of P from 180 to 1,800.

### Bugs, worst first
1. **A huge leak is called steady, if it follows a level stretch on a timer.**
   - Input: the level is T(418, m) + 20,000 × max(0, m − 1080).
   - Right: a leak, or at least undecided, by rule 8. Each of the last 51 troughs is higher than the one before, from 352,000 to 7,372,000, with no slowing.
   - Got: `:steady`, "No leak found: the floor is steady." The same report has a most of 1,300,000 an hour, so a budget does catch it. If the leak begins at minute 1200, 81 of the timers are steady, and at a tenth of the leak 82 pass.
   - After a restart too: a day of T(187, m), a restart half a minute after its last reading, and then T(187, m) + 20,000 × m for m from 0 to 359. That's steady, as it is on 98 of the timers. The second run by itself is a leak of 1,200,000 an hour.
2. **A cache that filled hours before the end is called a leak.**
   - Input: the level is 200,000 + 1,000 × (m mod 5) + 5,000 × min(60, max(0, m − 1020)), with a limit of 1,000,000.
   - Right: leveled off, or undecided, by rule 4. All through the last six hours, for 72 cycles, every trough is exactly 500,000.
   - Got: "Leaking 12,600 an hour", with time alone confirmed, and peaks that reach the limit in 9.72 h. The same cache an hour later is undecided.
   - It isn't rare: T(P, m) + 12,500 × min(240, max(0, m − 900)) is full for the last five hours, and is a leak on 415 of the timers. Ten of those are over a budget of 100, such as P = 538, with a least of 45,800 an hour.
3. **One half-hour blackout puts a leak within a budget of half its rate.**
   - Input: the level is 200,000 + 1,000 × (m mod 10) + 2,000 × (m / 10 mod 20) + 20m, which leaks 1,200 an hour. The blackout is from 1190 to 1219, and the budget is 600.
   - Right: over or unsettled. With no blackout the range is 1,080 to 1,280, and it's over. This blackout takes 2% of the readings, and one major collection of seven. The ticket was meant to stop a monitoring failure from passing such a build, and README.md only warns of the range when two thirds of a run are lost.
   - Got: undecided, but "Within the budget of 600", with a most of 340. Any half hour that begins from 1182 to 1200 is within too. That's 19 places of 1,410, so the range's 95 in 100 still holds overall.
   - The other way round: 200,000 + 1,000 × (m mod 6) + 2,000 × (m / 6 mod 10) + 20m is rightly within a budget of 1,300. With a blackout from 1365 to 1394 it's over, with a least of 1,370, and the floor is forecast to reach 400,000 in 3.2 days instead of 5.95.
4. **A one-off release can put a noisy leak within a budget of a tenth of its rate.**
   - Input: the level is 200,000 + 100m + noise, with 300,000 more before minute 900, as if a cache was dropped then. For the noise, start with x = 45. For each reading, set x to 48,271x mod 2,147,483,647 four times, and add up the four values of x mod 1,000. The budget is 600.
   - Right: over or unsettled. The floor gains 6,000 an hour all day, and has gained 54,000 in the nine hours since the release, where the noise spans under 4,000. Without the release, the range is 5,880 to 6,110.
   - Got: undecided, but "Within the budget of 600", with a most of 196. It's rare: 6 of the starting values from 1 to 400 are within, or 11 if the release is at minute 1200.

### Known gaps that could hurt, for the owner to decide
README.md or NOTES.md names each of these, and I saw each.
- **Many short blackouts let a clear leak pass.** T(P, m) + 100m, with blackouts of five readings from minute 10, 40, 70 and so on, is steady on 41 of the timers, and within a budget of half its leak on 6. With no blackouts, none is either. With one blackout from 240 to 1199, 34 pass.
- **A climb with no dips may be steady.** If T(P, m) stops being collected after minute 1199, and climbs 60,000 a minute from there, 81 of the timers are steady. That's 5 in 100, where NOTES.md says about 2.
- **A leak that strikes a few times passes.** 1,000 + 40 × (m mod 6), with 500 more after each of minutes 100, 400 and 700, has leveled off, and is within a budget of 10 an hour.
- **A preload is a leak.** 1,000 + 40 × (m mod 6) + 10 × min(m, 120), with an operation that runs 5 times a minute until minute 120 and another that runs 7m mod 31 times, is "Leaking 50 an hour". Its least is 46.6, though the floor is level for the last 22 hours.
- **Blackouts that hide every collection can break rule 3.** 200,000 + (1,000 + 5m) × (m mod 10) keeps one floor. With every tenth reading in a blackout, from reading 0, it's a leak of 300 an hour. The kept readings can't show otherwise.
- **A warm-up and a single cycle can be a leak, though the gauge came back to its floor.** Take 145 readings that rise by 200 from 0 to 1,000, stay there until minute 25, climb by 10 a minute, fall back to 1,000 at minute 45, and climb by 10 a minute again. That's a leak of 600 an hour. If the first five are 1,000 too, it's undecided. README.md warns of so few cycles, but also said that such a run is checked for on every call, which I've corrected.

## 2027-01-09, a second review
I looked where the review above didn't, again from a caller that isn't committed: gauges that reach their limit, forecasts soon after a restart, workloads in phases, changes in how often the gauge is read, crash loops and idle ends. I didn't try its four bugs again. Its notation holds here too.

These held up:
- I ran 1,440 suggested plans, and each confirmed the guilty operation and no other.
- I let 971 unsettled tests go on for their `run_for`, and 898 were then settled.
- 9,000 simulated services, with mixed collectors, loads, restarts and gaps, gave no panic, and never cleared the guilty operation. 21 confirmed an innocent one or time alone, 13 passed a large leak but not its budget, and 8 healthy ones on timers were leaks.
- A week of readings, one a minute with 1,000 operations, took 3 seconds.

### Bugs, worst first
1. **A leak that uses up the resource passes, and is within the budget.**
   - Input: the level is min(4,096, 100 + 8m), with a limit of 4,096 and a budget of 100. That's a count of handles that runs out at minute 500, in a process that stays up.
   - Right: a leak, or at least undecided, and not within. The floor rose in a straight line, and stopped only at the level where the caller said that the resource runs out. Readings 0 to 499 alone are "Leaking 480 an hour", and over. Running for longer shouldn't turn that into a pass.
   - Got: `:leveled_off`, "No leak found: the floor rose and then leveled off", and within, with a most of 0.0833 an hour. The only sign is a safe time of 0.
   - Counts don't help. README.md's example, run for 1,440 minutes with `in_use` at 0 and the level capped at 4,096, passes in the same way, though the uploads go on all day.
2. **A cache at start-up hides the larger of two leaks, and puts the test within its budget.**
   - Input: operation A runs m² mod 199 times a minute while m < 360, and never after. B runs 7m mod 31 times a minute. Each call of either leaks 50. The level is 200,000 + all that has leaked + 10,000 × (m mod 6) + 5,000 × min(m, 60). The budget is 50,000, and the limit is 10,000,000.
   - Right: 113,000 an hour, with both confirmed, over the budget, and peaks at the limit in about 2.5 days. Without the cache, the report gives that rate, those standings and that outcome. A ran for five hours and 50 cycles after the cache was full, with no noise. By rule 4 a filled cache doesn't hide a leak, and NOTES.md says that the rate counts every call in the test.
   - Got: "Leaking 45,000 an hour", with B as "100% of the leak", and within, with a most of 46,000. The safe time is 6.11 days. A leaked 60% of the total, but is `unmeasured`, so it isn't among the culprits. It does get a phase in the plan.
   - It's the same wherever A's end is, from minute 100 to 361. From 362 on, A is confirmed and it's over.
3. **Soon after a restart, the forecast and the safe time are more than twice too late.**
   - Input: F(m) is 200,000 + 5,000 × min(m, 60) + 1,000 × (m mod 5) + 100m. There's a day of F, a restart half a minute after its last reading, and then F(0) to F(9), a minute apart. The limit is 700,000.
   - Right: about 32.6 h, since F first reaches the limit at minute 1964, and the first run shows the warm-up that's still to come. The safe time is meant to be the soonest that it could happen. With 70 readings after the restart, the forecast is rightly 31.5 h.
   - Got: "Peaks reach the limit in 3.13 days", and "At the most, peaks could reach the limit in 3.08 days." With 40 readings after the restart, the safe time is still 48.1 h, against a true 32.1.
4. **Reading a gauge twice as often as it changes can put a leak within a twelfth of its rate.**
   - Input: the level is T(1309, m) + 20m, which leaks 1,200 an hour, and the budget is 100. Each level is read again half a minute later, as when a metric is refreshed once a minute and read twice. Listing each reading twice at the same time does the same.
   - Right: unsettled, as it is without the repeats, where the most is 6,450. Repeats add nothing, and README.md says that on a timer the range is no narrower than a reading's climb allows.
   - Got: filling, but within, with a most of 0.275 an hour. It's rare: with repeats at the same time, the range misses this leak on 24 of the timers, and 6 are within a budget of 600. Without them it misses on none.
5. **A healthy gauge is called a leak if it's read less often from midway.**
   - Input: the level is T(727, m), but from minute 720 on, only the even minutes are read.
   - Right: a pass or undecided, by rule 3. Every cycle begins at exactly 200,000, and the lowest trough of each quarter differs by 5,000 at most, where a reading's climb is 60,000 or more. It's steady if it's read every minute all day, or every other minute all day.
   - Got: "Leaking 291 an hour", with time alone confirmed. That's so on 35 of the timers, and on none at either even pace. Their leasts are low enough that none is over a budget of 100.

### Known gaps that could hurt, for the owner to decide
- **Two readings after a shutdown can pass a clear leak.** README.md only discounts a fall that the last reading alone shows. T(394, m) + 400m with one more reading of 0 is "Leaking 23,900 an hour". With two, it's "No leak found: the floor is steady", as on 220 of the timers, and the rest are undecided. At a quarter of that leak, 799 are steady. None was within a budget of half its leak. A user would have to know to list the shutdown as a blackout.
- **A leak in a shorter last run is usually within the budget,** as when a new build is deployed during the test. Take a day of T(P, m), a restart, and 300 readings of T(P, m) + 400m, which leaks 24,000 an hour. 1,259 of the timers are within a budget of 12,000. At 60,000 an hour, 69 are within a budget of 30,000. README.md names this under the range's limits.
