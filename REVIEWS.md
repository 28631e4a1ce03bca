# Reviews

## 2027-01-09, after the ticket on blackouts
I called the library from a program that isn't committed. I tried gauges with known leaks, culprits and forecasts, restarts, late leaks and late caches, spikes, shutdowns, uneven and repeated readings, and blackouts of many places and lengths. 40,000 small odd inputs, with tied times and huge levels, gave no panic. A week of readings with 86,400 blackouts, or 40,000 restarts, took 3 seconds at most. On 2,400 simulated services, the guilty operation was never cleared, and no innocent one was confirmed.

Below, reading m is at minute m, from 0 to 1439. There are no operations, restarts or blackouts unless they're given, and division rounds down. T(P, m) is 200,000 + 1,000 × (60m mod P), and "the timers" are the 1,621 values of P from 180 to 1,800.

### Bugs, worst first
1. **A huge leak is called steady, if it follows a level stretch on a timer.**
   - Input: the level is T(418, m) + 20,000 × max(0, m − 1080).
   - Right: a leak, or at least undecided, by rule 8. Each of the last 51 troughs is higher than the one before, from 352,000 to 7,372,000, with no slowing.
   - Got: `:steady`, "No leak found: the floor is steady." The same report has a most of 1,300,000 an hour, so a budget does catch it. If the leak begins at minute 1200, 81 of the timers are steady, and at a tenth of the leak 82 pass.
   - After a restart too: a day of T(187, m), a restart half a minute after its last reading, and then T(187, m) + 20,000 × m for m from 0 to 359. That's steady, as it is on 98 of the timers. The second run by itself is a leak of 1,200,000 an hour.
2. **A cache that filled hours before the end is called a leak.**
   - Input: the level is 200,000 + 1,000 × (m mod 5) + 5,000 × min(60, max(0, m − 1020)), with a limit of 1,000,000.
   - Right: leveled off, or undecided, by rule 4. All through the last six hours, for 72 cycles, every trough is exactly 500,000.
   - Got: "Leaking 12,600 an hour", with time alone confirmed, and peaks that reach the limit in 9.72 h. The same cache an hour later is undecided.
   - It isn't rare: T(P, m) + 12,500 × min(240, max(0, m − 900)) is full for the last five hours, and is a leak on 415 of the timers. Ten of those are over a budget of 100, such as P = 538, with a least of 45,800 an hour.
3. **One half-hour blackout puts a leak within a budget of half its rate.**
   - Input: the level is 200,000 + 1,000 × (m mod 10) + 2,000 × (m / 10 mod 20) + 20m, which leaks 1,200 an hour. The blackout is from 1190 to 1219, and the budget is 600.
   - Right: over or unsettled. With no blackout the range is 1,080 to 1,280, and it's over. This blackout takes 2% of the readings, and one major collection of seven. The ticket was meant to stop a monitoring failure from passing such a build, and README.md only warns of the range when two thirds of a run are lost.
   - Got: undecided, but "Within the budget of 600", with a most of 340. Any half hour that begins from 1182 to 1200 is within too. That's 19 places of 1,410, so the range's 95 in 100 still holds overall.
   - The other way round: 200,000 + 1,000 × (m mod 6) + 2,000 × (m / 6 mod 10) + 20m is rightly within a budget of 1,300. With a blackout from 1365 to 1394 it's over, with a least of 1,370, and the floor is forecast to reach 400,000 in 3.2 days instead of 5.95.
4. **A one-off release can put a noisy leak within a budget of a tenth of its rate.**
   - Input: the level is 200,000 + 100m + noise, with 300,000 more before minute 900, as if a cache was dropped then. For the noise, start with x = 45. For each reading, set x to 48,271x mod 2,147,483,647 four times, and add up the four values of x mod 1,000. The budget is 600.
   - Right: over or unsettled. The floor gains 6,000 an hour all day, and has gained 54,000 in the nine hours since the release, where the noise spans under 4,000. Without the release, the range is 5,880 to 6,110.
   - Got: undecided, but "Within the budget of 600", with a most of 196. It's rare: 6 of the starting values from 1 to 400 are within, or 11 if the release is at minute 1200.

### Known gaps that could hurt, for the owner to decide
README.md or NOTES.md names each of these, and I saw each.
- **Many short blackouts let a clear leak pass.** T(P, m) + 100m, with blackouts of five readings from minute 10, 40, 70 and so on, is steady on 41 of the timers, and within a budget of half its leak on 6. With no blackouts, none is either. With one blackout from 240 to 1199, 34 pass.
- **A climb with no dips may be steady.** If T(P, m) stops being collected after minute 1199, and climbs 60,000 a minute from there, 81 of the timers are steady. That's 5 in 100, where NOTES.md says about 2.
- **A leak that strikes a few times passes.** 1,000 + 40 × (m mod 6), with 500 more after each of minutes 100, 400 and 700, has leveled off, and is within a budget of 10 an hour.
- **A preload is a leak.** 1,000 + 40 × (m mod 6) + 10 × min(m, 120), with an operation that runs 5 times a minute until minute 120 and another that runs 7m mod 31 times, is "Leaking 50 an hour". Its least is 46.6, though the floor is level for the last 22 hours.
- **Blackouts that hide every collection can break rule 3.** 200,000 + (1,000 + 5m) × (m mod 10) keeps one floor. With every tenth reading in a blackout, from reading 0, it's a leak of 300 an hour. The kept readings can't show otherwise.
- **A warm-up and a single cycle can be a leak, though the gauge came back to its floor.** Take 145 readings that rise by 200 from 0 to 1,000, stay there until minute 25, climb by 10 a minute, fall back to 1,000 at minute 45, and climb by 10 a minute again. That's a leak of 600 an hour. If the first five are 1,000 too, it's undecided. README.md warns of so few cycles, but also said that such a run is checked for on every call, which I've corrected.
