# Notes

## Open questions
- SPEC.md doesn't say which side of a restart a reading falls on if both have the same time. It could be either, so that reading is left out.
- A gauge that has never fallen could be leaking, or be partway through its first cycle. It's judged as a gauge without cycles, such as a count of handles, so it can be called a leak.

## Rules that must always hold
1. No trend is ever measured across a restart.
2. Operations that always occurred in the same proportion are reported together, and none of them is blamed alone.
3. A gauge that returns to the same floor after every cycle is never called a leak, however high its peaks.
4. A cache that has filled and stopped growing isn't called a leak, and doesn't hide one.
5. No operation is given a negative cost.
6. The suggested workload runs each remaining suspect without the others.
7. Input that makes no sense is refused, and too little input is never called healthy.
