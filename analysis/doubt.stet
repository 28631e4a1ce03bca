// Why the readings don't settle the question.
pub table Doubt      | explanation: Str {
  too_few_low_points | "there are too few low points between restarts"
  unfinished_cycle   | "the gauge climbed for long without finishing a cycle"
  unclear_growth     | "the floor rose, but too little or too unevenly to call it a leak"
  still_climbing     | "the floor was still climbing when a run ended"
  reached_limit      | "the gauge reached its limit, and so couldn't show any more growth"
}
