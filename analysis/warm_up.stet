// The shapes that a filling cache can have. A blend of them follows most rises that slow down.

pub type Curve =
  // Fills ever more slowly, as its hits become more common. It's 63% full after this many seconds.
  | easing(F64)
  // Fills at an even rate until it reaches its capacity, after this many seconds.
  | capped(F64)

// The part that's full, some seconds after the process started.
pub fn Curve.filled(self, age: F64) -> F64 {
  match self {
    :easing(seconds) => 1 - (-age / seconds).exp()
    :capped(seconds) => min(1, age / seconds)
  }
}

// A quick curve is as good as full within the first half of the run, so it can't pass for a leak.
pub fn Curve.is_quick(self, run_seconds: F64) -> Bool {
  match self {
    :easing(seconds) => seconds < run_seconds / 10
    :capped(seconds) => seconds < run_seconds / 4
  }
}

// The easing curves come first, from quickest to slowest. Slower curves than these would be too
// nearly straight to tell from a leak.
pub fn curves(run_seconds: F64) -> List<Curve> {
  List.filled_by(23, i => Curve.easing(run_seconds * F64.exp2(F64(i) / 2 - 10)))
    + List.filled_by(17, i => Curve.capped(run_seconds * F64(i + 1) / 20))
}
