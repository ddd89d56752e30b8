// Ways of getting from one number to another.

pub fn mix(from: F64, to: F64, share: F64) -> F64 { from + (to - from) * share }

// This is 0 up to `from` and 1 from `to` on, and rises steadily in between.
pub fn ramp(value: F64, from: F64, to: F64) -> F64 {
  ((value - from) / (to - from)).clamp(0.0, 1.0)
}

// The same, but it starts and ends gently.
pub fn ease(value: F64, from: F64, to: F64) -> F64 {
  share = ramp(value, from, to)
  share * share * (3.0 - 2.0 * share)
}

expect [ramp(5.0, 10.0, 20.0), ramp(12.5, 10.0, 20.0), ramp(25.0, 10.0, 20.0)] == [0.0, 0.25, 1.0]
expect ease(15.0, 10.0, 20.0) == 0.5
