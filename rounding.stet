// The arithmetic of rounding, to whole units for shares and estimates, and to multiples for a step.

part of recut

// Returns value * part / whole. Halves round away from 0, so that a refund cancels its bill in
// every period.
fn portion(value: Int, part: i128, whole: i128) -> Int {
  require 0 <= part <= whole, whole > 0
  claim result == rounded(value, part, whole)

  // An importer's release can tell that this doesn't panic only if the value has no sign.
  magnitude = i128(value).abs().mul_div(part, whole, :half_up)
    else panic("a portion is no more than the value")
  nearest = if value < 0 { -magnitude } else { magnitude }
  proof only_one_is_nearest(value, part, whole, nearest)

  // Without this the proof takes a long search, which each importer would have to repeat.
  proof rounding_is_close(value, part, whole)
  Int(nearest)
}

// Unlike a portion, this can be more than the value. It's none if it doesn't fit in an Int.
fn scaled(value: Int, part: i128, whole: i128) -> Int? {
  proved require part >= 0, whole > 0
  claim (result is not none) == fits(rounded(value, part, whole))
  claim if result is some(amount) { amount == rounded(value, part, whole) }

  (times, rest) = (part / whole, part % whole)
  proof rounding_skips_wholes(value, times, rest, whole)
  multiple = try i128(value).checked_mul(times)
  Int.of(try multiple.checked_add(portion(value, rest, whole)))
}

// Halves go up, even below 0. If they went away from 0, a period that took the running total from
// -50 to 50 would get 200 with a step of 100.
fn nearest_multiple(total: i128, step: Int) -> i128 {
  proved require step >= 1, total.abs() < i128.max_value() / 2
  claim result == stepped(total, step)

  raised = total + step / 2
  raised - raised.floor_mod(step)
}

// The claims are written in terms of these definitions.

// value * part / whole, to the nearest whole number, with halves going away from 0.
spec fn rounded(value: Int, part: Int, whole: Int) -> Int {
  if whole <= 0 { return 0 }
  if value >= 0 {
    (2 * value * part + whole) / (2 * whole)
  } else {
    -((2 * -value * part + whole) / (2 * whole))
  }
}

// The multiple of the step that's nearest to the total, with halves going up.
pub spec fn stepped(total: Int, step: Int) -> Int {
  claim if step >= 1 { result % step == 0 and -step < 2 * (result - total) <= step }

  if step <= 1 { return total }
  (2 * total + step).floor_div(2 * step) * step
}

// Whether the total is a multiple of the step, is less than a step from the exact one, and doesn't
// have the opposite sign.
pub spec fn is_rounded_total(total: Int, exact: Int, step: Int) -> Bool {
  step >= 1
    and total % step == 0
    and -step < total - exact < step
    and (total <= 0 or exact > 0)
    and (total >= 0 or exact < 0)
}
