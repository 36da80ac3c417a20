// Lemmas about rounding.

part of recut

proof fn only_one_is_nearest(value: Int, part: Int, whole: Int, nearest: Int) {
  require part >= 0, whole > 0
  require if value >= 0 { -whole < 2 * (nearest * whole - value * part) <= whole }
  require if value < 0 { -whole <= 2 * (nearest * whole - value * part) < whole }
  claim nearest == rounded(value, part, whole)
}

proof fn rounding_is_close(value: Int, part: Int, whole: Int) {
  require 0 <= part <= whole, whole > 0

  spec nearest = rounded(value, part, whole)
  claim if value >= 0 { -whole < 2 * (nearest * whole - value * part) <= whole }
  claim if value < 0 { -whole <= 2 * (nearest * whole - value * part) < whole }
  claim if part == 0 { nearest == 0 }
  claim if part == whole { nearest == value }
  claim min(value, 0) <= nearest <= max(value, 0)
}

proof fn rounding_skips_wholes(value: Int, times: Int, rest: Int, whole: Int) {
  require times >= 0, 0 <= rest < whole

  spec fraction = rounded(value, rest, whole)
  claim rounded(value, times * whole + rest, whole) == value * times + fraction
  claim if value >= 0 {
    value * times >= 0 and fraction >= 0
  } else {
    value * times <= 0 and fraction <= 0
  }
}

proof fn stepped_difference_is_close(start: Int, end: Int, step: Int) {
  require step >= 1

  claim is_rounded_total(stepped(end, step) - stepped(start, step), end - start, step)
}
