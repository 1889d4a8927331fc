// A float's square root can fall on the wrong side of a whole millimetre, so the C library's answer
// is settled in exact arithmetic.
import ./units { Metres }

// Whether `root` is the least whole number whose square isn't below dividend / divisor.
pub spec fn is_root_rounded_up(root: Int, dividend: Int, divisor: Int) -> Bool {
  dividend <= root * root * divisor
    and (root == 0 or (root > 0 and (root - 1) * (root - 1) * divisor < dividend))
}

// The root of dividend / divisor square millimetres, given an estimate of it in metres. It's none
// if the estimate is wrong.
pub fn root_rounded_up(estimate: F64, dividend: i128, divisor: i128) -> Metres? {
  claim if result is some(root) { is_root_rounded_up(root.units, dividend, divisor) }

  nearest = (try Metres.from_float(estimate, :half_up)).units
  root = if covers(nearest, dividend, divisor) { nearest } else { nearest + 1 }
  is_least = root == 0 or (root > 0 and not covers(root - 1, dividend, divisor))
  if covers(root, dividend, divisor) and is_least { Metres.units(root) } else { none }
}

fn covers(root: i128, dividend: i128, divisor: i128) -> Bool { root * root * divisor >= dividend }
