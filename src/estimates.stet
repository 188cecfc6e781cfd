// The bounds of an answer. They're fractions, so that an average's are exact too.
import ./truth { is_exact_enough, is_inside }

type Count = Int where it >= 1

// `total` thousandths, divided by `count`.
pub data Fraction { total: i128, count: Count = 1 }

pub fn Fraction.floor(self) -> i128 {
  claim result * @count <= @total < (result + 1) * @count

  @total.floor_div(@count)
}

pub fn Fraction.ceiling(self) -> i128 {
  claim (result - 1) * @count < @total <= result * @count

  -(-@total).floor_div(@count)
}

pub fn Fraction.is_whole(self) -> Bool { @total % @count == 0 }
pub fn Fraction.is_at_most(self, limit: Int) -> Bool { @total <= i128(limit) * @count }
pub fn Fraction.negated(self) -> Fraction { Fraction { total: -@total, count: @count } }

// The whole parts are compared first, since a width's total times another's count may overflow.
pub fn Fraction.is_below(self, other: Fraction) -> Bool {
  claim result == (@total * other.count < other.total * @count)

  (whole, other_whole) = (@floor(), other.floor())
  proof floors_order(self, other, whole, other_whole)
  proof floors_order(other, self, other_whole, whole)
  if whole != other_whole { return whole < other_whole }
  (@total - whole * @count) * other.count < (other.total - whole * other.count) * @count
}

pub fn Fraction.minus(self, other: Fraction) -> Fraction {
  Fraction { total: @total * other.count - other.total * @count, count: @count * other.count }
}

// If `may_be_empty`, it could be that no turbine passes the filter, and then there's no answer.
pub data Estimate { low: Fraction, high: Fraction, may_be_empty: Bool = false }

pub fn Estimate.width(self) -> Fraction { @high.minus(@low) }

// An estimate in whole thousandths, as the operator reads it.
pub data Rounded { low: i128, high: i128, width: i128 }

// The ends are rounded outward and the width upward, so rounding never overstates the precision.
pub fn Estimate.rounded(self) -> Rounded {
  claim result.low * @low.count <= @low.total < (result.low + 1) * @low.count
  claim (result.high - 1) * @high.count < @high.total <= result.high * @high.count

  // An answer that's inside the estimate is inside the rounded range.
  claim every answer: Fraction {
    if is_inside(answer.total, answer.count, self) {
      result.low * answer.count <= answer.total <= result.high * answer.count
    }
  }

  // The rounded width is within a tolerance just when the exact one is.
  claim every tolerance: Int {
    (result.width <= tolerance)
      == is_exact_enough(Estimate { ..self, may_be_empty: false }, tolerance)
  }

  Rounded { low: @low.floor(), high: @high.ceiling(), width: @width().ceiling() }
}

proof fn floors_order(a: Fraction, b: Fraction, a_floor: Int, b_floor: Int) {
  require a.total < (a_floor + 1) * a.count, b_floor * b.count <= b.total
  claim if a_floor < b_floor { a.total * b.count < b.total * a.count }
}
