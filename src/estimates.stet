// The bounds of an answer. They're fractions, so that an average's are exact too.

type Count = Int where it >= 1

// `total` thousandths, divided by `count`.
pub data Fraction { total: i128, count: Count = 1 }

pub fn Fraction.floor(self) -> i128 { @total.floor_div(@count) }
pub fn Fraction.ceiling(self) -> i128 { -(-@total).floor_div(@count) }
pub fn Fraction.is_whole(self) -> Bool { @total % @count == 0 }
pub fn Fraction.is_at_most(self, limit: Int) -> Bool { @total <= i128(limit) * @count }
pub fn Fraction.negated(self) -> Fraction { Fraction { total: -@total, count: @count } }

pub fn Fraction.minus(self, other: Fraction) -> Fraction {
  Fraction { total: @total * other.count - other.total * @count, count: @count * other.count }
}

// If `may_be_empty`, it could be that no turbine passes the filter, and then there's no answer.
pub data Estimate { low: Fraction, high: Fraction, may_be_empty: Bool = false }

pub fn Estimate.width(self) -> Fraction { @high.minus(@low) }
