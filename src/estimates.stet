// The bounds of an answer. They're fractions, so that an average's are exact too.

type Count = Int where it >= 1

// `total` thousandths, divided by `count`.
pub data Fraction { total: i128, count: Count = 1 }

pub fn Fraction.floor(self) -> i128 { @total.floor_div(@count) }
pub fn Fraction.ceiling(self) -> i128 { -(-@total).floor_div(@count) }

pub fn Fraction.minus(self, other: Fraction) -> Fraction {
  Fraction { total: @total * other.count - other.total * @count, count: @count * other.count }
}

pub data Estimate { low: Fraction, high: Fraction }

pub fn Estimate.width(self) -> Fraction { @high.minus(@low) }
