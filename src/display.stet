// Answers as the operator reads them.
import ./amounts { format }
import ./estimates { Estimate, Fraction }
import ./sea { Report }

// The ends are rounded outward and the width upward, so rounding never overstates the precision.
pub fn estimate(found: Estimate?) -> Text {
  some(estimate) = found else return "range: none, since no turbine passes the filter\n"
  var text = "range: {format(estimate.low.floor())}..{format(estimate.high.ceiling())}"
  if not (estimate.low.is_whole() and estimate.high.is_whole()) {
    text.add(" (exactly {exactly(estimate.low)}..{exactly(estimate.high)})")
  }

  if estimate.may_be_empty { text.add(", if any turbine passes the filter") }
  text + "\nwidth: {format(estimate.width().ceiling())}\n"
}

fn exactly(fraction: Fraction) -> Text {
  if fraction.is_whole() { return format(fraction.floor()) }
  "{format(fraction.total)}/{fraction.count}"
}

pub fn reports(reports: [Report]) -> Text {
  var text = ""
  for report in reports {
    text.add("tick {report.tick}: {report.turbine} reported {report.sensor}={format(report.value)}")
    text.add(", so its range is now {report.agreed}\n")
  }

  text
}
