// Answers as the operator reads them.
import ./amounts { format }
import ./estimates { Estimate }

pub fn estimate(estimate: Estimate) -> Text {
  "range: {format(estimate.low.floor())}..{format(estimate.high.ceiling())}\n"
    + "width: {format(estimate.width().ceiling())}\n"
}
