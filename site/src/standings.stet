// The words and colors for where a point stands.
import ../../src/review { Point }
import ../../src/verdicts { Standing }

pub table label(standing: Standing) -> Str {
  :standard => "Approved wording"
  :accepted => "Accepted"
  :waiting  => "Needs a lawyer"
  :refused  => "Refused"
}

pub table tone(standing: Standing) -> Literal {
  :standard => "success"
  :accepted => "primary"
  :waiting  => "warning"
  :refused  => "danger"
}

pub fn topic(point: Point) -> Text { point.ours?.title else "Not in the book" }

// Tells a point from the others on its screen.
pub fn full_name(point: Point) -> Text { "{point.name}: {topic(point)}" }
