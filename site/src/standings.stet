// The words and colors for where a point or a contract stands.
import ../../src/overview { Status }
import ../../src/verdicts { Standing }

pub table label(standing: Standing) -> Str {
  :standard => "Approved wording"
  :accepted => "Accepted"
  :waiting  => "Needs a lawyer"
  :refused  => "Refused"
}

pub table tone(standing: Standing) -> Literal {
  :standard => "success"
  :accepted => "primary"
  :waiting  => "warning"
  :refused  => "danger"
}

pub table status_label(status: Status) -> Str {
  :changes_needed => "Changes needed"
  :with_legal     => "With legal"
  :ready          => "Ready to sign"
  :signed         => "Signed"
  :dropped        => "Dropped"
}

pub table status_tone(status: Status) -> Literal {
  :changes_needed => "danger"
  :with_legal     => "warning"
  :ready          => "success"
  :signed         => "primary"
  :dropped        => "muted"
}
