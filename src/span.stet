// The dates of a reporting period.
import time { Date }

// Both days are part of it.
pub data Span { first_day: Date, last_day: Date }

pub Span is Shown {
  fn text(self) -> Text { "from {@first_day} to {@last_day}" }
}
