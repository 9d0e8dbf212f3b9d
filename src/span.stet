// The dates of a reporting period.
import time { Date }

// Both days are part of it.
pub data Span { first_day: Date, last_day: Date }
