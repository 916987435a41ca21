// A stretch of days, including both of its ends.
import time { Date }

pub data Span { first: Date, last: Date }

pub fn Span.has(self, day: Date) -> Bool { @first <= day and day <= @last }
