// Dates as the council writes them, whatever the reader's browser prefers.
import time { Date }
import zone

pub fn long_date(day: Date) -> Text { zone.format("%-d %B %Y", day.start_of_day()) }
pub fn weekday_date(day: Date) -> Text { zone.format("%A %-d %B", day.start_of_day()) }
