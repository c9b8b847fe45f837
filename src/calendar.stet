import time { Date }
import tzdata
import ../share/town

// The date in the town, which in summer isn't always the date in UTC.
pub fn today(now: Moment) -> Date {
  tzdata.load(town.time_zone)?.to_local(now).date else panic("the town's time zone is a real one")
}
