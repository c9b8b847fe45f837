import time { Date }
import tzdata
import ../share/town

// The date in the town, which in summer isn't always the date in UTC.
pub fn today(now: Moment) -> Date {
  tzdata.load(town.time_zone)?.to_local(now).date else panic("the town's time zone is a real one")
}

test "the town's day begins an hour before UTC's in summer" {
  expect "{today(time.parse("2027-01-31T23:30:00Z") else never)}" == "2027-01-31"
  expect "{today(time.parse("2027-07-31T23:30:00Z") else never)}" == "2027-08-01"
}
