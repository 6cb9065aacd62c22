// Which day it is for the survey.
import time

// A tally that's dated before this has a slip in its year.
pub const first_year = 2000

// Peru is five hours behind UTC all year. No Andean country is further behind, so a day that has
// come there has come wherever the families live.
pub fn today(now: Moment) -> time.Date { time.date(now - 5h) }

// A day counts from 05:00 UTC, and no sooner. Dates only cover the years 0 to 9999.
pub proof fn a_day_comes_at_midnight_in_peru(day: time.Date, now: Moment) {
  require 0 <= now.ms() <= time.max_millis
  claim (day <= today(now)) == (day.start_of_day().ms() + 5 * 3_600_000 <= now.ms())
}
