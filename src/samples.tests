// Values that several modules' tests share.
import time
import ./days { Day }

pub fn on(date: Str) -> Day {
  (time.Date.parse(date) else panic("not a date: {date}")).day_number()
}
