import time
import ./dates { Day }

pub fn day(text: Str) -> Day { time.Date.parse(text) else panic("that isn't a date") }
