// The page's state: the saved records, today's date, and what follows from the two.
import locale
import storage
import time
import ./backup { read_records }
import ./example { example_records }
import ./residence { residence_on }

pub var today = local_today()

live saved =
  storage.slot("records", example_records(@today), from_text: read_records, area: :unsent)

pub live records = @saved.value
pub live home = residence_on(@records.residences, @today)?.country

fn local_today() -> time.Date {
  now = Clock.now()
  locale.local_date(now) else time.date(now)
}

// A claim can expire while the page is open.
task follow_the_date {
  loop {
    await sleep(1m)
    @today = local_today()
  }
}
