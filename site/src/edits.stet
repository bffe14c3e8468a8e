// What the forms and the Remove buttons do to one entry of the records.
import unicode
import ./changes { Refusal, keeps_what_is_filed }
import ./dates { Day }
import ./history { Event, Trade }
import ./names
import ./records { Company, Records }
import ./residence { Residence }
import ./slip_numbers { SlipNumber }
import ./slips { Slip }
import ./treaties { Country, usual_settlement }

// Each `save_` function replaces the entry that has the same id, or else adds one.
fn put<T: Copy>(edit entries: List<T>, take entry: T, is_old_version: fn(T) -> Bool) {
  if entries.find_where(is_old_version) is some(at) {
    entries[at] = entry
  } else {
    entries.push(entry)
  }
}

pub fn save_residence(edit records: Records, home: Residence) {
  claim if fails { identical(records, old records) }
  claim keeps_what_is_filed(old records, records)
  claim if (old records).is_reviewable() { records.is_reviewable() }
  claim if succeeds { records.residences.has(home) }
  claim identical(records, Records { ..old records, residences: records.residences })
  claim every other in old records.residences {
    other.id == home.id or records.residences.has(other)
  }

  claim if succeeds {
    every other in records.residences { other.id == home.id or other.since != home.since }
  }

  if records.residences.any(other => other.id != home.id and other.since == home.since) {
    fail Refusal.moved_that_day
  }

  put(edit records.residences, home, other => other.id == home.id)
  records.residences.sort_by(other => other.since)
}

pub fn remove_residence(edit records: Records, id: Int) {
  claim records.residences == old records.residences.filter(home => home.id != id)
  claim identical(records, Records { ..old records, residences: records.residences })

  records.residences.retain(home => home.id != id)
}

// A payment is known by its company. So two companies can't share a name, and one that's in a filed
// claim can't give its name up.
pub fn save_company(edit records: Records, company: Company) {
  claim if fails { identical(records, old records) }
  claim keeps_what_is_filed(old records, records)
  claim if (old records).is_reviewable() { records.is_reviewable() }
  claim if succeeds { records.companies.has(company) }
  claim if succeeds {
    every other in records.companies {
      other.id == company.id or names.key_of(other.name) != names.key_of(company.name)
    }
  }

  if records.register.has_company(company.id) { fail Refusal.company_filed }
  name = names.key_of(company.name)
  if records.companies.any(other => other.id != company.id and names.key_of(other.name) == name) {
    fail Refusal.name_taken
  }

  if records.company(company.id)?.country is some(former) {
    for edit event in records.events {
      if event.company == company.id { move_settlement(edit event, former, company.country) }
    }
  }

  put(edit records.companies, company, other => other.id == company.id)
}

// A trade that settled on the usual day follows its company to another market. Any other day was
// typed in, and stays.
fn move_settlement(edit event: Event, from: Country, to: Country) {
  if event.settles_on() != usual_settlement(from, event.date) { return }
  settles_on = Day.of(usual_settlement(to, event.date)) else return
  event.change = match event.change {
    :purchase(trade) => :purchase(Trade { ..trade, settles_on })
    :sale(trade) => :sale(Trade { ..trade, settles_on })
    :split(_) => return
  }
}

pub fn remove_company(edit records: Records, id: Int) {
  claim if fails { identical(records, old records) }
  claim keeps_what_is_filed(old records, records)
  claim if (old records).is_reviewable() { records.is_reviewable() }
  claim fails == (old records).register.has_company(id)
  claim if succeeds {
    records.company(id) is none
      and records.slips == old records.slips.filter(slip => slip.company != id)
      and records.events == old records.events.filter(event => event.company != id)
      and records.companies == old records.companies.filter(company => company.id != id)
  }

  claim identical(records, Records {
    ..old records,
    companies: records.companies,
    events: records.events,
    slips: records.slips,
  })

  if records.register.has_company(id) { fail Refusal.company_filed }
  records.slips.retain(slip => slip.company != id)
  records.events.retain(event => event.company != id)
  records.companies.retain(company => company.id != id)
}

// A sale of shares that aren't there is let through, since its purchase may be entered next.
pub fn save_event(edit records: Records, event: Event) {
  claim if fails { identical(records, old records) }
  claim keeps_what_is_filed(old records, records)
  claim if (old records).is_reviewable() { records.is_reviewable() }
  claim if succeeds { records.events.has(event) }
  claim identical(records, Records { ..old records, events: records.events })
  claim every other in old records.events { other.id == event.id or records.events.has(other) }

  if records.company(event.company) is none { fail Refusal.company_gone }
  check_event(event)
  if event.change is :split(_) and records.events.any(other => repeats_split(other, event)) {
    fail Refusal.split_that_day
  }

  put(edit records.events, event, other => other.id == event.id)
}

// The two `check_` functions refuse values that contradict each other, in a form or a statement.
pub fn check_event(event: Event) {
  if event.settles_on() < event.date { fail Refusal.settles_early }
  if event.change is :split(ratio) and ratio.new_shares == ratio.old_shares {
    fail Refusal.even_split
  }
}

fn repeats_split(other: Event, split: Event) -> Bool {
  other.change is :split(_)
    and other.id != split.id
    and other.company == split.company
    and other.date == split.date
}

pub fn remove_event(edit records: Records, id: Int) {
  claim records.events == old records.events.filter(event => event.id != id)
  claim identical(records, Records { ..old records, events: records.events })

  records.events.retain(event => event.id != id)
}

spec fn can_be_saved(slip: Slip, records: Records) -> Bool {
  not records.register.has_slip(slip.id)
    and records.company(slip.company) is not none
    and slip.qualifying_day <= slip.paid_on
    and slip.withheld <= slip.gross
}

// A number that's the same as another of the company's takes its spelling, so the repeat is plain.
pub fn save_slip(edit records: Records, slip: Slip) {
  claim if fails { identical(records, old records) }
  claim keeps_what_is_filed(old records, records)
  claim if (old records).is_reviewable() { records.is_reviewable() }
  claim succeeds == can_be_saved(slip, old records)
  claim identical(records, Records { ..old records, slips: records.slips })
  claim every other in old records.slips { other.id == slip.id or records.slips.has(other) }
  claim if succeeds {
    any saved in records.slips { saved == Slip { ..slip, number: saved.number } }
  }

  twin = records.slips.first_where(
    other => other.id != slip.id
      and other.company == slip.company
      and other.number.key == slip.number.key
  )
  save_slip_as_spelled(edit records, Slip { ..slip, number: twin?.number else slip.number })
}

// Use `save_slip` for any slip that's new or changed. This is for reading saved records, whose
// slips have to keep the spellings that they were saved with.
pub fn save_slip_as_spelled(edit records: Records, slip: Slip) {
  claim if fails { identical(records, old records) }
  claim keeps_what_is_filed(old records, records)
  claim if (old records).is_reviewable() { records.is_reviewable() }
  claim succeeds == can_be_saved(slip, old records)
  claim if succeeds {
    any saved in records.slips { saved == Slip { ..slip, number: saved.number } }
  }

  claim identical(records, Records { ..old records, slips: records.slips })
  claim every other in old records.slips { other.id == slip.id or records.slips.has(other) }

  if records.register.has_slip(slip.id) { fail Refusal.slip_filed }
  if records.company(slip.company) is none { fail Refusal.company_gone }
  check_slip(slip)
  number = tidy_number(slip.number.spelling)
  put(edit records.slips, Slip { ..slip, number }, other => other.id == slip.id)
}

pub fn check_slip(slip: Slip) {
  if slip.paid_on < slip.qualifying_day { fail Refusal.paid_early }
  if slip.withheld > slip.gross { fail Refusal.withheld_too_much }
}

pub fn tidy_number(number: Str) -> SlipNumber { SlipNumber(unicode.upper(unicode.trim(number))) }

pub fn remove_slip(edit records: Records, id: Int) {
  claim if fails { identical(records, old records) }
  claim keeps_what_is_filed(old records, records)
  claim if (old records).is_reviewable() { records.is_reviewable() }
  claim fails == (old records).register.has_slip(id)
  claim if succeeds {
    records.slips == old records.slips.filter(slip => slip.id != id)
  }

  claim identical(records, Records { ..old records, slips: records.slips })

  if records.register.has_slip(id) { fail Refusal.slip_filed }
  records.slips.retain(slip => slip.id != id)
}
