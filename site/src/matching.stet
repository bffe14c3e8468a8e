// Statements overlap, so this decides which of their rows are new.
import ./dates { Day }
import ./names
import ./statement { Entry, Row }

// A row matches the entries that have its identity.
type Identity =
  | purchase(company: Int, date: Day, shares: Int)
  | sale(company: Int, date: Day, shares: Int)
  | split(company: Int, date: Day)
  | dividend(company: Int, number: Text)

fn identity_of(entry: Entry) -> Identity {
  match entry {
    :event(event) => match event.change {
      :purchase(trade) => :purchase(event.company, event.date, trade.shares)
      :sale(trade) => :sale(event.company, event.date, trade.shares)
      :split(_) => :split(event.company, event.date)
    }
    :slip(slip) => :dividend(slip.company, names.key_of(slip.number))
  }
}

// Two trades can be alike in every way, but a split or a dividend only happens once.
fn Identity.can_repeat(self) -> Bool { self is :purchase(_, _, _) | :sale(_, _, _) }

// Whether two entries of one identity have the same other values.
fn agree(a: Entry, b: Entry) -> Bool {
  match (a, b) {
    (:event(one), :event(other)) => one.change == other.change
    (:slip(one), :slip(other)) => (one.qualifying_day, one.shares, one.paid_on)
        == (other.qualifying_day, other.shares, other.paid_on)
      and (one.gross, one.withheld) == (other.gross, other.withheld)
    else => false
  }
}

pub data Difference { row: Row, kept: Entry }
pub data Matches { added: List<Entry>, already_here: Int, differences: List<Difference> }

pub fn match_rows(rows: [Row], here: [Entry]) -> Matches {
  // These are the entries that a row can still match.
  var free = Map<Identity, List<Entry>>()
  for entry in here { free.get_or_insert(identity_of(entry), []).push(entry) }

  // Exact matches go first, so that a row which differs can't take their trades.
  var inexact = List<Row>(), already_here = 0
  for row in rows {
    identity = identity_of(row.entry)
    edit entries = free.get_or_insert(identity, [])
    if entries.find_where(entry => agree(entry, row.entry)) is some(at) {
      already_here += 1
      if identity.can_repeat() { _ = entries.remove(at) }
    } else {
      inexact.push(row)
    }
  }

  var added = List<Entry>(), differences = List<Difference>()
  for row in inexact {
    identity = identity_of(row.entry)
    edit entries = free.get_or_insert(identity, [])
    if entries.is_empty() {
      added.push(row.entry)
      if not identity.can_repeat() { entries.push(row.entry) }
    } else if identity.can_repeat() {
      differences.push(Difference { row, kept: entries.remove(0) })
    } else if agree(entries[0], row.entry) {
      already_here += 1
    } else {
      differences.push(Difference { row, kept: entries[0] })
    }
  }

  Matches { added, already_here, differences }
}
