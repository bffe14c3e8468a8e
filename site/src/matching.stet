// Statements overlap, so this decides which of their rows are new.
import ./accounts { is_same_account }
import ./dates { Day }
import ./names
import ./slips { Slip }
import ./statement { Entry, Row }

// A row matches the entries that have its identity.
type Identity =
  | purchase(company: Int, date: Day, shares: Int)
  | sale(company: Int, date: Day, shares: Int)
  | split(company: Int, date: Day)
  | dividend(company: Int, number: Text)

fn identity_of(entry: Entry) -> Identity {
  match entry {
    :event(event) => match event.change {
      :purchase(trade) => :purchase(event.company, event.date, trade.shares)
      :sale(trade) => :sale(event.company, event.date, trade.shares)
      :split(_) => :split(event.company, event.date)
    }
    :slip(slip) => :dividend(slip.company, slip.number.key)
  }
}

// Two trades can be alike in every way, but a split or a dividend only happens once.
fn Identity.can_repeat(self) -> Bool { self is :purchase(_, _, _) | :sale(_, _, _) }

// Whether a row's entry has the same other values as one of its identity that's kept.
fn agree(kept: Entry, in_row: Entry) -> Bool {
  match (kept, in_row) {
    (:event(one), :event(other)) => one.change == other.change
    (:slip(one), :slip(other)) => (one.qualifying_day, one.shares, one.paid_on)
        == (other.qualifying_day, other.shares, other.paid_on)
      and (one.gross, one.withheld) == (other.gross, other.withheld)
      and not names_another_account(other, one)
    else => false
  }
}

// A row that names no account says nothing about its slip's.
pub fn names_another_account(in_row: Slip, kept: Slip) -> Bool {
  named = in_row.account else return false
  not (kept.account is some(account) and is_same_account(account, named))
}

pub data Difference { row: Row, kept: Entry }
pub data Matches { added: List<Entry>, already_here: Int, differences: List<Difference> }

spec fn entries_with(identity: Identity, entries: [Entry]) -> Int {
  entries.count(entry => identity_of(entry) == identity)
}

spec fn rows_with(identity: Identity, rows: [Row]) -> Int {
  rows.count(row => identity_of(row.entry) == identity)
}

// How many entries some rows of one identity stand for.
spec fn meant_by(identity: Identity, rows: [Row]) -> Int {
  count = rows_with(identity, rows)
  if identity is :split(_, _) | :dividend(_, _) { min(count, 1) } else { count }
}

spec fn left_in(free: Map<Identity, List<Entry>>, identity: Identity) -> Int {
  free.get(identity)?.size else 0
}

pub fn match_rows(rows: [Row], here: [Entry]) -> Matches {
  // Just the entries that the records lack are added, and every row is accounted for.
  claim every identity: Identity {
    entries_with(identity, result.added)
      == max(meant_by(identity, rows) - entries_with(identity, here), 0)
  }

  claim every entry in result.added {
    any row in rows { row.entry == entry }
  }

  claim result.added.size + result.already_here + result.differences.size == rows.size

  // These are the entries that a row can still match.
  var free = Map<Identity, List<Entry>>()
  for done, entry in here {
    invariant every other: Identity { left_in(free, other) == entries_with(other, here[..done]) }

    free.get_or_insert(identity_of(entry), []).push(entry)
  }

  // Exact matches go first, so that a row which differs can't take their trades.
  var inexact = List<Row>(), already_here = 0
  for done, row in rows {
    invariant inexact.size + already_here == done
    invariant every other in inexact { rows.has(other) }
    invariant every other: Identity {
      exact = rows_with(other, rows[..done]) - rows_with(other, inexact)
      0 <= exact
        and if other.can_repeat() {
          left_in(free, other) == entries_with(other, here) - exact
        } else {
          left_in(free, other) == entries_with(other, here)
            and (exact == 0 or left_in(free, other) > 0)
        }
    }

    identity = identity_of(row.entry)
    edit entries = free.get_or_insert(identity, [])
    if entries.find_where(entry => agree(entry, row.entry)) is some(at) {
      already_here += 1
      if identity.can_repeat() { _ = entries.remove(at) }
    } else {
      inexact.push(row)
    }
  }

  var added = List<Entry>(), differences = List<Difference>()
  spec after_exact = free
  for done, row in inexact {
    invariant added.size + already_here + differences.size == rows.size - inexact.size + done
    invariant every entry in added {
      any other in rows { other.entry == entry }
    }

    invariant every other: Identity {
      (count, had) = (meant_by(other, inexact[..done]), left_in(after_exact, other))
      entries_with(other, added) == max(count - had, 0)
        and left_in(free, other)
          == if other.can_repeat() { max(had - count, 0) } else { max(had, count) }
    }

    identity = identity_of(row.entry)
    edit entries = free.get_or_insert(identity, [])
    if entries.is_empty() {
      added.push(row.entry)
      if not identity.can_repeat() { entries.push(row.entry) }
    } else if identity.can_repeat() {
      differences.push(Difference { row, kept: entries.remove(0) })
    } else if agree(entries[0], row.entry) {
      already_here += 1
    } else {
      differences.push(Difference { row, kept: entries[0] })
    }
  }

  Matches { added, already_here, differences }
}

// The second time, the rows have other ids, and the entries may be in another order.
pub proof fn adds_nothing_twice(rows: [Row], here: [Entry], again: [Row], now: [Entry]) {
  require every identity: Identity { rows_with(identity, again) == rows_with(identity, rows) }
  require is_permutation(now, here + match_rows(rows, here).added)
  claim match_rows(again, now).added.is_empty()

  added = match_rows(again, now).added
  if added.first() is some(entry) {
    identity = identity_of(entry)
    prove entries_with(identity, now)
      == entries_with(identity, here) + entries_with(identity, match_rows(rows, here).added)
  }
}

// The claims above all call `identity_of`, so this says what they can rely on.
pub proof fn knows_a_match(a: Entry, b: Entry) {
  claim (identity_of(a) == identity_of(b)) == match (a, b) {
    (:slip(one), :slip(other)) => one.company == other.company
      and names.key_of(one.number.spelling) == names.key_of(other.number.spelling)
    (:event(one), :event(other)) => one.company == other.company
      and one.date == other.date
      and match (one.change, other.change) {
        (:purchase(x), :purchase(y)) | (:sale(x), :sale(y)) => x.shares == y.shares
        (:split(_), :split(_)) => true
        else => false
      }
    else => false
  }
}
