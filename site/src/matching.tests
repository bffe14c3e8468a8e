import ./helpers { buy, day, june_slip, sell, split }
import ./history { Event }
import ./slip_numbers { SlipNumber }
import ./slips { Slip }

fn matches_of(file: [Entry], here: [Entry]) -> Matches {
  match_rows(List.filled_by(file.size, at => Row { number: at + 2, entry: file[at] }), here)
}

// Gives each row that differs, with the entry that it matched.
fn differing(matches: Matches) -> List<(Int, Entry)> {
  matches.differences.map(difference => (difference.row.number, difference.kept))
}

fn purchase(settles: Str) -> Entry { :event(buy(100, "2026-03-02", settles)) }

test "each existing trade matches one row, and two identical rows are two trades" {
  usual = purchase("2026-03-04")
  expect matches_of([usual, usual], []).added == [usual, usual]
  expect matches_of([usual, usual, usual], [usual, usual])
    == Matches { added: [usual], already_here: 2, differences: [] }
}

test "exact matches come first, and then the file's order" {
  (usual, late, later) = (purchase("2026-03-04"), purchase("2026-03-05"), purchase("2026-03-06"))
  expect matches_of([late, usual], [usual])
    == Matches { added: [late], already_here: 1, differences: [] }
  matches = matches_of([later, late, usual], [usual, usual])
  expect differing(matches) == [(2, usual)] and matches.added == [late]
}

test "a trade of another company, type, date or size is new" {
  other = each(
    Event { ..buy(100, "2026-03-02", "2026-03-04"), company: 2 },
    sell(100, "2026-03-02", "2026-03-04"),
    buy(100, "2026-03-03", "2026-03-04"),
    buy(101, "2026-03-02", "2026-03-04"),
    split(100, 1, "2026-03-02"),
  )
  expect matches_of([:event(other)], [purchase("2026-03-04")]).added == [:event(other)]
}

test "a split or a dividend matches any number of rows, even if an earlier row added it" {
  (first, changed): (Entry, Entry) = each(
    (:event(split(2, 1, "2026-03-02")), :event(split(4, 2, "2026-03-02"))),
    (:slip(june_slip()), :slip(Slip { ..june_slip(), qualifying_day: day("2025-06-03") })),
    (:slip(june_slip()), :slip(Slip { ..june_slip(), paid_on: day("2025-06-11") })),
    (:slip(june_slip()), :slip(Slip { ..june_slip(), shares: 101 })),
    (:slip(june_slip()), :slip(Slip { ..june_slip(), gross: 1000.01 })),
    (:slip(june_slip()), :slip(Slip { ..june_slip(), withheld: 349.99 })),
  )
  here: List<Entry> = each([], [first])
  matches = matches_of([first, changed, first, changed], here)
  expect here + matches.added == [first] and matches.already_here == 1 + here.size
  expect differing(matches) == [(3, first), (5, first)]
}

test "a dividend matches a number that looks the same, and is already here if any such slip agrees" {
  here: List<Entry> = [:slip(Slip { ..june_slip(), shares: 5 }), :slip(june_slip())]
  expect matches_of(
    [:slip(Slip { ..june_slip(), id: 99, number: SlipNumber("A -\u{200b}1") })],
    here,
  ) == Matches { added: [], already_here: 1, differences: [] }
  other =
    each(Slip { ..june_slip(), number: SlipNumber("A-2") }, Slip { ..june_slip(), company: 2 })
  expect matches_of([:slip(other)], here).added == [:slip(other)]
}
