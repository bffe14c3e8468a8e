import ./helpers { day, held_for }

fn lots_of(older: Shares, newer: Shares) -> List<Lot> {
  [
    Lot { held_since: day("2025-01-01"), shares: older },
    Lot { held_since: day("2025-03-01"), shares: newer },
  ]
}

test "a sale takes the oldest shares first" {
  expect after_sale(lots_of(100, 50), 30) == lots_of(70, 50)
  expect after_sale(lots_of(100, 50), 120) == lots_of(0, 30)
}

test "a split multiplies each lot and keeps its date" {
  expect after_split(lots_of(100, 50), Ratio { new_shares: 3, old_shares: 1 }) == lots_of(300, 150)
}

test "fractions of a share go to the newer lot" {
  expect after_split(lots_of(15, 16), Ratio { new_shares: 1, old_shares: 10 }) == lots_of(1, 2)
}

test "the shares that are old enough split by the same ratio" (
  older: u16,
  newer: u16,
  ratio: Ratio,
) {
  split = after_split(lots_of(older, newer), ratio)
  expect held_for(split, 30, day("2025-03-02")) == Int(older) * ratio.new_shares / ratio.old_shares
}
