import ./claims { draft_claims }
import ./helpers { day }

// Aldmark gives back 20% of 1,680, of two thirds of 2,700, and of 2,880. Corvane gives back 20% of
// 1,080 and of two thirds of 1,125, and 15% of 840. Dunmoor gives back 25% of 1,150, and Esteria
// 15% of 3,000.
test "the example tells the same story on any day" (days_later: u16) {
  today = day("2020-01-01").plus_days(days_later) else panic("that's a date")
  drafts = draft_claims(example_records(today), today)
  expect drafts.map(draft => "{draft.country.label} {draft.refund()}")
    == ["Aldmark 1272.00", "Corvane 492.00", "Dunmoor 287.50", "Esteria 450.00"]
}
