import ./helpers { day }

test "a treaty's rate depends on which way the dividend goes" {
  expect treaty_rate(:esteria, :brevia) == some(12)
  expect treaty_rate(:brevia, :esteria) == some(15)
  expect treaty_rate(:esteria, :fjellund) is none
}

test "a time limit runs from the payment, or from the end of its year" {
  expect deadline(:corvane, day("2025-03-14")) == day("2027-03-14")
  expect deadline(:aldmark, day("2024-01-01")) == day("2027-12-31")
  expect deadline(:aldmark, day("2024-12-31")) == day("2027-12-31")
}

test "a time limit that ends in a shorter month ends on its last day" {
  expect deadline(:corvane, day("2024-02-29")) == day("2026-02-28")
  expect deadline(:dunmoor, day("2025-08-31")) == day("2027-02-28")
}

test "settlement skips the weekend" {
  thursday = day("2026-01-08")
  expect usual_settlement(:corvane, thursday) == day("2026-01-09")
  expect usual_settlement(:aldmark, thursday) == day("2026-01-12")
  expect usual_settlement(:esteria, thursday) == day("2026-01-13")
}
