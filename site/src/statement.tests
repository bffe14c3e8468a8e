import ./example { example_records }
import ./helpers { buy, day, june_slip, records_with, sell, split }
import ./statement_cases { faulty_rows, file_of }

fn faults_in(rows: [Text]) -> List<Text> {
  _ = read_statement(file_of(rows), example_records(day("2027-03-01")), 0) catch refusal {
    :bad_rows(bad) = refusal else panic("the file was refused as a whole")
    return bad.map(row => "{row.number}: {row.reason}")
  }

  []
}

test "each type of row is read, with the cells that it doesn't use ignored" {
  text = file_of([
    "Purchase,ALDER,aldmark,2026-09-04,100,,x,x,x,x,x",
    "SALE,Al der,Aldmark,2026-09-04,007,2026-09-04",
    "split,Alder,Aldmark,2026-10-01,x,x,3 for 2,x,x,x,x",
    "dividend,Alder,Aldmark,2025-06-02,100,x,x,a-1,2025-06-10,1000.0,350",
  ])
  statement = read_statement(text, records_with([]), 10)
  expect statement.new_companies.is_empty()
  expect statement.rows.map(row => row.entry) == [
    :event(Event { ..buy(100, "2026-09-04", "2026-09-08"), id: 10 }),
    :event(Event { ..sell(7, "2026-09-04", "2026-09-04"), id: 11 }),
    :event(Event { ..split(3, 2, "2026-10-01"), id: 12 }),
    :slip(Slip { ..june_slip(), id: 13 }),
  ]
}

test "a new company is spelled as in its first row, and nothing gets an id that's in use" {
  text = file_of(["sale, norn  Mills ,Brevia,2026-09-04,1", "sale,Norn Mills,Brevia,2026-09-04,1"])
  statement = read_statement(text, records_with([Slip { ..june_slip(), id: 7 }]), 1)
  expect statement.new_companies == [Company { id: 3, name: "norn  Mills", country: :brevia }]
  sale = Event { ..sell(1, "2026-09-04", "2026-09-08"), company: 3 }
  expect statement.rows.map(row => row.entry)
    == [:event(Event { ..sale, id: 6 }), :event(Event { ..sale, id: 8 })]
}

test "every bad row is listed, with its number and its reason" {
  expect faults_in(faulty_rows) == [
    "3: Corbel Marine is in Corvane, not Brevia.",
    "5: “04/01/2027” under “date” has to be a date such as 2027-02-01.",
    "6: “1,000” under “shares” has to be a whole number from 1 to 999999999999, in plain digits.",
    "7: The tax can't be more than the gross dividend.",
    "8: “fee” under “type” has to be purchase, sale, split or dividend.",
    "9: A split has to change the number of shares.",
  ]
}

test "a new company's first row gives its country, even if that row is bad" {
  expect faults_in(["sale,Norn,Brevia,2027-01-04", "sale,NORN,Aldmark,2027-01-04,1"])
    == ["2: It has nothing under “shares”.", "3: Norn is in Brevia, not Aldmark."]
}

test "a row is bad if the forms would refuse it" {
  (row, reason) = each(
    ("sale,\u{200b},Brevia,2027-01-04,1", "It has nothing under “company”."),
    ("sale,Norn,France,2027-01-04,1", "“France” under “country” has to be one of Aldmark, Brevia,"),
    ("sale,Norn,Brevia,1899-12-31,1", "“1899-12-31” under “date” has to be in a year from 1900"),
    ("sale,Norn,Brevia,2199-12-31,1", "It has nothing under “settled”."),
    ("sale,Norn,Brevia,2027-01-04,1,soon", "“soon” under “settled” has to be a date"),
    ("sale,Norn,Brevia,2027-01-04,1,2027-01-03", "A trade can't settle before it's made."),
    ("dividend,Norn,Brevia,2027-01-04,1,,,\u{200b},2027-01-04,1,1", "It has nothing under “slip”."),
    ("dividend,Norn,Brevia,2027-01-04,1,,,N,2027-01-03,1,1", "A dividend can't be paid before"),
    ("dividend,Norn,Brevia,2027-01-04,1,,,N,2027-01-04,1,", "It has nothing under “withheld”."),
    ("dividend,Norn,Brevia,2027-01-04,1,,,N,2027-01-04,9000,1,008", "It has more cells than"),
  )
  faults = faults_in([row])
  expect faults.size == 1 and faults[0].starts_with("2: {reason}")
}

test "no other form of a date is guessed at" {
  date = each("2027-2-1", "20270201", "2027-02-30", "2027/02/01", "2027-02-01T00:00", "46419")
  expect faults_in(["sale,Norn,Brevia,{date},1"]).size == 1
}

expect parse_shares("999999999999") == 999_999_999_999
expect parse_shares(each("0", "-1", "+1", "1.0", "1e3", "1 000", "1_0", "1000000000000")) is none
expect parse_ratio("10000 for 1") == Ratio { new_shares: 10_000, old_shares: 1 }

expect parse_ratio(
  each("3:2", "3", "3for2", "1.5 for 1", "0 for 1", "1 for 10001", "3 for 2 for 1")
) is none

expect parse_amount("0") == 0 and parse_amount("12.5") == 12.50 and parse_amount("0.07") == 0.07
expect parse_amount("999999999999.00") == 999_999_999_999

expect parse_amount(each("1.000", "1.", ".5", "+1", "-0", "1e2", "1.e2", "1,5", "999999999999.01"))
  is none

test "no text makes the reading panic" (text: Text, has_heading: Bool) {
  _ = read_statement(
    if has_heading { file_of([text]) } else { text },
    records_with([]),
    0,
  ) catch _ {
    return
  }
}
