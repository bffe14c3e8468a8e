import ./changes
import ./example { example_records }
import ./helpers { day, file_first_draft, june_slip, records_with }
import ./importing
import ./statement_cases { file_of, overlapping_file }

const today = day("2027-03-01")

test "each country that has a draft before or after is shown with both" {
  plan = plan_import(overlapping_file, example_records(today), 0)
  expect plan.outlook(today).drafts.map(it => (it.country, it.before, it.after))[..3]
    == [(:aldmark, 1272, 1472), (:brevia, none, 126), (:corvane, 492, 492)]

  sold_out =
    plan_import(file_of(["sale,Alder,Aldmark,2025-01-06,100"]), records_with([june_slip()]), 0)
  expect sold_out.outlook(today).drafts
    == [DraftChange { country: :aldmark, before: 200, after: none }]
}

test "a company is named if it sells too much, or if a slip waits for a purchase to settle" {
  (rows, names): (List<Text>, List<Text>) = each(
    (["sale,Corbel,Corvane,2026-01-05,100"], []),
    (["sale,Corbel,Corvane,2026-01-05,101", "sale,Norn,Brevia,2026-01-05,1"], ["Corbel", "Norn"]),
    (
      ["purchase,Alder,Aldmark,2025-05-05,50,2025-05-20", "sale,Alder,Aldmark,2025-05-06,120"],
      ["Alder"],
    ),
  )
  plan = plan_import(file_of(rows), records_with([june_slip()]), 0)
  expect plan.outlook(today).broken.map(company => company.name) == names
}

test "a filing is named only if the new trades would change it" {
  var records = records_with([june_slip()])
  file_first_draft(edit records, today)
  (date, count) = each(("2025-01-06", 1), ("2026-01-05", 0))
  plan = plan_import(file_of(["sale,Alder,Aldmark,{date},10"]), records, 0)
  expect plan.outlook(today).disagreeing.size == count
}

test "a plan is carried out only on the records that it was made from" {
  plan = plan_import(overlapping_file, example_records(today), 0)
  var records = copy plan.before
  importing.import_entries(edit records, plan.before, plan.added)
  expect records == plan.after()
  expect importing.import_entries(
    edit records,
    plan.before,
    plan.added,
  ) fails changes.Refusal.records_changed
  expect records == plan.after()
}
