// Statements to import, for the tests of the rules and of the page.
pub const heading = "type,company,country,date,shares,settled,ratio,slip,paid,gross,withheld"

pub fn file_of(rows: [Text]) -> Text { "{heading}\n{rows.join("\n")}\n" }

// The example already has the first three. The fourth is a new slip of one of its companies, and
// the rest are a new company's, with two identical purchases.
pub const overlapping_rows: List<Text> = [
  "purchase,Halden Alpine Rail,Aldmark,2025-05-26,200,,,,,,",
  "Split,HALDEN ALPINE RAIL,aldmark,2026-06-01,,,2 for 1,,,,",
  "dividend,Halden Alpine Rail,Aldmark,2026-06-22,1200,,,dv-105,2026-07-01,2880.00,1008.00",
  "dividend,Halden Alpine Rail,Aldmark,2027-02-01,900,,,A-1,2027-02-10,1000,350",
  `dividend,"Norn Mills, Ltd",Brevia,2027-01-11,375,,,N-1,2027-01-20,750,195`,
  `purchase,"Norn Mills, Ltd",Brevia,2026-09-04,100,,,,,,`,
  `purchase,"Norn Mills, Ltd",Brevia,2026-09-04,100,,,,,,`,
  `purchase,"Norn Mills, Ltd",Brevia,2026-12-21,50,2026-12-22,,,,,`,
  `split,"Norn Mills, Ltd",Brevia,2027-01-04,,,3 for 2,,,,`,
]

pub const overlapping_file = file_of(overlapping_rows)

// The first is good and the third is blank. Each of the others has a fault of its own.
pub const faulty_rows: List<Text> = [
  "purchase,Corbel Marine,Corvane,2027-01-04,10,,,,,,",
  "purchase,Corbel Marine,Brevia,2027-01-04,10,,,,,,",
  "",
  "sale,Corbel Marine,Corvane,04/01/2027,10,,,,,,",
  `sale,Corbel Marine,Corvane,2027-01-04,"1,000",,,,,,`,
  "dividend,Corbel Marine,Corvane,2027-02-01,600,,,C-1,2027-02-10,100,100.01",
  "fee,Corbel Marine,Corvane,2027-01-04,,,,,,,",
  "split,Corbel Marine,Corvane,2027-01-04,,,1 for 1,,,,",
]

// One purchase and its dividend.
pub fn statement_of(company: Str) -> Text {
  """
    type,company,country,date,shares,slip,paid,gross,withheld
    purchase,{company},Aldmark,2026-01-05,100,,,,
    dividend,{company},Aldmark,2026-12-01,100,Y-1,2026-12-10,100,35
    """
}

// Each company is bought monthly for five years, and pays 1.00 a share each quarter.
pub fn five_years_of(companies: Int) -> List<Text> {
  var rows = List<Text>()
  for company in 1..=companies {
    for bought in 1..=60 {
      month = "{2022 + (bought - 1) / 12}-{((bought - 1) % 12 + 1).zero_pad(2)}"
      rows.push("purchase,C{company},Aldmark,{month}-01,10,,,,,,")
      if bought % 3 != 0 { continue }
      (shares, cents) = (10 * bought, 350 * bought)
      withheld = "{cents / 100}.{(cents % 100).zero_pad(2)}"
      rows.push(
        "dividend,C{company},Aldmark,{month}-15,{shares},,,{month},{month}-25,{shares},{withheld}"
      )
    }
  }

  rows
}
