// A customer to explore. Her dates count back from today, so that her story never goes stale.
import time
import ./dates { Day }
import ./history { Event, Quantity, Trade }
import ./lots { Ratio }
import ./records { Claimant, Company, Records }
import ./residence { Residence }
import ./slip_numbers { SlipNumber }
import ./slips { Money, Slip }
import ./treaties { usual_settlement }

type Step =
  | buy(Quantity)
  | sell(Quantity)
  | split(Ratio)
  | dividend(shares: Quantity, each_share: Money)

pub fn example_records(today: time.Date) -> Records {
  var records = Records {
    is_example: true,
    claimant: Claimant {
      name: "Marit Osgood",
      tax_number: "FJ 4471 0923",
      account: "FJ62 0400 1187 5530",
    },
    residences: [
      Residence { id: 1, country: :brevia, since: weeks_before(today, 420) },
      Residence { id: 2, country: :fjellund, since: weeks_before(today, 60) },
    ],
  }

  // One purchase is too recent for its dividend, and a split comes three weeks before another.
  add_story(edit records, today, Company { id: 1, name: "Halden Alpine Rail", country: :aldmark }, [
    (165, :buy(400)),
    (140, :dividend(400, 4.20)),
    (92, :buy(200)),
    (88, :dividend(600, 4.50)),
    (39, :split(Ratio { new_shares: 2, old_shares: 1 })),
    (36, :dividend(1200, 2.40)),
    (20, :sell(300)),
  ])

  // One claim has expired and one soon will. A slip overlooks a sale, and another came twice.
  add_story(edit records, today, Company { id: 2, name: "Corbel Marine", country: :corvane }, [
    (150, :buy(900)),
    (126, :dividend(900, 1.10)),
    (101, :dividend(900, 1.20)),
    (80, :sell(300)),
    (74, :dividend(900, 1.25)),
    (22, :dividend(600, 1.40)),
    (22, :dividend(600, 1.40)),
  ])

  // Her move took her out of one treaty, and into a better one.
  add_story(edit records, today, Company { id: 3, name: "Solano Orchards", country: :esteria }, [
    (120, :buy(1500)), (96, :dividend(1500, 2)), (44, :dividend(1500, 2.10)),
  ])
  add_story(edit records, today, Company { id: 4, name: "Thistle & Crane", country: :dunmoor }, [
    (70, :buy(250)), (50, :dividend(250, 1.80)), (30, :buy(100)), (10, :dividend(350, 2)),
  ])

  records
}

// Each step comes with how many weeks ago it was.
fn add_story(edit records: Records, today: time.Date, company: Company, story: [(Int, Step)]) {
  records.companies.push(company)
  for at, (weeks, step) in story {
    (id, date) = (company.id * 100 + at, weeks_before(today, weeks))
    settles_on = usual_settlement(company.country, date)
    change: history.Change = match step {
      :buy(shares) => :purchase(Trade { shares, settles_on })
      :sell(shares) => :sale(Trade { shares, settles_on })
      :split(ratio) => :split(ratio)
      :dividend(shares, each_share) => {
        records.slips.push(slip_for(id, company, date, shares, each_share * shares))
        continue
      }
    }

    records.events.push(Event { id, company: company.id, date, change })
  }
}

fn slip_for(
  id: Int,
  company: Company,
  qualifying_day: Day,
  shares: Quantity,
  gross: Money,
) -> Slip {
  Slip {
    id,
    company: company.id,
    number: SlipNumber("DV-{id}"),
    qualifying_day,
    paid_on: qualifying_day.plus_days(9) else panic("a Day is far from the calendar's end"),
    shares,
    gross,
    withheld: gross.mul_div(company.country.usual_rate, 100, :half_up) else never,
  }
}

fn weeks_before(today: time.Date, weeks: Int) -> Day {
  today.monday().plus_days(-7 * weeks) else panic("today is far from the calendar's start")
}
