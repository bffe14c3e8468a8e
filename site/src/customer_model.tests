// Follows a customer who enters, corrects, waits, files and withdraws, in both the program and a
// plain model. The model has its own copy of the treaties, and calls none of the program's rules.
import json
import time
import ./accounts { account_named }
import ./assessment { Line }
import ./backup { read_records }
import ./changes
import ./checks { checks_of }
import ./claims { Claim, draft_claims }
import ./edits
import ./filing { file_claim, withdraw_claim }
import ./helpers { day, records_with }
import ./history { Event }
import ./lookalikes { warnings_for }
import ./records { Company, Records }
import ./residence { Residence }
import ./review { review, still_agrees }
import ./share_model { Few, Lag, Step, Tick, date_of, event_for, shares_after_period }
import ./slip_numbers { SlipNumber }
import ./slips { Money, Slip }
import ./treaties { Country, deadline, treaty_rate }
import ./verdict { Verdict, verdict_of }

// A row is the paying country and a column is the residence, in the order of their names.
const no_treaty = -1

const rates = [
  [no_treaty, 15, 15, 10, 20, 15],
  [15, no_treaty, 10, 15, 15, 5],
  [15, 10, no_treaty, no_treaty, 20, 15],
  [10, 15, no_treaty, no_treaty, 10, 0],
  [20, 12, 20, 10, no_treaty, no_treaty],
  [15, 5, 15, 0, no_treaty, no_treaty],
]

const holding_ticks = [3, 2, 4, 1, 6, 2]

fn is_late(source: Country, paid: time.Date, today: time.Date) -> Bool {
  years = today.year - paid.year
  months_and_day = (years * 12 + today.month - paid.month, Int(today.day))
  match source {
    :aldmark => years > 3
    :brevia => years > 4
    :corvane => months_and_day > (24, Int(paid.day))
    :dunmoor => months_and_day > (18, Int(paid.day))
    :esteria => months_and_day > (36, Int(paid.day))
    :fjellund => years > 5
  }
}

// With so few of each, slips often repeat a payment or replace one another.
type CompanyId = Int where 0 <= it <= 2
type SlipId = Int where 0 <= it <= 5

// Spellings with the same `identity` are one account, and 0 is none.
table Spelling | text: Str   | identity: Int {
  blank        | " \u{200b}" | 0
  north        | "North 1"   | 1
  north_again  | "north1"    | 1
  south        | "South 2"   | 2
  west         | "West 3"    | 3
}

data Payment {
  id: SlipId,
  company: CompanyId,
  number: SlipId,
  tick: Tick,
  lag: Lag,
  shares: Few,
  tax: Few,
  account: Spelling,
}

fn slip_of(payment: Payment) -> Slip {
  Slip {
    id: payment.id,
    company: payment.company,
    number: SlipNumber("N{payment.number}"),
    qualifying_day: date_of(payment.tick),
    paid_on: date_of(payment.tick + payment.lag),
    shares: payment.shares * 3,
    gross: 100.01,
    withheld: Money.units(payment.tax * 900),
    account: account_named(payment.account.text),
  }
}

data Figures { slip: Slip, residence: Country, rate: Int, held: Int, eligible: Int, cents: Int }
data Sheet { country: Country, rows: List<Figures> }

data Model {
  countries: [Country; 3],
  has_accounts: Bool,
  moves: Map<Int, Country> = Map(),
  trades: List<(CompanyId, Step)> = [],
  payments: List<Payment> = [],
  filed: List<Sheet> = [],
  today: time.Date = day("2026-01-01"),
}

fn account_of(slip: Slip) -> Int {
  Spelling.all.first_where(it => slip.account?.name == "{it.text}")?.identity else 0
}

fn is_repeat(a: Slip, b: Slip) -> Bool {
  if a.company != b.company { return false }
  (one, other) = (account_of(a), account_of(b))
  if one != 0 and other != 0 and one != other { return a.number == b.number }
  a.number == b.number or a.paid_on == b.paid_on or a.qualifying_day == b.qualifying_day
}

fn Model.filed_slips(self) -> List<Slip> {
  @filed.flat_map(sheet => sheet.rows.map(row => row.slip))
}

fn Model.judge(self, at: Int, drafted: [Figures]) -> (Verdict, Figures?) {
  payment = @payments[at]
  (slip, source) = (slip_of(payment), @countries[payment.company])
  if @filed_slips().has(slip) { return (:filed, none) }
  earlier = @filed_slips() + @payments[..at].map(slip_of)
  if earlier.any(other => is_repeat(other, slip)) { return (:duplicate, none) }
  if slip.paid_on > @today { return (:not_yet_paid, none) }
  if is_late(source, slip.paid_on, @today) { return (:expired, none) }
  paid_with =
    earlier.filter(other => (other.company, other.paid_on) == (slip.company, slip.paid_on))
  if paid_with.any(other => other.qualifying_day != slip.qualifying_day) {
    return (:days_differ, none)
  }

  var home: Country? = none
  for tick in 0..=payment.tick + payment.lag {
    if @moves.get(tick) is some(country) { home = country }
  }

  residence = home else return (:no_residence, none)
  if residence == source { return (:domestic, none) }
  rate = rates[Int(source)][Int(residence)]
  if rate == no_treaty { return (:no_treaty, none) }

  steps = @trades.filter(trade => trade.0 == payment.company).map(trade => trade.1)
  period = holding_ticks[Int(source)]
  shares = shares_after_period(steps, payment.tick, period) else return (:broken_history, none)

  // Each share is claimed once for a day, and the other accounts' slips have had the oldest.
  var left = shares.sorted()
  for row in @filed.flat_map(sheet => sheet.rows) + drafted {
    if (row.slip.company, row.slip.qualifying_day) != (slip.company, slip.qualifying_day) {
      continue
    }

    left.remove_range(0, min(row.eligible, left.size))
  }

  if left.is_empty() { return (:not_held, none) }
  aged = left.count(settled => settled + period <= payment.tick)
  if aged == 0 { return (:too_recent, none) }

  eligible = min(aged, slip.shares)
  cents = (slip.withheld.units - (slip.gross.units * rate).ceil_div(100)) * eligible / slip.shares
  if cents <= 0 { return (:no_excess, none) }
  verdict: Verdict = if eligible == slip.shares { :ready } else { :in_part }
  (verdict, Figures { slip, residence, rate, held: shares.size, eligible, cents })
}

fn Model.judge_all(self) -> (List<Verdict>, List<Figures>) {
  var verdicts = List<Verdict>(), drafted = List<Figures>()
  for at in 0..@payments.size {
    (verdict, figures) = @judge(at, drafted)
    verdicts.push(verdict)
    if figures is some(row) { drafted.push(row) }
  }

  (verdicts, drafted)
}

fn Model.drafts(self) -> List<Sheet> {
  rows = @judge_all().1
  Country.all
    .map(country => Sheet {
      country,
      rows: rows.filter(row => @countries[row.slip.company] == country),
    })
    .filter(sheet => not sheet.rows.is_empty())
}

// Pairs each drafted slip with the first other one that's claimed from its country, has its amounts
// and was paid within a week of it.
fn Model.warnings(self) -> List<(Slip, Slip)> {
  var pairs = List<(Slip, Slip)>()
  for draft in @drafts() {
    claimed = (@filed + [draft])
      .filter(sheet => sheet.country == draft.country)
      .flat_map(sheet => sheet.rows.map(row => row.slip))
    for row in draft.rows {
      slip = row.slip
      week = List.filled_by(15, at => slip.paid_on.plus_days(at - 7))
      twin = @payments.map(slip_of).first_where(other => {
        other != slip
          and claimed.has(other)
          and week.has(other.paid_on)
          and (other.gross, other.withheld) == (slip.gross, slip.withheld)
      })

      if twin is some(other) { pairs.push((slip, other)) }
    }
  }

  pairs
}

fn warnings_in(records: Records, today: time.Date) -> List<(Slip, Slip)> {
  draft_claims(records, today)
    .flat_map(draft => warnings_for(draft, records))
    .map(warning => (warning.slip, warning.other))
}

// The days on which a slip's standing turns.
type Turn = before_payment | payment | last_day | too_late

type Action =
  | enter(Payment)
  | enter_under_all(Payment)
  | enter_for_accounts(Payment, [(Spelling, Few); 3])
  | enter_with_other_day(Payment, Spelling, Lag)
  | remove(SlipId)
  | trade(CompanyId, Step)
  | move(Tick, Country)
  | wait(SlipId, Turn)
  | file(CompanyId)
  | withdraw(Lag)

fn act(edit records: Records, edit model: Model, action: Action) {
  match action {
    :enter(drawn) => {
      payment = if model.has_accounts { drawn } else { Payment { ..drawn, account: :blank } }
      if model.filed_slips().any(slip => slip.id == payment.id) {
        expect edits.save_slip(edit records, slip_of(payment)) fails changes.Refusal.slip_filed
        return
      }

      edits.save_slip(edit records, Slip {
        ..slip_of(payment),
        number: SlipNumber(" n{payment.number}"),
      })

      match model.payments.find_where(other => other.id == payment.id) {
        some(at) => model.payments[at] = payment
        none => model.payments.push(payment)
      }
    }
    :enter_under_all(payment) => for company in 0..3 {
      act(edit records, edit model, :enter(Payment {
        ..payment,
        id: (payment.id + company) % 6,
        company,
      }))
    }
    :enter_for_accounts(payment, parts) => for at, (account, shares) in parts {
      act(edit records, edit model, :enter(Payment {
        ..payment,
        id: (payment.id + at) % 6,
        number: (payment.number + at) % 6,
        shares,
        account,
      }))
    }
    :enter_with_other_day(payment, account, lag) => {
      act(edit records, edit model, :enter(payment))
      tick = Tick.of(payment.tick + payment.lag - lag) else return
      (id, number) = ((payment.id + 1) % 6, (payment.number + 1) % 6)
      act(edit records, edit model, :enter(Payment { ..payment, id, number, tick, lag, account }))
    }
    :remove(id) => if model.filed_slips().any(slip => slip.id == id) {
      expect edits.remove_slip(edit records, id) fails changes.Refusal.slip_filed
    } else {
      edits.remove_slip(edit records, id)
      model.payments.retain(payment => payment.id != id)
    }
    :trade(company, step) => {
      event = Event { ..event_for(step), id: model.trades.size, company }
      if is_bad_split(model, company, step) {
        expect edits.save_event(edit records, event) fails changes.Refusal.even_split
          | changes.Refusal.split_that_day
        return
      }

      edits.save_event(edit records, event)
      model.trades.push((company, step))
    }
    :move(tick, country) => {
      edits.save_residence(edit records, Residence { id: tick, country, since: date_of(tick) })
      model.moves[tick] = country
    }
    :wait(at, turn) => if model.payments.get(at) is some(payment) {
      model.today = day_of_turn(turn, model.countries[payment.company], slip_of(payment))
    }
    :file(company) => {
      country = model.countries[company]
      draft =
        draft_claims(records, model.today).first_where(it => it.country == country) else return
      number = file_claim(edit records, draft, model.today)
      filing = records.register.filing(number) else panic("it was just filed")
      expect still_agrees(filing, review(records, model.today))
      model.filed += model.drafts().filter(sheet => sheet.country == country)
    }
    :withdraw(at) => if at < model.filed.size {
      filing = copy records.register.filings[at]
      withdraw_claim(edit records, filing)
      _ = model.filed.remove(at)
    }
  }
}

fn is_bad_split(model: Model, company: CompanyId, step: Step) -> Bool {
  :split(tick, after, before) = step else return false
  after == before
    or model.trades.any(it => it.0 == company and it.1 is :split(other, _, _) and other == tick)
}

// This only picks a day, and `is_late` judges it.
fn day_of_turn(turn: Turn, source: Country, slip: Slip) -> time.Date {
  match turn {
    :before_payment => slip.paid_on.plus_days(-1) else panic("that's a date")
    :payment => slip.paid_on
    :last_day => deadline(source, slip.paid_on)
    :too_late => deadline(source, slip.paid_on).plus_days(1) else panic("that's a date")
  }
}

fn sheet_of(sent: Claim) -> Sheet {
  Sheet { country: sent.country, rows: sent.lines.map(figures_of) }
}

fn figures_of(line: Line) -> Figures {
  Figures {
    slip: line.slip,
    residence: line.residence,
    rate: line.rate,
    held: line.held,
    eligible: line.eligible,
    cents: line.refund.units,
  }
}

// A duplicate is told that another slip counts in its place exactly when that one is claimed.
fn has_true_words_for_duplicates(records: Records, model: Model) -> Bool {
  claimed = (model.filed + model.drafts()).flat_map(sheet => sheet.rows.map(row => row.slip))
  findings = review(records, model.today)
  findings.all(finding => {
    :repeats(other) = finding.standing else return true
    checks_of(finding, findings)[0].detail.contains("counts in its place") == claimed.has(other)
  })
}

test "every rate and holding period is the model's" {
  (source, home) = (each(Country.all), each(Country.all))
  expect (treaty_rate(source, home) else no_treaty) == rates[Int(source)][Int(home)]
  expect source.holding_days == 15 * holding_ticks[Int(source)]
}

test "the verdicts, drafts and filings match the model's after every action" (
  countries: [Country; 3],
  first_home: Country,
  payments: [Payment; 4],
  drawn: [Action; 24],
) {
  var model = Model { countries, has_accounts: each(false, true) }
  var records = Records {
    claimant: records_with([]).claimant,
    companies: List.filled_by(3, id => Company {
      id,
      name: "Company {id}",
      country: countries[id],
    }),
  }

  // A home, some shares and some slips come first, so that there's usually something to claim.
  opening = [Action.move(1, first_home)]
    + List.filled_by(3, company => Action.trade(company, :buy(0, 0, 4)))
    + payments.map(payment => Action.enter(payment))
  for action in opening + drawn.map(action => action) {
    act(edit records, edit model, action)
    expect review(records, model.today).map(verdict_of) == model.judge_all().0
    expect draft_claims(records, model.today).map(sheet_of) == model.drafts()
    expect records.register.filings.map(filing => sheet_of(filing.sent)) == model.filed
    expect has_true_words_for_duplicates(records, model)
    expect warnings_in(records, model.today) == model.warnings()
  }

  expect read_records(json.encode(records)) == records
}
