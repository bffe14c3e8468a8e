// A claim as the tax office receives it.
import locale
import extra/data_table { Query, column }
import ./claims { Claim }
import ./flags { Flag }
import ./records { Claimant }
import ./schedule { ScheduleRow, schedule_of }
import ./state
import ./treaties { tax_office }
import ./wording { figure, money }

pub view ClaimForm(sent: Claim, claimant: Claimant, children: view()) {
  live rows = schedule_of(sent, state.records)
  country = sent.country

  <article class="form-sheet">
    <header>
      <span class="crest"><Flag country={country}/></span>
      <hgroup>
        <p class="eyebrow">"To the {tax_office(country)} of {country.label}"</p>
        <h2>"Claim for a refund of dividend tax"</h2>
      </hgroup>
      children()
    </header>

    <h3>"A. Claimant"</h3>
    <dl class="boxes">
      <div><dt>"Full name"</dt><dd>{claimant.name}</dd></div>
      <div><dt>"Tax number"</dt><dd>{claimant.tax_number}</dd></div>
      <div><dt>"Account for refunds"</dt><dd>{claimant.account}</dd></div>
    </dl>

    <h3>"B. Amount claimed"</h3>
    <dl class="boxes">
      <div><dt>"Gross dividends"</dt><dd>{money(@rows.sum(row => row.gross), country)}</dd></div>
      <div><dt>"Tax withheld"</dt><dd>{money(@rows.sum(row => row.withheld), country)}</dd></div>
      <div class="claimed"><dt>"Refund claimed"</dt><dd>{money(sent.refund(), country)}</dd></div>
    </dl>

    <h3>"C. Supporting schedule, in {country.currency}"</h3>
    <Schedule rows={@rows}/>

    <h3>"D. Declaration"</h3>
    <p>
      "On each qualifying day, the eligible shares had been settled in my name for at least {country.holding_days} days. " "On each day of payment, I lived in the country shown. I have made no other claim for these payments."
    </p>
    <div class="signature"><span>"Place and date"</span><span>"Signature"</span></div>
  </article>
}

view Schedule(rows: List<ScheduleRow>) {
  live columns = [
    column("company", "Company", sortable: false, cell_class: "wrap"),
    column("qualifying_day", "Qualifying day", sortable: false),
    column("eligible_shares", "Eligible shares", sortable: false),
    column("treaty_rate", "Treaty", sortable: false),
    column("gross", "Gross", sortable: false),
    column("withheld", "Withheld", sortable: false),
    column("refund", "Refund", sortable: false),
  ]
  live table = data_table.table(rows, id_of, @columns, Query { page_size: rows.size })

  <data_table.Table table={@table} label="Supporting schedule">
    view cell(row, field) {
      match field {
        "company" => <div>
          {row.company}<small>"Slip {row.slip}"</small>
          if not row.account.is_empty() { <small class="account">"Account {row.account}"</small> }
        </div>
        "qualifying_day" => <div>
          {locale.date(row.qualifying_day)}<small>"Paid {locale.date(row.paid_on)}"</small>
        </div>
        "eligible_shares" => <EligibleShares row={row}/>
        "treaty_rate" => <div>"{row.treaty_rate}%"<small>{row.residence}</small></div>
        "gross" => "{figure(row.gross)}"
        "withheld" => "{figure(row.withheld)}"
        else => <strong>{figure(row.refund)}</strong>
      }
    }
  </data_table.Table>
}

// A company pays each account once on a day. The name's size says where the name ends.
fn id_of(row: ScheduleRow) -> Text {
  "{row.paid_on} {row.company.size} {row.company} {row.account}"
}

view EligibleShares(row: ScheduleRow) {
  <div>
    "{locale.number(row.eligible_shares)} of {locale.number(row.shares_on_slip)}"
    <small>
      "{locale.number(row.shares_held)} held"
      if row.held_too_briefly > 0 { ", {locale.number(row.held_too_briefly)} too briefly" }
    </small>
    if row.claimed_on_other_slips > 0 {
      <small>"{locale.number(row.claimed_on_other_slips)} claimed on other slips"</small>
    }
  </div>
}
