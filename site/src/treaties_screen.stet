import fields
import extra/data_table { column }
import ./breakdown { estimate }
import ./flags { CountryName }
import ./layout { Heading, Layout }
import ./state
import ./treaties { Country, TimeLimit, time_limit, treaty_rate }
import ./wording { money }

data SourceRow { source: Country }
pub SourceRow is fields.Fields

const sources = Country.all.map(source => SourceRow { source })

view Treaties() at "/treaties" in Layout {
  <Heading
    title="Treaties"
    about="The rates and rules behind every figure. All six countries are invented."
  />
  <article class="card stack">
    <h2>"What each country may keep"</h2>
    <p class="muted">
      "Find the company's country on the left, and where you lived on the day of payment along the top. "
      "Your rates today are in bold."
    </p>
    <Rates/>
  </article>
  <article class="card stack">
    <h2>"What each country requires"</h2>
    <p class="muted">
      "A holding period runs from the day that a purchase settles to the qualifying day."
    </p>
    <Conditions/>
  </article>
}

view Rates() {
  live columns = [column("source", "Paid from", sortable: false)]
    + Country.all.map(home => column(home.name, home.label, numeric: true, has_data: false))
  live table = data_table.table(sources, row => row.source.name, @columns)

  <data_table.Table table={@table} label="Treaty rates" cards={false} class="rates pin-first">
    view cell(row, field) {
      if Country.from_name(field) is some(home) {
        <span class.mine={state.home == home}>{rate_text(row.source, home)}</span>
      } else {
        <CountryName country={row.source}/>
      }
    }
  </data_table.Table>
}

fn rate_text(source: Country, home: Country) -> Text {
  if source == home { return "–" }
  treaty_rate(source, home).map(rate => "{rate}%") else "No treaty"
}

view Conditions() {
  live columns = [
    column("source", "Country", sortable: false),
    column("rate", "Withholds", has_data: false),
    column("holding", "Holding period", has_data: false),
    column("settlement", "Trades settle in", has_data: false),
    column("limit", "Claim within", has_data: false),
    column("worth", "Guide exchange rate", has_data: false),
  ]
  live table = data_table.table(sources, row => row.source.name, @columns)

  <data_table.Table table={@table} label="Conditions" class="conditions">
    view cell(row, field) {
      match field {
        "source" => <CountryName country={row.source}/>
        "rate" => "{row.source.usual_rate}%"
        "holding" => "{row.source.holding_days} days"
        "settlement" => "{Int(row.source.settlement_days).with_noun("business day", "business days")}"
        "worth" => "1 {row.source.currency} = {money(estimate(1, row.source, :brevia), :brevia)}"
        else => "{limit_text(time_limit(row.source))}"
      }
    }
  </data_table.Table>
}

fn limit_text(limit: TimeLimit) -> Text {
  match limit {
    :months_after_payment(months) => "{months} months of payment"
    :years_after_year_end(years) => "{years} years of the year's end"
  }
}
