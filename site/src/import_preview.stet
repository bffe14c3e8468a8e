// Shows what an import would add, what it would leave, and what would follow.
import locale
import extra/data_table { column }
import ./flags { CountryName }
import ./history { Event }
import ./matching { Difference, names_another_account }
import ./names { looks_blank }
import ./preview { DraftChange, Outlook, Plan }
import ./records { Company }
import ./sheet { Heading }
import ./slips { Money, Slip }
import ./state
import ./statement { Entry }
import ./treaties { Country }
import ./wording { figure, money, shares }

pub view Preview(plan: Plan) {
  live outlook = plan.outlook(state.today)
  splits = plan.added.events.count(event => event.change is :split(_))

  <Cautions outlook={@outlook}/>
  if not plan.ignored.is_empty() { <IgnoredColumns headings={plan.ignored}/> }
  <dl class="stats counts">
    <Count label="New trades" count={plan.added.events.size - splits}/>
    <Count label="New splits" count={splits}/>
    <Count label="New slips" count={plan.added.slips.size}/>
    <Count label="Already here" count={plan.already_here}/>
  </dl>
  if not plan.added.companies.is_empty() {
    <div>
      <h3>{plan.added.companies.size.with_noun("new company", "new companies")}</h3>
      <ul class="long new-companies">
        for company in plan.added.companies { <li>"{company.name} ({company.country.label})"</li> }
      </ul>
    </div>
  }
  if not plan.differences.is_empty() { <Differences plan={plan}/> }
  <Drafts drafts={@outlook.drafts}/>
}

view Cautions(outlook: Outlook) {
  if outlook.broken.is_empty() and outlook.disagreeing.is_empty() { return }
  <div class="alert warning">
    <ul class="long cautions">
      for filing in outlook.disagreeing {
        <li>"Your filed claim {filing.reference()} wouldn't agree with your records."</li>
      }
      for company in outlook.broken { <li>"{company.name}'s trades wouldn't add up."</li> }
    </ul>
  </div>
}

view IgnoredColumns(headings: List<Heading>) {
  <div>
    <h3>{headings.size.with_noun("column is ignored", "columns are ignored")}</h3>
    <ul class="long ignored-columns">
      for heading in headings {
        <li>
          if looks_blank(heading.text) {
            "Column {heading.number}, which has no heading"
          } else {
            "“{heading.text}”"
          }
        </li>
      }
    </ul>
  </div>
}

view Count(label: Str, count: Int) {
  <div><dt>{label}</dt><dd>{locale.number(count)}</dd></div>
}

view Differences(plan: Plan) {
  companies = Map.of(plan.before.companies + plan.added.companies, it => (it.id, it.name))

  <div>
    <h3>
      {plan.differences.size.with_noun(
        "row differs, and is left out",
        "rows differ, and are left out",
      )}
    </h3>
    <ul class="long differences">
      for difference in plan.differences key difference.row.number {
        <li><b>"Row {difference.row.number}:"</b>" {describe(difference, companies)}"</li>
      }
    </ul>
  </div>
}

fn describe(difference: Difference, companies: Map<Int, Text>) -> Text {
  (company, what) = subject_of(difference.kept)
  (in_row, kept) = (values_of(difference.row.entry), values_of(difference.kept))
  var text = "{companies.get(company) else panic("every entry has a company")}, {what}."
  for at, (label, value) in in_row {
    if value != kept[at].1 {
      text.add(" {label}: {value} in this row, but {kept[at].1} is kept.")
    }
  }

  if (difference.row.entry, difference.kept) is (:slip(given), :slip(slip))
      and names_another_account(given, slip) {
    text.add(" Account: {account_of(given)} in this row, but {account_of(slip)} is kept.")
  }

  text
}

fn account_of(slip: Slip) -> Text { slip.account?.name else "none" }

fn subject_of(entry: Entry) -> (Int, Text) {
  match entry {
    :slip(slip) => (slip.company, "slip {slip.number}")
    :event(event) => (
      event.company,
      match event.change {
        :purchase(trade) => "purchase of {shares(trade.shares)} on {locale.date(event.date)}"
        :sale(trade) => "sale of {shares(trade.shares)} on {locale.date(event.date)}"
        :split(_) => "split of {locale.date(event.date)}"
      },
    )
  }
}

// The values in which a row can differ from the entry that it matches, apart from the account.
fn values_of(entry: Entry) -> List<(Text, Text)> {
  match entry {
    :slip(slip) => [
      ("Qualifying day", locale.date(slip.qualifying_day)),
      ("Shares", locale.number(slip.shares)),
      ("Paid", locale.date(slip.paid_on)),
      ("Gross", figure(slip.gross)),
      ("Withheld", figure(slip.withheld)),
    ]
    :event(event) => if event.change is :split(ratio) {
      [("Ratio", "{ratio.new_shares} for {ratio.old_shares}")]
    } else {
      [("Settled", locale.date(event.settles_on()))]
    }
  }
}

view Drafts(drafts: List<DraftChange>) {
  live columns = [
    column("country", "Draft claim to", sortable: false),
    column("before", "Before", sortable: false),
    column("after", "After", sortable: false),
  ]
  live table = data_table.table(drafts, draft => draft.country.name, @columns)

  <data_table.Table
    table={@table}
    label="Draft claims"
    cards={false}
    empty="There's no draft claim, before or after."
  >
    view cell(draft, field) {
      match field {
        "country" => <CountryName country={draft.country}/>
        "before" => <span class="figure">{amount_text(draft.before, draft.country)}</span>
        else => <span class="figure">{amount_text(draft.after, draft.country)}</span>
      }
    }
  </data_table.Table>
}

fn amount_text(amount: Money?, country: Country) -> Text {
  amount.map(refund => money(refund, country)) else "Nothing"
}
