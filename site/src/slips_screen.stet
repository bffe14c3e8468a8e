import fields
import icons { Icon }
import locale
import time
import extra/data_table { column }
import ./edits
import ./entry_dialog { EditOrRemove, Locked, new_id }
import ./flags { Flag }
import ./import_dialog { ImportButton }
import ./layout { Heading, Layout }
import ./register
import ./review { Finding }
import ./slip_form { SlipForm }
import ./slips { Money }
import ./state
import ./treaties { Country }
import ./verdict { Verdict, verdict_of }
import ./wording { money }

data SlipRow {
  id: Int,
  company: Text,
  country: Country,
  number: Text,
  account: Text,
  paid_on: time.Date,
  withheld: Money,
  verdict: Verdict,
  status: Text,
  refund: Money?,
}

pub SlipRow is fields.Fields

view Slips() at "/slips" in Layout {
  var editing: Int? = none
  live has_companies = not state.records.companies.is_empty()

  <Heading
    title="Payment slips"
    about="Each slip is checked against your holding. Open one to see the working."
  >
    <ImportButton/>
    if @has_companies {
      <button class="primary" on.click={@editing = new_id()}>
        <Icon name={icons.plus}/>"Add a slip"
      </button>
    }
  </Heading>
  if @has_companies {
    <SlipTable on.change={@editing = value}/>
  } else {
    <div class="empty">
      <p>"A slip belongs to a company, so add your shares first."</p>
      <a class="button" href="/shares">"Go to Shares"</a>
    </div>
  }
  if @editing is some(id) { <SlipForm id={id} on.close={@editing = none}/> }
}

view SlipTable(on.change: Int) {
  live rows = state.findings.map(row_for)
  live columns = [
    column("number", "Slip", also_shows: ["account"]),
    column("company", "Company", filter: true),
    column("paid_on", "Paid"),
    column("status", "Status", filter: true),
    column("withheld", "Withheld"),
    column("refund", "Refund"),
    data_table.actions_column("Changes", width: 96),
  ]
  live table = data_table.table(@rows, row => "{row.id}", @columns, default_sort: "-paid_on")

  fn remove(id: Int) {
    state.change_with_undo("Slip removed.", it => edits.remove_slip(edit it, id))
  }

  <data_table.DataTable
    table={@table}
    label="Payment slips"
    empty="Add a slip for each dividend that you were paid."
  >
    view cell(row, field) {
      match field {
        "number" => <div>
          <a class="row-link" href="/slips/{row.id}">{row.number}</a>
          if not row.account.is_empty() { <small class="account">{row.account}</small> }
        </div>
        "company" => <span class="flagged"><Flag country={row.country}/>{row.company}</span>
        "paid_on" => "{locale.date(row.paid_on)}"
        "status" => <span class="badge {row.verdict.tone}">{row.status}</span>
        "withheld" => "{money(row.withheld, row.country)}"
        "refund" => "{row.refund.map(refund => money(refund, row.country)) else "–"}"
        _ if row.verdict == :filed => <Locked/>
        else => <EditOrRemove
          what="slip {row.number}"
          on.change={on.change(row.id)}
          on.remove={remove(row.id)}
        />
      }
    }
  </data_table.DataTable>
}

fn row_for(finding: Finding) -> SlipRow {
  (slip, verdict) = (finding.slip, verdict_of(finding))
  SlipRow {
    id: slip.id,
    company: finding.company.name,
    country: finding.company.country,
    number: slip.number.spelling,
    account: slip.account?.name else "",
    paid_on: slip.paid_on,
    withheld: slip.withheld,
    verdict,
    status: verdict.label,
    refund: finding.filed_or_claimable()?.refund,
  }
}
