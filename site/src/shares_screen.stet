import fields
import icons { Icon }
import locale
import time
import extra/data_table { column }
import widgets/tabs
import ./company_finder { CompanyFinder }
import ./edits
import ./entry_dialog { EditOrRemove, Locked, new_id }
import ./flags { Flag }
import ./history { Change, Event, balances, history_of }
import ./holding_chart { HoldingChart }
import ./import_dialog { ImportButton }
import ./layout { Heading, Layout }
import ./records { Company }
import ./share_forms { CompanyForm, EventForm, EventKind, kind_of }
import ./state
import ./wording { describe_fault }

const max_tabs = 5

view Shares(edit company: Int = 0) at "/shares" in Layout {
  var editing: Int? = none
  live companies = state.records.companies
  live shown = state.records.company(@company) else @companies.first()

  <Heading
    title="Shares"
    about="Your holding on any day is rebuilt from these purchases, sales and splits."
  >
    <ImportButton/>
    <button class="primary" on.click={@editing = new_id()}>
      <Icon name={icons.plus}/>"Add a company"
    </button>
  </Heading>
  if @shown is some(shown) and @companies.size > max_tabs {
    <CompanyFinder companies={@companies} on.pick={@company = value.id}/>
    <CompanyCard key={shown.id} company={shown} on.change={@editing = shown.id}/>
  } else if @shown is some(shown) {
    <tabs.Tabs
      id="companies"
      aria-label="Companies"
      items={@companies}
      selected={shown}
      on.select={@company = value.id}
    >
      view label(item) {
        <span class="flagged"><Flag country={item.country}/>{item.name}</span>
      }
    </tabs.Tabs>
    <tabs.Panel id="companies">
      <CompanyCard key={shown.id} company={shown} on.change={@editing = shown.id}/>
    </tabs.Panel>
  } else {
    <p class="empty">"Add each foreign company that has paid you a dividend."</p>
  }
  if @editing is some(id) {
    <CompanyForm id={id} on.save={@company = id} on.close={@editing = none}/>
  }
}

view CompanyCard(company: Company, on.change) {
  var editing: (Int, EventKind)? = none
  live events = history_of(state.records.events, company.id)

  fn remove(id: Int) {
    state.change_with_undo(
      "{company.name} removed, with its trades and slips.",
      it => edits.remove_company(edit it, id),
    )
  }

  <article class="card stack">
    <header class="card-top">
      <hgroup>
        <h2>{company.name}</h2>
        <p>
          "{company.country.label} asks that shares be held for {company.country.holding_days} days."
        </p>
      </hgroup>
      if state.records.register.has_company(company.id) {
        <Locked/>
      } else {
        <EditOrRemove what={company.name} on.change={on.change()} on.remove={remove(company.id)}/>
      }
    </header>
    if not @events.is_empty() { <HoldingChart company={company}/> }
    <EventTable events={@events} on.change={@editing = value}/>
    <div class="row">
      for kind in EventKind.all {
        <button on.click={@editing = (new_id(), kind)}>
          <Icon name={icons.plus}/>"Add a {kind.name}"
        </button>
      }
    </div>
    if @editing is some((id, kind)) {
      <EventForm id={id} kind={kind} company={company} on.close={@editing = none}/>
    }
  </article>
}

data EventRow {
  id: Int,
  date: time.Date,
  kind: EventKind,
  settles_on: time.Date,
  change: Text,
  balance: Int?,
}

pub EventRow is fields.Fields

view EventTable(events: List<Event>, on.change: (Int, EventKind)) {
  live counts = balances(events)
  live rows = List.filled_by(events.size, at => row_for(events[at], @counts.get(at)))
  live columns = [
    column("date", "Date", sortable: false),
    column("kind", "Event", sortable: false),
    column("settles_on", "Settled", sortable: false),
    column("change", "Shares", sortable: false, numeric: true),
    column("balance", "Balance", sortable: false),
    data_table.actions_column("Changes", width: 96),
  ]
  live table = data_table.table(@rows, row => "{row.id}", @columns)

  fn remove(row: EventRow) {
    state.change_with_undo("{row.kind.label} removed.", it => edits.remove_event(edit it, row.id))
  }

  if events.get(@counts.size) is some(fault) {
    <p class="alert danger" role="alert">{describe_fault(fault)}</p>
  }
  <data_table.Table
    table={@table}
    label="Trades and splits"
    empty="Begin with your first purchase."
  >
    view cell(row, field) {
      match field {
        "date" => "{locale.date(row.date)}"
        "kind" => "{row.kind.label}"
        "settles_on" => "{locale.date(row.settles_on)}"
        "balance" => "{row.balance.map(shares => locale.number(shares)) else "–"}"
        "actions" => <EditOrRemove
          what="{row.kind.name} of {locale.date(row.date)}"
          on.change={on.change((row.id, row.kind))}
          on.remove={remove(row)}
        />
        else => "{@table.cell_text(row, field)}"
      }
    }
  </data_table.Table>
  if @table.page_count > 1 { <data_table.Footer table={@table}/> }
}

fn row_for(event: Event, balance: Int?) -> EventRow {
  EventRow {
    id: event.id,
    date: event.date,
    kind: kind_of(event.change),
    settles_on: event.settles_on(),
    change: change_text(event.change),
    balance,
  }
}

fn change_text(change: Change) -> Text {
  match change {
    :purchase(trade) => "+{locale.number(trade.shares)}"
    :sale(trade) => "−{locale.number(trade.shares)}"
    :split(ratio) => "{ratio.new_shares} for {ratio.old_shares}"
  }
}
