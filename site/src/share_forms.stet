import calls
import locale
import unicode
import ./dates { Day }
import ./edits
import ./entry_dialog { EntryDialog, Field, Filled, SaveOrCancel }
import ./flags { CountryOptions }
import ./history { Change, Event, Quantity, Trade }
import ./lots { Ratio, SplitTerm }
import ./records { Company }
import ./state
import ./treaties { Country, usual_settlement }

pub table EventKind | label: Str {
  purchase          | "Purchase"
  sale              | "Sale"
  split             | "Split"
}

pub table kind_of(change: Change) -> EventKind {
  :purchase(_) => :purchase
  :sale(_)     => :sale
  :split(_)    => :split
}

pub view CompanyForm(id: Int, on.save, on.close) {
  live saved = state.records.company(id)

  fn save(name: Filled, country: Country) {
    company = Company { id, name: unicode.trim(name), country }
    state.change(it => edits.save_company(edit it, company))
    on.save()
    on.close()
  }

  <EntryDialog title="Company" on.close={on.close()}>
    // allow(unchecked-edit): the dialog has one entry, and its untouched fields follow that.
    <form on.submit={save(form)}>
      <div class="fields">
        <Field label="Company name"><input name="name" value={@saved?.name}/></Field>
        <Field label="Based in">
          <select name="country" value={@saved?.country.name}><CountryOptions/></select>
        </Field>
      </div>
      <SaveOrCancel on.cancel={on.close()}/>
    </form>
  </EntryDialog>
}

pub view EventForm(id: Int, kind: EventKind, company: Company, on.close) {
  live saved = state.records.events.first_where(event => event.id == id)

  fn save(date: Day, change: Change) {
    entered = Event { id, company: company.id, date, change }
    state.change(it => edits.save_event(edit it, entered))
    on.close()
  }

  fn save_split(date: Day, new_shares: SplitTerm, old_shares: SplitTerm) {
    save(date, :split(Ratio { new_shares, old_shares }))
  }

  fn save_trade(date: Day, shares: Quantity, settles_on: Day?) {
    settlement = settles_on
      else Day.of(usual_settlement(company.country, date))
      else fail calls.invalid("This is required.", field: "settles_on")
    trade = Trade { shares, settles_on: settlement }
    save(date, if kind == :sale { :sale(trade) } else { :purchase(trade) })
  }

  <EntryDialog title="{kind.label} of {company.name}" on.close={on.close()}>
    if kind == :split {
      // allow(unchecked-edit): the dialog has one entry, and its untouched fields follow that.
      <form on.submit={save_split(form)}>
        <SplitFields saved={@saved}/>
        <SaveOrCancel on.cancel={on.close()}/>
      </form>
    } else {
      // allow(unchecked-edit): the dialog has one entry, and its untouched fields follow that.
      <form on.submit={save_trade(form)}>
        <TradeFields key={id} saved={@saved} market={company.country}/>
        <SaveOrCancel on.cancel={on.close()}/>
      </form>
    }
  </EntryDialog>
}

view SplitFields(saved: Event?) {
  live ratio: Ratio? = if saved?.change is some(:split(ratio)) { ratio } else { none }

  <label>
    "First day of trading after the split" <input name="date" type="date" value={saved?.date}/>
  </label>
  <div class="fields">
    <Field label="Every (old shares)">
      <input name="old_shares" inputmode="numeric" value={@ratio?.old_shares else 1}/>
    </Field>
    <Field label="Became (new shares)">
      <input name="new_shares" inputmode="numeric" value={@ratio?.new_shares else 2}/>
    </Field>
  </div>
  <small class="muted">"The new shares count as held for as long as the old ones were."</small>
}

view TradeFields(saved: Event?, market: Country) {
  var traded_on: Day? = saved?.date
  live trade: Trade? = if saved?.change is some(:purchase(trade) | :sale(trade)) {
    trade
  } else {
    none
  }

  // The usual day is left blank, so that it follows a correction of the trade date.
  live unusual_day: Day? = if saved is some(old_trade)
      and old_trade.settles_on() != usual_settlement(market, old_trade.date) {
    old_trade.settles_on()
  } else {
    none
  }

  <label>
    "Number of shares" <input name="shares" inputmode="numeric" value={@trade?.shares}/>
  </label>
  <div class="fields">
    <Field label="Trade date">
      <input name="date" type="date" value={saved?.date} on.input={@traded_on = value}/>
    </Field>
    <Field label="Settlement date (optional)">
      <input name="settles_on" type="date" value={@unusual_day}/>
    </Field>
  </div>
  <small class="muted">
    if @traded_on is some(day) {
      "With no settlement date, it settles on {locale.date(usual_settlement(market, day))}."
    } else {
      "With no settlement date, it settles on {market.label}'s usual day."
    }
  </small>
}
