import icons { Icon }
import locale
import ./dates { Day }
import ./edits
import ./entry_dialog { EditOrRemove, EntryDialog, Field, SaveOrCancel, new_id }
import ./flags { CountryName, CountryOptions }
import ./layout { Heading, Layout }
import ./residence { Residence }
import ./state
import ./treaties { Country }
import ./whole_records { RecordsCard }

view AboutYou() at "/you" in Layout {
  <Heading title="About you" about="What you enter is saved as you go, and stays in this browser."/>
  <div class="columns">
    <Details/>
    <Residences/>
  </div>
  <RecordsCard/>
}

view Details() {
  live claimant = state.records.claimant

  <section class="card stack">
    <hgroup><h2>"Your details"</h2><p>"These go at the top of each claim."</p></hgroup>
    <label>
      "Full name"
      <input
        autocomplete="name"
        value={@claimant.name}
        on.input={state.change(it => it.claimant.name = copy value)}
      />
    </label>
    <label>
      "Tax number"
      <input
        value={@claimant.tax_number}
        on.input={state.change(it => it.claimant.tax_number = copy value)}
      />
    </label>
    <label>
      "Account for refunds"
      <input
        value={@claimant.account}
        on.input={state.change(it => it.claimant.account = copy value)}
      />
    </label>
  </section>
}

view Residences() {
  var editing: Int? = none
  live homes = state.records.residences

  fn remove(id: Int) {
    state.change_with_undo("Residence removed.", it => edits.remove_residence(edit it, id))
  }

  <section class="card stack" tabindex="-1">
    <hgroup>
      <h2>"Where you've lived"</h2>
      <p>"Your residence on the day of a payment decides its treaty."</p>
    </hgroup>
    if @homes.is_empty() {
      <p class="empty">"Add the country that you live in, and any before it."</p>
    }
    <ul class="list residences">
      for at, home in @homes {
        <li>
          <div>
            <CountryName country={home.country}/>
            <small>{period(home, @homes.get(at + 1)?.since)}</small>
          </div>
          <EditOrRemove
            what="residence from {locale.date(home.since)}"
            on.change={@editing = home.id}
            on.remove={remove(home.id)}
          />
        </li>
      }
    </ul>
    <div>
      <button on.click={@editing = new_id()}><Icon name={icons.plus}/>"Add a residence"</button>
    </div>
    if @editing is some(id) { <ResidenceForm id={id} on.close={@editing = none}/> }
  </section>
}

fn period(home: Residence, moved_on: Day?) -> Text {
  last_day = moved_on?.plus_days(-1) else return "From {locale.date(home.since)}"
  "{locale.date(home.since)} to {locale.date(last_day)}"
}

view ResidenceForm(id: Int, on.close) {
  live saved = state.records.residences.first_where(home => home.id == id)

  fn save(country: Country, since: Day) {
    home = Residence { id, country, since }
    state.change(it => edits.save_residence(edit it, home))
    on.close()
  }

  <EntryDialog title="Place of residence" on.close={on.close()}>
    // allow(unchecked-edit): the dialog has one entry, and its untouched fields follow that.
    <form on.submit={save(form)}>
      <div class="fields">
        <Field label="Country">
          <select name="country" value={@saved?.country.name}><CountryOptions/></select>
        </Field>
        <Field label="Resident since">
          <input name="since" type="date" value={@saved?.since}/>
        </Field>
      </div>
      <SaveOrCancel on.cancel={on.close()}/>
    </form>
  </EntryDialog>
}
