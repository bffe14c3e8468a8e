import unicode
import ./accounts { account_named }
import ./dates { Day }
import ./edits
import ./entry_dialog { EntryDialog, Field, Filled, SaveOrCancel }
import ./history { Quantity }
import ./slip_numbers { SlipNumber }
import ./slips { Amount, Slip }
import ./state

pub view SlipForm(id: Int, on.close) {
  live saved = state.records.slips.first_where(slip => slip.id == id)

  fn save(
    company: Int,
    number: Filled,
    qualifying_day: Day,
    paid_on: Day,
    shares: Quantity,
    gross: Amount,
    withheld: Amount,
    account: Text,
  ) {
    slip = Slip {
      id,
      company,
      number: SlipNumber(number),
      qualifying_day,
      paid_on,
      shares,
      gross,
      withheld,
      account: account_named(unicode.trim(account)),
    }

    state.change(it => edits.save_slip(edit it, slip))
    on.close()
  }

  <EntryDialog title="Payment slip" on.close={on.close()}>
    // allow(unchecked-edit): the dialog has one entry, and its untouched fields follow that.
    <form on.submit={save(form)}>
      <label>
        "Paid by"
        <select name="company" value={@saved?.company}>
          <option value="">"Choose a company"</option>
          for company in state.records.companies {
            <option value={company.id}>"{company.name} ({company.country.currency})"</option>
          }
        </select>
      </label>
      <div class="fields">
        <Field label="Slip number"><input name="number" value={@saved?.number.spelling}/></Field>
        <Field label="Shares on the slip">
          <input name="shares" inputmode="numeric" value={@saved?.shares}/>
        </Field>
        <Field label="Qualifying day (record date)">
          <input name="qualifying_day" type="date" value={@saved?.qualifying_day}/>
        </Field>
        <Field label="Payment date">
          <input name="paid_on" type="date" value={@saved?.paid_on}/>
        </Field>
        <Field label="Gross dividend">
          <input name="gross" inputmode="decimal" value={@saved?.gross}/>
        </Field>
        <Field label="Tax withheld">
          <input name="withheld" inputmode="decimal" value={@saved?.withheld}/>
        </Field>
      </div>
      <small class="muted">"Give both amounts as totals, in the company's currency."</small>
      <Field label="Custody account"><input name="account" value={@saved?.account?.name}/></Field>
      <small class="muted">
        "Optional. If each of your accounts gets its own slip, name the account on every one."
      </small>
      <SaveOrCancel on.cancel={on.close()}/>
    </form>
  </EntryDialog>
}
