// Takes the customer from choosing a statement to its refusal, or to its preview and a yes.
import browser
import icons { Icon }
import locale
import uploads
import widgets/dialog
import ./changes { Refusal }
import ./entry_dialog { new_id }
import ./import_preview { Preview }
import ./preview { Plan, plan_import }
import ./sheet { Unusable, max_rows }
import ./state

// `withheld` stays last, so that a comma in it gives a bad row, and not part of an account.
const sample = """
  type,company,country,date,shares,settled,ratio,slip,account,paid,gross,withheld
  purchase,"Sample Mills, Ltd",Aldmark,2026-01-05,100,,,,,,,
  purchase,"Sample Mills, Ltd",Aldmark,2026-02-02,50,2026-02-05,,,,,,
  split,"Sample Mills, Ltd",Aldmark,2026-04-01,,,3 for 2,,,,,
  sale,"Sample Mills, Ltd",Aldmark,2026-05-04,25,,,,,,,
  dividend,"Sample Mills, Ltd",Aldmark,2026-06-15,200,,,S-1,Main 1,2026-06-25,250.00,87.50

  """

pub view ImportButton() {
  var is_open = false

  <button on.click={@is_open = true}><Icon name={icons.upload}/>"Import a statement"</button>
  if @is_open { <ImportDialog on.close={@is_open = false}/> }
}

// A plan doesn't follow the records, so what's on the screen can't change just before a yes.
type Stage = choosing | refused(Unusable) | previewing(text: Text, plan: Plan)

fn stage_for(text: Str) -> Stage {
  :previewing(text, plan_import(text, state.records, new_id())) catch why { :refused(why) }
}

view ImportDialog(on.close) {
  var stage = Stage.choosing
  var stale_answers = 0

  action open(file: File) {
    restart if running

    text = await Files.read_text(file)
    @stage = if text is some(found) { stage_for(found) } else { :refused(:not_text) }
    @stale_answers = 0
  }

  fn accept(text: Str, plan: Plan) {
    if state.import_plan(plan) { return on.close() }
    @stage = stage_for(text)
    @stale_answers += 1
  }

  <dialog.AlertDialog aria-label="Import a statement" class="import" on.close={on.close()}>
    <h2>"Import a statement"</h2>
    // A fresh preview has new buttons, so the rest of a double click can't answer it.
    <div class="stack" key={@stale_answers}>
      if @stale_answers > 0 {
        <p class="alert warning" role="alert" tabindex="-1" autofocus>
          "{Refusal.records_changed.message} The statement has been checked again."
        </p>
      }
      if @stage is :previewing(text, plan) {
        <p tabindex="-1" autofocus={@stale_answers == 0}>
          if plan.adds_nothing() {
            "Nothing in this statement is new."
          } else {
            "Nothing changes until you say yes."
          }
        </p>
        <Preview plan={plan}/>
        <footer>
          if plan.adds_nothing() {
            <button on.click={on.close()}>"Close"</button>
          } else {
            <button on.click={on.close()}>"Cancel"</button>
            <button class="primary" on.click={accept(text, plan)}>"Yes, import"</button>
          }
        </footer>
      } else {
        if @stage is :refused(why) { <Refused why={why}/> } else { <Format/> }
        <footer>
          <button class="ghost" on.click={Files.download(File([sample], "sample-statement.csv"))}>
            <Icon name={icons.download}/>"Download a sample"
          </button>
          <button on.click={on.close()}>"Cancel"</button>
          <uploads.FileButton
            class="primary"
            accept=".csv,text/csv"
            multiple={false}
            on.files={for file in value { open(file) }}
          >
            "Choose a file"
          </uploads.FileButton>
        </footer>
      }
    </div>
  </dialog.AlertDialog>
}

view Format() {
  <p>
    "Choose a CSV file of up to {locale.number(max_rows)} rows, under a heading that names its columns. "
    "You'll see what it adds before anything changes."
  </p>
  <ul>
    <li>
      "Every row has "<b>"type, company, country"</b>" and "<b>"date"</b>", as in 2027-02-01."
    </li>
    <li>"A purchase or a sale has "<b>"shares"</b>", and may have "<b>"settled"</b>"."</li>
    <li>"A split has a "<b>"ratio"</b>", as in 3 for 2."</li>
    <li>
      "A dividend has "<b>"slip, shares, paid, gross"</b>" and "<b>"withheld"</b>
      ", and may have "<b>"account"</b>". Its date is the qualifying day."
    </li>
  </ul>
}

view Refused(why: Unusable) {
  <p class="alert danger" role="alert">"Nothing was imported. {describe(why)}"</p>
  if why is :bad_rows(rows) {
    <ul class="bad-rows">
      for row in rows { <li><b>"Row {row.number}:"</b>" {row.reason}"</li> }
    </ul>
  }
}

fn describe(why: Unusable) -> Text {
  match why {
    :not_text => "This file couldn't be read as UTF-8 text. Save it as CSV UTF-8."
    :empty => "This file is empty, or has only a heading."
    :too_long => "This file has more than {locale.number(max_rows)} rows."
    :bad_rows(rows) => "Correct {rows.size.with_noun("row", "rows")}, and choose the file again."
  }
}
