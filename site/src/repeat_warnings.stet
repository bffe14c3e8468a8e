import ./first_few { RestOnRequest, shown_count }
import ./lookalikes { Warning, max_days_apart }
import ./slips { Slip, share_a_holding }
import ./state

pub view RepeatWarnings(warnings: List<Warning>) {
  var shows_all = false

  if warnings.is_empty() { return }
  <aside class="alert warning screen-only repeat-warnings">
    <div>
      <strong>"A dividend may be claimed twice"</strong>
      <ul>
        for warning in warnings[..shown_count(warnings.size, @shows_all)] key warning.slip.id {
          <li>
            <a href="/slips/{warning.slip.id}">"Slip {name_of(warning.slip)}"</a>
            " may repeat "
            <a href="/slips/{warning.other.id}">"slip {name_of(warning.other)}"</a>
            if reference_of(warning.other) is some(reference) {
              ", filed in {reference}."
            } else {
              "."
            }
          </li>
        }
      </ul>
      <RestOnRequest total={warnings.size} nouns="warnings" shows_all={edit @shows_all}/>
      <p>
        "The gross and the tax withheld are the same, and the payment dates are at most {max_days_apart} days apart. "
        "If two slips are for one dividend, remove the extra one before you send its claim."
        if warnings.any(warning => share_a_holding(warning.slip, warning.other)) {
          " But keep both if each of their accounts really was paid."
        }
      </p>
    </div>
  </aside>
}

fn name_of(slip: Slip) -> Text {
  company = state.records.company(slip.company) else panic("every slip has a company")
  in_account = slip.account.map(account => " (account {account})") else ""
  "{slip.number} of {company.name}{in_account}"
}

fn reference_of(slip: Slip) -> Text? {
  state.records.register.find_line(filed => filed.id == slip.id)?.filing.reference()
}
