import locale
import time
import ./claims { Claim }
import ./flags { CountryName }
import ./layout { Heading, Layout }
import ./state
import ./wording { figure, money }

const warning_days = 90

view Claims() at "/claims" in Layout {
  <Heading title="Claims" about="Each country gets one claim. Open it to print, sign and send."/>
  <DraftCards/>
  if not state.records.register.filings.is_empty() { <FiledClaims/> }
}

view FiledClaims() {
  <section>
    <h2>"Already filed"</h2>
    <ul class="list filings">
      for filing in state.records.register.filings.reversed() {
        <li>
          <div>
            <a href="/claims/filed/{filing.number}">{filing.reference()}</a>
            <small>"Sent to {filing.sent.country.label} on {locale.date(filing.filed_on)}"</small>
            if state.disagreeing.has(filing) {
              <span class="badge warning">"No longer agrees with your records"</span>
            }
          </div>
          {money(filing.sent.refund(), filing.sent.country)}
        </li>
      }
    </ul>
  </section>
}

pub view DraftCards() {
  if state.drafts.is_empty() {
    <p class="empty">"A claim appears here as soon as one of your slips has tax to reclaim."</p>
  } else {
    <div class="drafts">
      for draft in state.drafts.sorted_by(draft => draft.file_by()) { <DraftCard draft={draft}/> }
    </div>
  }
}

view DraftCard(draft: Claim) {
  days_left = time.days_between(state.today, draft.file_by())

  <a class="card draft" href="/claims/{draft.country.name}">
    <strong><CountryName country={draft.country}/></strong>
    <span class="amount">"{figure(draft.refund())} "<small>{draft.country.currency}</small></span>
    <span class="payments muted">{draft.lines.size.with_noun("payment", "payments")}</span>
    if days_left > warning_days {
      <span class="due muted">"Send by {locale.date(draft.file_by())}"</span>
    } else if days_left > 0 {
      <span class="due badge warning">"{days_left.with_noun("day", "days")} left to send"</span>
    } else {
      <span class="due badge danger">"Send it today"</span>
    }
  </a>
}
