import browser
import icons { Icon }
import locale
import router
import widgets/dialog
import ./claim_form { ClaimForm }
import ./claims { Claim }
import ./layout { Heading, Layout }
import ./register { Filing }
import ./repeat_warnings { RepeatWarnings }
import ./schedule { schedule_csv, schedule_of }
import ./state
import ./treaties { Country }
import ./wording { money }

view DraftClaim(country: Country) at "/claims/{country}" in Layout {
  fn file(seen: Claim) {
    question = "Have you sent this claim for {money(seen.refund(), seen.country)}?"
    detail = "Its slips will be locked, and left out of every later claim."
    if not await dialog.confirm(question, detail, accept: "Yes, it's sent") { return }
    number = state.file(seen)
    router.replace("/claims/filed/{number}")
  }

  if state.drafts.first_where(draft => draft.country == country) is some(draft) {
    <Heading title="Claim to {country.label}" about="Send it by {locale.date(draft.file_by())}.">
      <PrintOrDownload sent={draft}/>
      <button
        class="primary"
        disabled={not state.records.claimant.is_complete()}
        on.click={await file(draft)}
      >
        <Icon name={icons.stamp}/>"Mark as filed"
      </button>
    </Heading>
    <p class="muted screen-only">"Mark this claim as filed on the day that you send it."</p>
    if not state.records.claimant.is_complete() {
      <p class="alert warning screen-only">
        <span>"Part A isn't complete. " <a href="/you">"Fill in your details"</a></span>
      </p>
    }
    <RepeatWarnings warnings={state.warnings.filter(warning => draft.has_slip(warning.slip.id))}/>
    <ClaimForm sent={draft} claimant={state.records.claimant}/>
  } else {
    <Heading
      title="Claim to {country.label}"
      about="There's nothing to claim from {country.label} today."
    >
      <a class="button" href="/claims">"All claims"</a>
    </Heading>
  }
}

view FiledClaim(number: Int) at "/claims/filed/{number}" in Layout {
  if state.records.register.filing(number) is some(filing) {
    <Heading
      title="Claim to {filing.sent.country.label}"
      about="This is your copy, as it was sent."
    >
      <PrintOrDownload sent={filing.sent}/>
      <button on.click={await withdraw(filing)}>"Withdraw"</button>
    </Heading>
    if state.disagreeing.has(filing) {
      <p class="alert warning screen-only">
        "Your records have changed since you filed this, and now give other figures. "
        "If the tax office has it, ask them how to correct it. "
        "Sending a new claim as well would claim its payments twice."
      </p>
    }
    <ClaimForm sent={filing.sent} claimant={filing.claimant}>
      <p class="stamp">
        <b>"Filed"</b><span>{locale.date(filing.filed_on)}</span><span>{filing.reference()}</span>
      </p>
    </ClaimForm>
  } else {
    <Heading title="No such claim" about="It may have been withdrawn.">
      <a class="button" href="/claims">"All claims"</a>
    </Heading>
  }
}

fn withdraw(filing: Filing) {
  question = "Withdraw claim {filing.reference()}?"
  expired = filing.sent.expired_count(state.today)
  outcome: Text = if expired == 0 {
    "Its payments can then be claimed again."
  } else {
    "The deadline has passed for {expired.with_noun("payment", "payments")}, which can't be claimed again."
  }

  detail = "{outcome} This copy will be erased. So only do this if you never sent it, or the tax office has returned it unpaid."
  if not await dialog.confirm(question, detail, accept: "Withdraw it", is_destructive: true) {
    return
  }

  state.withdraw(filing)
  router.replace("/claims")
}

view PrintOrDownload(sent: Claim) {
  fn download() {
    Files.download(
      File([schedule_csv(schedule_of(sent, state.records))], "{sent.country.name}-schedule.csv")
    )
  }

  <button class="ghost" on.click={download()}>
    <Icon name={icons.download}/>"Schedule as CSV"
  </button>
  <button on.click={Window.print()}><Icon name={icons.printer}/>"Print"</button>
}
