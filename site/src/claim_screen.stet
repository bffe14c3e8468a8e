import browser
import icons { Icon }
import locale
import ./claim_form { ClaimForm }
import ./claims { Claim }
import ./layout { Heading, Layout }
import ./schedule { schedule_csv, schedule_of }
import ./state
import ./treaties { Country }

view DraftClaim(country: Country) at "/claims/{country}" in Layout {
  if state.drafts.first_where(draft => draft.country == country) is some(draft) {
    <Heading title="Claim to {country.label}" about="Send it by {locale.date(draft.file_by())}.">
      <PrintOrDownload sent={draft}/>
    </Heading>
    if not state.records.claimant.is_complete() {
      <p class="alert warning screen-only">
        <span>"Part A isn't complete. " <a href="/you">"Fill in your details"</a></span>
      </p>
    }
    <ClaimForm sent={draft} claimant={state.records.claimant}/>
  } else {
    <Heading
      title="Claim to {country.label}"
      about="There's nothing to claim from {country.label} today."
    >
      <a class="button" href="/claims">"All claims"</a>
    </Heading>
  }
}

view PrintOrDownload(sent: Claim) {
  fn download() {
    Files.download(
      File([schedule_csv(schedule_of(sent, state.records))], "{sent.country.name}-schedule.csv")
    )
  }

  <button class="ghost" on.click={download()}>
    <Icon name={icons.download}/>"Schedule as CSV"
  </button>
  <button on.click={Window.print()}><Icon name={icons.printer}/>"Print"</button>
}
