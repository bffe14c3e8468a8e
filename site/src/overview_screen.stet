import ./breakdown { Portion, amount_of, breakdown }
import ./checks { Check, checks_of }
import ./claims_screen { DraftCards }
import ./first_few { RestOnRequest, shown_count }
import ./layout { Layout }
import ./repeat_warnings { RepeatWarnings }
import ./review { Finding }
import ./state
import ./treaties { Country }
import ./verdict { verdict_of }
import ./wording { figure, money }

view Overview() at "/" in Layout {
  <title>"Dividend Tax Reclaim"</title>
  if state.records.slips.is_empty() {
    <FirstSteps/>
  } else {
    <Summary/>
    <Disagreements/>
    <RepeatWarnings warnings={state.warnings}/>
    <DraftCards/>
    <Concerns/>
  }
}

view Summary() {
  live home = state.home else Country.brevia
  live portions = breakdown(state.findings, state.records.register, @home)
  live withheld = @portions.sum(portion => portion.amount)

  <div class="hero dark">
    <hgroup>
      if state.drafts.is_empty() {
        <h1>"There's nothing to claim today"</h1>
      } else {
        <h1>"You can reclaim about "<em>{money(amount_of(@portions, :reclaimable), @home)}</em></h1>
      }
      <p>
        "Your dividends had {money(@withheld, @home)} of tax withheld. " "That's in {@home.label}'s currency, at the bank's guide rates."
      </p>
    </hgroup>
    <Breakdown portions={@portions.filter(portion => portion.amount > 0)}/>
  </div>
}

view Breakdown(portions: List<Portion>) {
  <div class="bar" aria-hidden="true">
    for portion in portions {
      <div
        class="fate-{portion.fate.name}"
        style.flex-grow="{portion.amount.units}"
        title={portion.fate.label}
      ></div>
    }
  </div>
  <dl class="legend">
    for portion in portions {
      <div class="fate-{portion.fate.name}">
        <dt>{portion.fate.label}</dt><dd>{figure(portion.amount)}</dd>
      </div>
    }
  </dl>
}

view Disagreements() {
  for filing in state.disagreeing {
    <div class="alert warning disagreement">
      <span>
        "Your records no longer agree with claim "
        <a href="/claims/filed/{filing.number}">{filing.reference()}</a>
        ", which you filed for {money(filing.sent.refund(), filing.sent.country)}."
      </span>
    </div>
  }
}

view Concerns() {
  var shows_all = false
  live concerned =
    state.findings.filter(finding => main_concern(finding, state.findings) is not none)

  if @concerned.is_empty() { return }
  <article class="card stack">
    <h2>"What the checks found"</h2>
    <ul class="list concerns">
      for finding in @concerned[..shown_count(@concerned.size, @shows_all)] key finding.slip.id {
        concern = main_concern(finding, state.findings) else continue
        verdict = verdict_of(finding)
        <li>
          <div>
            <a href="/slips/{finding.slip.id}">
              "{finding.company.name}, slip {finding.slip.number}"
            </a>
            <small>{concern.detail}</small>
          </div>
          <span class="badge {verdict.tone}">{verdict.label}</span>
        </li>
      }
    </ul>
    <RestOnRequest total={@concerned.size} nouns="concerns" shows_all={edit @shows_all}/>
  </article>
}

fn main_concern(finding: Finding, findings: [Finding]) -> Check? {
  if finding.standing is :filed(_) { return none }
  all = checks_of(finding, findings)
  all.first_where(it => it.outcome == :failed) else all.first_where(it => it.outcome == :caution)
}

view FirstSteps() {
  records = state.records

  <div class="hero dark">
    <hgroup>
      <h1>"Get back the tax that "<em>"you didn't owe"</em></h1>
      <p>
        "Countries often withhold more from a dividend than their treaties allow. Three steps find the difference."
      </p>
    </hgroup>
  </div>
  <div class="steps">
    <Step href="/you" number={1} name="About you" is_begun={not records.residences.is_empty()}>
      "Where you've lived decides which treaty applies."
    </Step>
    <Step href="/shares" number={2} name="Your shares" is_begun={not records.events.is_empty()}>
      "Purchases, sales and splits show what you held."
    </Step>
    <Step href="/slips" number={3} name="Your payment slips" is_begun={false}>
      "Each is checked, and joins its country's claim."
    </Step>
  </div>
}

view Step(number: Int, name: Str, is_begun: Bool, children: view(), ...a) {
  <a class="card step" ...>
    <span class="badge" class.success={is_begun}>
      if is_begun { "Begun" } else { "Step {number}" }
    </span>
    <h2>{name}</h2>
    <span class="muted">children()</span>
  </a>
}
