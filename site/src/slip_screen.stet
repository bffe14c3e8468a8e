// One slip, with its checks and its working.
import icons { Icon }
import locale
import ./assessment { Line, excess_tax, treaty_tax }
import ./checks { Check, checks_of }
import ./history { history_of, holding_on }
import ./holding_chart { HoldingChart }
import ./layout { Heading, Layout }
import ./repeat_warnings { RepeatWarnings }
import ./review { Finding }
import ./slip_form { SlipForm }
import ./slips { Slip }
import ./state
import ./treaties { Country }
import ./verdict { verdict_of }
import ./wording { money, shares }

view SlipScreen(id: Int) at "/slips/{id}" in Layout {
  if state.findings.first_where(finding => finding.slip.id == id) is some(finding) {
    <SlipReport key={id} finding={finding}/>
  } else {
    <Heading title="No such slip" about="It may have been removed.">
      <a class="button" href="/slips">"All slips"</a>
    </Heading>
  }
}

view SlipReport(finding: Finding) {
  var is_editing = false
  (slip, company, verdict) = (finding.slip, finding.company, verdict_of(finding))
  is_filed = finding.standing is :filed(_)
  warnings = state.warnings.filter(warning => warning.slip.id == slip.id)

  <Heading
    title="Slip {slip.number}"
    about="{company.name} paid this on {locale.date(slip.paid_on)}, to its holders of {locale.date(slip.qualifying_day)}."
  >
    <a class="button ghost" href="/slips">"All slips"</a>
    if not is_filed {
      <button on.click={@is_editing = true}><Icon name={icons.pencil}/>"Edit"</button>
    }
  </Heading>
  if slip.account is some(account) {
    <p class="custody">"Custody account: "<strong>{account.name}</strong></p>
  }
  <RepeatWarnings warnings={warnings}/>
  <div class="columns">
    <article class="card stack">
      <header class="card-top">
        <h2>"Checks"</h2><span class="badge verdict {verdict.tone}">{verdict.label}</span>
      </header>
      <ul class="checks">
        for step in checks_of(finding, state.findings, is_warned: not warnings.is_empty()) {
          <CheckItem step={step}/>
        }
      </ul>
    </article>
    if finding.shown_assessment() is :worked_out(line) {
      <article class="card stack">
        <Working
          line={line}
          source={company.country}
          counts={is_filed or finding.standing is :open}
        />
        if line.held > 0 {
          <h3>"Held on the qualifying day"</h3>
          // The trades may have been corrected since a filing, which only has their total.
          if is_filed {
            <p class="filed-holding">"{shares(line.held)} in all, as your claim says."</p>
          } else {
            <Lots slip={slip} source={company.country}/>
          }
        }
      </article>
    }
  </div>
  <article class="card stack">
    <header class="card-top">
      <h2>"Your holding"</h2><a href="/shares?company={company.id}">"See the trades"</a>
    </header>
    <HoldingChart company={company} current_slip={slip.id}/>
  </article>
  if @is_editing { <SlipForm id={slip.id} on.close={@is_editing = false}/> }
}

view CheckItem(step: Check) {
  <li class="check-{step.outcome.name}" class.screen-only={not step.is_printed}>
    <span class="mark" role="img" aria-label={step.outcome.name}>
      match step.outcome {
        :passed => <Icon name={icons.circle_check}/>
        :caution => <Icon name={icons.triangle_alert}/>
        :failed => <Icon name={icons.circle_x}/>
      }
    </span>
    <div><strong>{step.title}</strong><p class="muted">{step.detail}</p></div>
  </li>
}

view Working(line: Line, source: Country, counts: Bool) {
  slip = line.slip

  <h2>"Working"</h2>
  <dl class="working">
    <div><dt>"Tax withheld"</dt><dd>{money(slip.withheld, source)}</dd></div>
    <div>
      <dt>"Less {line.rate}% of {money(slip.gross, source)}"</dt>
      <dd>{money(treaty_tax(slip, line.rate), source)}</dd>
    </div>
    <div><dt>"Excess tax"</dt><dd>{money(excess_tax(slip, line.rate), source)}</dd></div>
    <div>
      <dt>"Eligible shares"</dt>
      <dd>"{locale.number(line.eligible)} of {locale.number(slip.shares)}"</dd>
    </div>
    <div class="result" class.void={not counts}>
      <dt>
        if counts { "Refund" } else { "Refund, if it could be claimed" }
      </dt>
      <dd>{money(line.refund, source)}</dd>
    </div>
  </dl>
}

view Lots(slip: Slip, source: Country) {
  live holding = holding_on(history_of(state.records.events, slip.company), slip.qualifying_day)

  :known(held) = @holding else return

  <ul class="list lots">
    for at, lot in held if lot.shares > 0 key at {
      days = lot.days_held(slip.qualifying_day)
      <li>
        <div>"{shares(lot.shares)} since {locale.date(lot.held_since)}"</div>
        if days >= source.holding_days {
          <span class="badge success">"{locale.number(days)} days"</span>
        } else {
          <span class="badge warning">"{days} of {source.holding_days} days"</span>
        }
      </li>
    }
  </ul>
}
