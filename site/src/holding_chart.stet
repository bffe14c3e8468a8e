// The settled holding over time, with a pin for each slip at the number of shares that it names.
import locale
import time
import ./history { history_of }
import ./records { Company }
import ./review { Finding }
import ./state
import ./timeline { Span, Stretch, levels_up_to, stretches_of }
import ./verdict { verdict_of }
import ./wording { shares }

pub view HoldingChart(company: Company, current_slip: Int? = none) {
  live events = history_of(state.records.events, company.id)

  // A duplicate would cover the pin of the slip that it repeats.
  live findings = state.findings.filter(
    it => it.company.id == company.id
      and (it.standing is not :repeats(_) or it.slip.id == current_slip)
  )
  live span = Span.around(days_of(@events, @findings, state.today))
  live stretches = stretches_of(@events, company.country.holding_days, @span.end)
  live levels = levels_up_to(most_shares(@stretches, @findings))
  live top = @levels[@levels.size - 1]

  <figure aria-label="Shares held in {company.name}">
    <div class="plot">
      for level in @levels {
        <div class="level" style.bottom="{percent(level, @top)}%">
          <span>{locale.compact(level)}</span>
        </div>
      }
      for tick in @span.ticks() key tick.day_number() {
        <span class="tick" style.left="{@span.percent_at(tick)}%">
          if tick.month == 1 {
            "{tick.year}"
          } else {
            "{locale.month_name(tick.month, short: true)}"
          }
        </span>
      }
      for stretch in @stretches { <Block stretch={stretch} span={@span} top={@top}/> }
      for entry in @events {
        :split(ratio) = entry.change else continue
        <div class="split-line" style.left="{@span.percent_at(entry.date)}%">
          <span>"{ratio.new_shares} for {ratio.old_shares} split"</span>
        </div>
      }
      for finding in @findings key finding.slip.id {
        <Pin
          finding={finding}
          span={@span}
          top={@top}
          is_current={finding.slip.id == current_slip}
        />
      }
    </div>
    <figcaption>
      <span><i class="old-enough"></i>"Held for {company.country.holding_days} days or more"</span>
      <span><i class="recent"></i>"Held too briefly"</span>
      <span><i class="dot"></i>"Shares on a slip, on its qualifying day"</span>
    </figcaption>
  </figure>
  if not @stretches.is_empty() {
    <details class="stretches">
      <summary>"The chart in figures"</summary>
      <ul>
        for stretch in @stretches { <li>{describe(stretch)}</li> }
      </ul>
    </details>
  }
}

fn describe(stretch: Stretch) -> Text {
  "From {locale.date(stretch.from)}: {shares(stretch.held)}, {locale.number(stretch.aged)} held long enough"
}

view Block(stretch: Stretch, span: Span, top: Int) {
  <div
    class="block"
    title={describe(stretch)}
    style.left="{span.percent_at(stretch.from)}%"
    style.right="{100.0 - span.percent_at(stretch.until)}%"
    style.height="{percent(stretch.held, top)}%"
  >
    if stretch.aged < stretch.held { <div class="recent"></div> }
    if stretch.aged > 0 {
      <div class="old-enough" style.height="{percent(stretch.aged, stretch.held)}%"></div>
    }
  </div>
}

view Pin(finding: Finding, span: Span, top: Int, is_current: Bool) {
  (slip, verdict) = (finding.slip, verdict_of(finding))
  label = "{slip.number}, {shares(slip.shares)}: {verdict.label}"

  <div
    class="pin pin-{verdict.tone}"
    class.current={is_current}
    style.left="{span.percent_at(slip.qualifying_day)}%"
    style.height="{percent(slip.shares, top)}%"
  >
    <a class="dot" href="/slips/{slip.id}" aria-label={label} data-tip={label}></a>
  </div>
}

fn percent(part: Int, whole: Int) -> F64 { 100.0 * F64(part) / F64(whole) }

fn days_of(events: [history.Event], findings: [Finding], today: time.Date) -> List<time.Date> {
  var days: List<time.Date> = [today]
  for entry in events { days.push(entry.settles_on()) }
  for finding in findings { days.push(finding.slip.qualifying_day) }
  days
}

fn most_shares(stretches: [Stretch], findings: [Finding]) -> Int {
  max(
    stretches.map(it => it.held).max() else 0,
    findings.map(it => Int(it.slip.shares)).max() else 0,
  )
}
