import icons { Icon }
import router
import widgets/dialog
import widgets/toasts
import widgets/tooltips
import ./whole_records { RecordsNotice }

pub view Layout(children: view()) {
  <div class="shell side">
    <header>
      <a class="brand" href="/"><Icon name={icons.landmark}/>"Dividend Tax Reclaim"</a>
      <nav>
        <NavLink href="/" section=""><Icon name={icons.gauge}/>"Overview"</NavLink>
        <NavLink href="/you" section="you"><Icon name={icons.user_round}/>"You"</NavLink>
        <NavLink href="/shares" section="shares"><Icon name={icons.layers}/>"Shares"</NavLink>
        <NavLink href="/slips" section="slips"><Icon name={icons.receipt_text}/>"Slips"</NavLink>
        <NavLink href="/claims" section="claims"><Icon name={icons.stamp}/>"Claims"</NavLink>
        <NavLink href="/treaties" section="treaties"><Icon name={icons.scale}/>"Treaties"</NavLink>
      </nav>
      <small class="small-print muted wide-only">
        "The countries and treaties are invented. This isn't tax advice."
      </small>
    </header>
    <main class="flow">
      <RecordsNotice/>
      children()
    </main>
    <dialog.ConfirmDialog/>
    <toasts.ToastList/>
    <tooltips.Tooltips/>
  </div>
}

view NavLink(section: Str, children: view(), ...a) {
  <a aria-current={if (router.segments().first() else "") == section { "page" }} ...>
    children()
  </a>
}

// A screen's title, a sentence about it, and its buttons.
pub view Heading(title: Str, about: Str, children: view()) {
  <title>"{title} · Dividend Tax Reclaim"</title>
  <header class="screen-only">
    <hgroup><h1>{title}</h1><p>{about}</p></hgroup>
    children()
  </header>
}
