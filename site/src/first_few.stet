// Cuts a list short, so that it doesn't push the rest of the screen out of sight.
import locale

const few = 5

pub fn shown_count(total: Int, shows_all: Bool) -> Int {
  if shows_all { total } else { min(total, few) }
}

// `nouns` is a plural, such as "warnings".
pub view RestOnRequest(total: Int, nouns: Str, edit shows_all: Bool) {
  if total <= few { return }
  <div class="row rest">
    <span>
      "Showing {locale.number(shown_count(total, @shows_all))} of {locale.number(total)} {nouns}"
    </span>
    <button class="small screen-only" on.click={@shows_all = not @shows_all}>
      if @shows_all { "Show fewer {nouns}" } else { "Show all {nouns}" }
    </button>
  </div>
}
