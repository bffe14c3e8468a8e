// Lists the companies by name, for records that have too many for a row of tabs.
import text_search
import extra/text_order
import widgets/combobox
import ./flags { Flag }
import ./records { Company }

pub view CompanyFinder(companies: List<Company>, on.pick: Company) {
  var typed = ""
  live by_name = companies.sorted_by(company => text_order.sort_key(company.name))
  live found = @by_name.filter(company => text_search.contains(company.name, @typed.trim()))

  fn pick(company: Company) {
    @typed = ""
    on.pick(company)
  }

  <label class="finder">
    "Find a company"
    <combobox.Combobox
      placeholder="Type a name, or choose from all {companies.size.with_commas()}"
      mode={:auto_highlight}
      text={@typed}
      options={@found}
      on.input={@typed = value}
      on.pick={pick(value)}
    >
      view row(company) {
        <span class="flagged"><Flag country={company.country}/>{company.name}</span>
      }
    </combobox.Combobox>
  </label>
}
