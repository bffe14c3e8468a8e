import ./treaties { Country }

// A flag is always beside its country's name, so screen readers skip it.
pub view Flag(country: Country) {
  <svg class="flag" viewBox="0 0 30 20" aria-hidden="true">
    match country {
      :aldmark => {
        <rect width="30" height="20" fill="#b3322c"/>
        <path d="M4 16 12 5l4 6 3-3 7 8z" fill="#fff"/>
      }
      :brevia => {
        <rect width="30" height="20" fill="#23303d"/>
        <path d="M0 7h30v6H0z" fill="#efbd3e"/>
      }
      :corvane => {
        <rect width="30" height="20" fill="#1f5fa6"/>
        <path d="M0 11q3.75-5 7.5 0t7.5 0 7.5 0 7.5 0" fill="none" stroke="#fff" stroke-width="3"/>
      }
      :dunmoor => {
        <rect width="30" height="20" fill="#613f8c"/>
        <path d="M15 3l8 7-8 7-8-7z" fill="#f1e9d4"/>
      }
      :esteria => {
        <rect width="30" height="20" fill="#e07b26"/>
        <circle cx="15" cy="14" r="7" fill="#ffe9a3"/>
        <path d="M0 14h30v6H0z" fill="#4d7a35"/>
      }
      :fjellund => {
        <rect width="30" height="20" fill="#17796d"/>
        <path d="M0 10h30M10 0v20" stroke="#fff" stroke-width="4"/>
      }
    }
  </svg>
}

pub view CountryName(country: Country) {
  <span class="flagged"><Flag country={country}/>{country.label}</span>
}

pub view CountryOptions() {
  <option value="">"Choose a country"</option>
  for country in Country.all {
    <option value={country.name}>{country.label}</option>
  }
}
