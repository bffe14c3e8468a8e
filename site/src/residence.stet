import json { Json }
import ./dates { Day }
import ./treaties { Country }

// Each residence lasts until the next begins, so there can be no gaps or overlaps.
pub data Residence is Json { key id: Int, country: Country, since: Day }

pub fn residence_on(residences: [Residence], day: Day) -> Residence? {
  claim (result is none) == every home in residences { home.since > day }
  claim if result is some(found) {
    residences.has(found)
      and found.since <= day
      and every home in residences { home.since <= found.since or home.since > day }
  }

  var latest: Residence? = none
  for home in residences {
    if home.since > day { continue }
    if latest is some(found) and found.since >= home.since { continue }
    latest = home
  }

  latest
}
