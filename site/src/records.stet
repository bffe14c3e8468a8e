// Everything that the customer has entered.
import json { Json }
import ./history { Event }
import ./names { looks_blank }
import ./register { Register }
import ./residence { Residence }
import ./slips { Slip }
import ./treaties { Country }

pub data Claimant is Json { name: Text = "", tax_number: Text = "", account: Text = "" }
pub data Company is Json { key id: Int, name: Text, country: Country }

// `claimant` has no default, so that some other program's JSON isn't read as empty records.
pub data Records is Json {
  claimant: Claimant,
  residences: List<Residence> = [],
  companies: List<Company> = [],
  events: List<Event> = [],
  slips: List<Slip> = [],
  register: Register = Register(),
  is_example: Bool = false,
}

pub fn Records.empty() -> Records { Records { claimant: Claimant {} } }

pub fn Records.company(self, id: Int) -> Company? {
  claim (result is none) == every company in @companies { company.id != id }
  claim if result is some(found) { found.id == id and @companies.has(found) }

  @companies.first_where(company => company.id == id)
}

// The review panics on records that break this.
pub spec fn Records.is_reviewable(self) -> Bool {
  every slip in @slips {
    any company in @companies { company.id == slip.company }
  }
}

pub fn Claimant.is_complete(self) -> Bool {
  not (looks_blank(@name) or looks_blank(@tax_number) or looks_blank(@account))
}
