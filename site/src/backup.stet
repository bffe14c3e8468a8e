// Reads records from the browser's storage or from a file, either of which may have been edited.
import json
import ./changes
import ./records { Records }

pub fn read_records(text: Str) -> Records? {
  claim if result is some(records) { records.is_reviewable() }

  found = try json.try_decode<Records>(text)
  entered = enter_again(found) catch _ { return none }
  if entered == found { found } else { none }
}

// Entering everything again holds it to the same rules as the forms, and drops any repeated id.
fn enter_again(found: Records) -> Records {
  var records = Records { claimant: found.claimant, is_example: found.is_example }
  for home in found.residences { changes.save_residence(edit records, home) }
  for company in found.companies { changes.save_company(edit records, company) }
  for event in found.events { changes.save_event(edit records, event) }
  for slip in found.slips { changes.save_slip(edit records, slip) }
  Records { ..records, register: found.register }
}
