import calls { CallError }
import widgets/dialog
import ./claim_screen
import ./claimant_screen
import ./claims_screen
import ./example { example_records }
import ./filing
import ./layout { Heading, Layout }
import ./overview_screen
import ./records { Records }
import ./register { Register }
import ./shares_screen
import ./slip_screen
import ./slips_screen
import ./state
import ./treaties_screen
import ./whole_records

// Whatever files a claim, frees its payments or forgets the filings has to ask first.
claim before filing.file_claim(_, _, _) { dialog.confirm returned true }
claim before Register.withdraw(_, _) { dialog.confirm returned true }
claim before state.replace_all(_, _) { dialog.confirm returned true }

// Only starting over or loading the example gives up a filing, and only one that it asked about.
claim before state.replace_all(_, given_up) {
  given_up.is_empty()
    or (whole_records.may_replace(forgotten: given_up) returned true
      and (Records.empty returned _ or example_records returned _))
}

// A number alone might name some other filing by the time that the answer comes.
claim never uses Register.withdraw except [filing.withdraw_claim]

// No handler can go around `state.change`, which is proved to keep the filings.
claim never uses Storage.set except [
  state.change,
  state.file,
  state.withdraw,
  state.replace_all,
  state.offer_undo,
  state.offer_to_undo_import,
]

view NotFound(error: CallError) at else in Layout {
  <Heading title="Nothing here" about={error.message}/>
}
