import calls { CallError }
import ./claim_screen
import ./claimant_screen
import ./claims_screen
import ./layout { Heading, Layout }
import ./overview_screen
import ./shares_screen
import ./slip_screen
import ./slips_screen
import ./treaties_screen

view NotFound(error: CallError) at else in Layout {
  <Heading title="Nothing here" about={error.message}/>
}
