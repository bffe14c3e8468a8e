// The number that a bank gives a payment slip.
import ./names

// Slips are compared in pairs, so the key is worked out once. Only the spelling is saved.
pub type SlipNumber { pub readonly spelling: Text, pub readonly key: Text }
  claim @key == names.key_of(@spelling)

pub SlipNumber is Shown, FromText {
  fn text(self) -> Text { @spelling }
  fn read(text: Str) -> SlipNumber? { SlipNumber(text) }
}

pub fn SlipNumber.new(spelling: Str) -> SlipNumber {
  SlipNumber { spelling, key: names.key_of(spelling) }
}
