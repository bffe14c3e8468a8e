// The custody account that a slip's dividend was paid into.
import unicode
import ./names
import ./older_spellings

// Slips are compared in pairs, so the keys are worked out once. Only the name is saved.
pub type Account { pub readonly name: Text, key: Text, pub readonly older_key: Text }
  claim not names.looks_blank(@name) and @key == key_in_capitals(@name)
  claim @older_key == older_spellings.account_key(@name)

pub Account is Shown, FromText {
  fn text(self) -> Text { @name }
  fn read(text: Str) -> Account? { account_named(text) }
}

// Accounts are compared as slip numbers are. Those are saved in capitals, but an account is saved
// as it was typed, and capitals change the key of a few accented Greek letters.
fn key_in_capitals(name: Str) -> Text { names.key_of(unicode.upper(name)) }

pub fn account_named(name: Str) -> Account? {
  claim if names.looks_blank(name) { result is none } else { result?.name == name }

  if names.looks_blank(name) { return none }
  Account { name, key: key_in_capitals(name), older_key: older_spellings.account_key(name) }
}

pub fn is_same_account(a: Account, b: Account) -> Bool {
  claim result == (names.key_of(unicode.upper(a.name)) == names.key_of(unicode.upper(b.name)))

  a.key == b.key
}
