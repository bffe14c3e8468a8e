// The custody account that a slip's dividend was paid into.
import unicode
import ./names

// Slips are compared in pairs, so the identity is worked out once. Only the name is saved.
pub type Account { pub readonly name: Text, identity: Text, older_identity: Text }
  claim not names.looks_blank(@name) and @identity == identity_of(@name)
  claim @older_identity == older_identity_of(@name)

pub Account is Shown, FromText {
  fn text(self) -> Text { @name }
  fn read(text: Str) -> Account? { account_named(text) }
}

// Accounts are compared as slip numbers are, and those are kept in capitals.
fn identity_of(name: Str) -> Text { names.key_of(unicode.upper(name)) }
fn older_identity_of(name: Str) -> Text { names.older_key_of(unicode.upper(name)) }

pub fn account_named(name: Str) -> Account? {
  claim if names.looks_blank(name) { result is none } else { result?.name == name }

  if names.looks_blank(name) { return none }
  Account { name, identity: identity_of(name), older_identity: older_identity_of(name) }
}

pub fn is_same_account(a: Account, b: Account) -> Bool {
  claim result == (names.key_of(unicode.upper(a.name)) == names.key_of(unicode.upper(b.name)))

  a.identity == b.identity
}

pub fn was_same_account(a: Account, b: Account) -> Bool { a.older_identity == b.older_identity }
