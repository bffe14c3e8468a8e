// The custody account that a slip's dividend was paid into.
import unicode
import ./names

pub type Account = Text where not names.looks_blank(it)

// An account that looks blank is none.
pub fn account_named(text: Str) -> Account? { Account.of(unicode.trim(text)) }
