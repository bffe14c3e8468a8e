// Compares text by what a reader sees, since pasted text often has characters that don't show.
import unicode

// Two names have the same key if they differ only in case, spacing, invisible marks, or the way
// that a letter is encoded. Turkish pairs i with İ and ı with I, so those four are one letter.
pub fn key_of(name: Str) -> Text { with_plain_i(key_with_each_i(name)) }

// This still tells i, ı and İ apart. It's public only for older_spellings.stet.
pub fn key_with_each_i(name: Str) -> Text {
  var seen = ""
  for char in unicode.nfkc(unicode.name_key(name)).chars {
    if not char.is_space() and not unicode.is_default_ignorable(char) { seen.push_char(char) }
  }

  unicode.name_key(seen)
}

// A key is in lower case, where İ is an i and a dot above. Other accents may come between the two.
fn with_plain_i(key: Str) -> Text {
  var plain = "", is_on_i = false
  for char in unicode.nfd(key).chars {
    if unicode.mark_category(char) is none { is_on_i = char is 'i' | 'ı' }
    if is_on_i and char == '\u{307}' { continue }
    plain.push_char(if char == 'ı' { 'i' } else { char })
  }

  unicode.nfc(plain)
}

// Saved records are checked by Unicode's own key, so the form mustn't accept what that refuses.
pub proof fn joins_what_unicode_joins(a: Str, b: Str) {
  claim if unicode.name_key(a) == unicode.name_key(b) { key_of(a) == key_of(b) }
}

pub fn looks_blank(text: Str) -> Bool { key_of(text).is_empty() }
