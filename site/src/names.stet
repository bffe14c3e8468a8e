// Compares text by what a reader sees, since pasted text often has characters that don't show.
import unicode

// Two names have the same key if they differ only in case, spacing, invisible marks, or the way
// that a letter is encoded.
pub fn key_of(name: Str) -> Text {
  var seen = ""
  for char in unicode.nfkc(unicode.name_key(name)).chars {
    if not char.is_space() and not unicode.is_default_ignorable(char) { seen.push_char(char) }
  }

  unicode.name_key(seen)
}

// Saved records are checked by Unicode's own key, so the form mustn't accept what that refuses.
pub proof fn joins_what_unicode_joins(a: Str, b: Str) {
  claim if unicode.name_key(a) == unicode.name_key(b) { key_of(a) == key_of(b) }
}

pub fn looks_blank(text: Str) -> Bool { key_of(text).is_empty() }
