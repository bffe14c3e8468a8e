// A slip number is saved in capitals, and then compared with others as they were typed.
test "every character has the key of its capital and of its small letter" {
  set_time_limit(120s)
  for code in 0..0x20000 {
    char = Char.of(code) else continue
    text = "{char}"
    (upper, lower) = (unicode.upper(text), unicode.lower(text))
    if upper != text or lower != text {
      expect key_of(upper) == key_of(text) and key_of(lower) == key_of(text)
    }
  }
}

// Only an i loses its dot, wherever that comes among its accents.
expect key_of(each("İ\u{323}", "ı\u{323}", "ị", "I\u{200b}\u{307}\u{323}")) == "ị"
expect key_of(each("İż", "IŻ")) == "iż"
