// Breaks a text's lines and words without changing any number, so that it can't pass for a
// different shape. A reader has to refuse the result, or else find all that was there.

// Returns the text once for each way of breaking it at one place.
pub fn versions_of(text: Str) -> List<Text> {
  var versions = List<Text>()
  for at, byte in text.bytes {
    (before, after) = (text[..at], text[at + 1..])
    if byte.is_letter() { versions.append(["{before}{after}", "{before}q{after}"]) }
    if not byte.is_space() { continue }
    for gap in ["", " ", "\n", "\r", "\u{a0}", "\n\u{feff}"] {
      versions.push("{before}{gap}{after}")
    }

    // Any number of lines may have run together.
    for end, later in after.bytes {
      if byte == '\n' and later == '\n' {
        versions.push("{before} {after[..end].replace("\n", " ")}{after[end..]}")
      }
    }
  }

  versions
}
