import ./model { Bulletin, Model }

// These are all that Unicode counts as ending a line.
const line_endings = ["\n", "\r\n", "\r", "\u{b}", "\u{c}", "\u{85}", "\u{2028}", "\u{2029}"]

// Gives a text in UTF-8, in both orders of UTF-16, and in Latin-1 if that can hold it.
fn encodings(text: Str) -> List<List<u8>> {
  units = "\u{feff}{text}".to_utf16()
  var files: List<List<u8>> = [
    concat([text]),
    units.flat_map(unit => concat([unit.le_bytes()])),
    units.flat_map(unit => concat([unit.be_bytes()])),
  ]

  if text.chars.all(c => Int(c) < 256) { files.push(text.char_list().map(c => u8(Int(c)))) }
  files
}

test "a script is told from its prompter copy, whatever its line endings and encoding" (
  bulletin: Bulletin,
) {
  model = Model(bulletin)
  for ending in line_endings {
    for file in encodings("// Zoë's\n{model.source()}".replace("\n", ending)) {
      expect is_script(file)
    }

    for file in encodings(model.prompter_copy().replace("\n", ending)) {
      expect not is_script(file)
    }
  }
}

test "a character that shares a byte with a line ending doesn't make a prompter copy a script" {
  expect not is_script("ANNA: Hello [was {each("Å ", "… ", "(", ") ")}@clip 0:30]\n")
}
