import ./clock { minute, second }
import ./model { Bulletin, Model }

test "reads markers" {
  expect parse("@presenter ZOË O'NEILL\t175")
    == :presenter(Presenter { name: "ZOË O'NEILL", pace: 175 })
  expect parse("@clip 1:32  Flood report") == :clip(92 * second, "Flood report")
  expect parse("@optional 2 Vox pop") == :optional(2, "Vox pop")
  expect parse("@pictures 0:20") == :pictures(Pictures { title: "", length: 20 * second })
  expect parse("@break 00:12:00 2:00 Adverts") == :fixed_break(12 * minute, 2 * minute, "Adverts")
}

test "says how a bad marker should be written" {
  expect parse("@clips 1:00") fails MarkerError { message: "@clips isn't a marker" }
  expect parse("@finish 18:30") fails MarkerError { message: "expected @finish HH:MM:SS" }
  expect parse(
    each("@presenter ANNA 0", "@presenter Anna 180", "@presenter 180", "@presenter A:B 9")
  ) fails MarkerError { .. }
  expect parse(
    each("@story", "@clip 90", "@optional 0", "@end now", "@break 18:00:00", "@")
  ) fails MarkerError { .. }
}

test "finds the name at the start of a line" {
  expect split_label("ANNA: At 6:30") == Label { name: "ANNA", rest: "At 6:30" }
  expect split_label("[GFX: map] ANNA: Hello") == Label { name: "ANNA", rest: "[GFX: map] Hello" }
  expect split_label(each("Hello [GFX: map]", "AT 6:30")) is none
}

// These are all that Unicode counts as ending a line.
const line_endings = ["\n", "\r\n", "\r", "\u{b}", "\u{c}", "\u{85}", "\u{2028}", "\u{2029}"]

// Gives a text in UTF-8, in both orders of UTF-16, and in Latin-1 if that can hold it.
fn encodings(text: Str) -> List<List<u8>> {
  units = "\u{feff}{text}".to_utf16()
  var files: List<List<u8>> = [
    concat([text]),
    units.flat_map(unit => concat([unit.le_bytes()])),
    units.flat_map(unit => concat([unit.be_bytes()])),
  ]

  if text.chars.all(c => Int(c) < 256) { files.push(text.char_list().map(c => u8(Int(c)))) }
  files
}

test "a script is told from its prompter copy, whatever its line endings and encoding" (
  bulletin: Bulletin,
) {
  model = Model(bulletin)
  for ending in line_endings {
    for file in encodings("// Zoë's\n{model.source()}".replace("\n", ending)) {
      expect has_any(file)
    }

    for file in encodings(model.prompter_copy().replace("\n", ending)) { expect not has_any(file) }
  }
}

test "a character that shares a byte with a line ending doesn't make a prompter copy a script" {
  expect not has_any("ANNA: Hello [was {each("Å ", "… ", "(", ") ")}@clip 0:30]\n")
}
