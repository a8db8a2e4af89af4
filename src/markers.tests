import ./clock { minute, second }

test "reads markers" {
  expect parse("@presenter ZOË O'NEILL\t175")
    == :presenter(Presenter { name: "ZOË O'NEILL", pace: 175 })
  expect parse("@clip 1:32  Flood report") == :clip(92 * second, "Flood report")
  expect parse("@optional 2 Vox pop") == :optional(2, "Vox pop")
  expect parse("@pictures 0:20") == :pictures(Pictures { title: "", length: 20 * second })
  expect parse("@break 00:12:00 2:00 Adverts") == :fixed_break(12 * minute, 2 * minute, "Adverts")
}

test "says how a bad marker should be written" {
  expect parse("@clips 1:00") fails MarkerError { message: "@clips isn't a marker" }
  expect parse("@finish 18:30") fails MarkerError { message: "expected @finish HH:MM:SS" }
  expect parse(
    each("@presenter ANNA 0", "@presenter Anna 180", "@presenter 180", "@presenter A:B 9")
  ) fails MarkerError { .. }
  expect parse(
    each("@story", "@clip 90", "@optional 0", "@end now", "@break 18:00:00", "@")
  ) fails MarkerError { .. }
}

test "finds the name at the start of a line" {
  expect split_label("ANNA: At 6:30") == Label { name: "ANNA", rest: "At 6:30" }
  expect split_label("[GFX: map] ANNA: Hello") == Label { name: "ANNA", rest: "[GFX: map] Hello" }
  expect split_label(each("Hello [GFX: map]", "AT 6:30")) is none
}
