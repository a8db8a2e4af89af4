test "splits a paragraph at its brackets" {
  expect Wording("In Kyiv \{KEE-iv} [CAM 2]").pieces
    == [:words("In Kyiv "), :hint("\{KEE-iv}"), :words(" "), :direction("[CAM 2]")]
  expect Wording(each("a [b", "a \{b]", "[a \{b} c]")) fails BracketError.unclosed
  expect Wording(each("a] b", "[a]}")) fails BracketError.unopened
}

test "the pieces are the paragraph as it's written" {
  paragraph = each("he said [CAM 2]'stop'", "Nguyen \{nwen}'s", "over[CAM 2]now")
  expect Wording(paragraph).pieces.map(piece => piece.text()).join("") == paragraph
}

expect Wording("[CAM 1] \{hint}").spoken == " "
