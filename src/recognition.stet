// Tells a script from any other file, so that the prompter copy never replaces one.
import unicode
import ./markers

// A file's text, in each encoding that it may have.
fn decodings(file: [u8]) -> List<Text> {
  if file.utf8() is some(text) and not file.has(0) { return [text] }
  pairs = file.chunks(2)
  [
    file.utf8_lossy(),
    Text.from_latin1(file),
    Text.from_utf16(pairs.filter_map(pair => pair.le16(0))),
    Text.from_utf16(pairs.filter_map(pair => pair.be16(0))),
  ]
}

fn ends_line(c: Char) -> Bool { c is '\n'..='\r' | '\u{85}' | '\u{2028}' | '\u{2029}' }

// All but ASCII is read as spaces, so that a marker is found even if the encoding is misjudged.
fn begins_with_marker(line: [u8]) -> Bool {
  ascii =
    line.filter(byte => byte != 0).map(byte => if byte < 128 { byte } else { u8(' ') }).utf8_lossy()
  markers.begins_with_keyword(ascii)
}

// Says whether any line of a file begins with a marker, even if the file has to be converted before
// it can be read as a script.
pub fn is_script(file: [u8]) -> Bool {
  decodings(file)
    .any(text => unicode.split_where(text, ends_line).any(line => begins_with_marker(line)))
}
