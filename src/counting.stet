// Counts the words that a presenter says, with each figure as it's read out.
import unicode
import ./figures
import ./figures/scanning { Fraction }

// An apostrophe, an accent or a soft hyphen doesn't end a word.
fn continues_word(c: Char) -> Bool {
  c is '\'' | '’' or unicode.category(c) is :nonspacing_mark | :spacing_mark | :format
}

// Says whether a letter after this text would go on with a word, and not begin one.
pub fn ends_in_word(text: Str) -> Bool {
  var rest = unicode.split_suffix_where(text, continues_word).0
  rest.next_back() is some(last) and unicode.is_letter(last)
}

fn is_said_as_a_word(c: Char) -> Bool { c is '&' | '@' or unicode.category(c) is :currency_symbol }

// Says whether there's a letter or a figure. Signs alone, such as a row of =, only divide the page.
pub fn has_words(text: Str) -> Bool {
  text.chars.any(c => unicode.is_letter(c) or c.is_digit())
    or Fraction.all.any(fraction => text.contains(fraction.symbol))
}

// + and = are said too, unless there are more than two between words, which makes a divider.
fn count_said_signs(row: Size) -> Size {
  if row <= 2 { row } else { 0 }
}

// Counts the words that are said. A hyphen separates words, so "25", "twenty-five" and
// "twenty five" all take the same time.
pub fn count_words(text: Str) -> Size {
  claim has_words(text) or result == 0

  if not has_words(text) { return 0 }
  var count = 0, row = 0, is_in_word = false
  for c in figures.spell(text).chars {
    if unicode.is_letter(c) {
      if not is_in_word { count += count_said_signs(row) + 1 }
      row = 0
      is_in_word = true
    } else if not continues_word(c) {
      if c is '+' | '=' { row += 1 } else if is_said_as_a_word(c) { count += 1 }
      is_in_word = false
    }
  }

  count + count_said_signs(row)
}
