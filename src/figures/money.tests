import ../figures { spell }

test "money" {
  expect spell("£1, $1999 or €2")
    == "one pound, one thousand nine hundred and ninety-nine dollars or two euros"
  expect spell("£4.50 £4.00 £0.50 $0.01") == "four pounds fifty four pounds fifty pence one cent"
  expect spell(each("£3.25m", "£3.25 million")) == "three point two five million pounds"
  expect spell("$5-10bn") == "five to ten billion dollars"
  expect spell("£5-£10 more") == "five pounds to ten pounds more"
  expect spell("a US$2k-a-day loss of -£3")
    == "a US two thousand dollars-a-day loss of minus three pounds"
}

test "a range that ends in a magnitude says its currency once" {
  expect spell(each("£50-£60m", "£50-£60 million", "£50–60m")) == "fifty to sixty million pounds"
  expect spell(each("£1m-2m", "£1 million-£2 million")) == "one million to two million pounds"
  expect spell("£500k-£1m") == "five hundred thousand to one million pounds"
}

test "other ranges say the currency where it's written" {
  expect spell("£50-£60") == "fifty pounds to sixty pounds"
  expect spell("£5-$7m") == "five pounds to seven million dollars"
  expect spell("£1m-2") == "one million pounds to two"
  expect spell("£5 - £7m") == "five pounds - seven million pounds"
}

test "a fraction is part of its sum" {
  expect spell(each("£2½m", "£2 ½ million")) == "two and a half million pounds"
  expect spell("£1½ or $2½-3") == "one and a half pounds or two and a half to three dollars"
  expect spell("£½m or €¾") == "half a million pounds or three quarters of a euro"
  expect spell("£¼-½m") == "a quarter to half a million pounds"
  expect spell("£4.99 ½ price") == "four pounds ninety-nine a half price"
  expect spell("£5 ½% off") == "five pounds a half per cent off"
}

test "bn and tn count after any figure, but k and m only straight after a sum" {
  expect spell("$5 bn") == "five billion dollars"
  expect spell("2.5bn or 2½ tn") == "two point five billion or two and a half trillion"
  expect spell("1500bn") == "one thousand five hundred billion"
  expect spell("2m or 5k") == "two m or five k"
  expect spell("£5 M&S voucher") == "five pounds M&S voucher"
  expect spell("5 BN1, 5 TNT, 2nd Bn") == "five BN one, five TNT, second Bn"
}

type Small = Int where 1 <= it <= 999

table Sign | text: Str | said: Str {
  pounds   | "£"       | "pounds"
  dollars  | "$"       | "dollars"
  euros    | "€"       | "euros"
}

table Part | text: Str | said: Str {
  whole    | ""        | ""
  decimal  | ".5"      | " point five"
  half     | "½"       | " and a half"
  spaced   | " ¾"      | " and three quarters"
}

table Times  | text: Str  | said: Str {
  k          | "k"        | " thousand"
  m          | "m"        | " million"
  capital    | "M"        | " million"
  bn         | "bn"       | " billion"
  spaced_bn  | " bn"      | " billion"
  tn         | "tn"       | " trillion"
  spaced_tn  | " tn"      | " trillion"
  word       | " million" | " million"
  hyphenated | "-billion" | " billion"
}

type Drawn { whole: Small, part: Part }

fn Drawn.text(self) -> Text { "{@whole}{@part.text}" }

fn Drawn.said(self) -> Text { "{numerals.cardinal(@whole)}{@part.said}" }

test "a sum is its amounts and magnitudes in order, and then its currency" (
  sign: Sign,
  low: Drawn,
  low_times: Times?,
  high: Drawn,
  times: Times,
) {
  (end, end_said) = ("{high.text()}{times.text}", "{high.said()}{times.said} {sign.said}")
  expect spell("{sign.text}{end}") == end_said
  for dash in ["-", "–", "-{sign.text}", "–{sign.text}"] {
    expect spell("a {sign.text}{low.text()}{low_times?.text else ""}{dash}{end} loss")
      == "a {low.said()}{low_times?.said else ""} to {end_said} loss"
  }
}

test "a figure with no currency has bn and tn, and no other short magnitude" (figure: Drawn) {
  for (short, said) in [("bn", "billion"), ("tn", "trillion"), ("k", "k"), ("m", "m")] {
    for gap in ["", " "] {
      expect spell("{figure.text()}{gap}{short}") == "{figure.said()} {said}"
    }
  }
}
