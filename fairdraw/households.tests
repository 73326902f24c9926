fn households_of(entries: [(Str, Str)]) -> List<Size> {
  group(entries.map(((address, token)) => links_of(address, token)))
}

test "an address matches whatever its case, spacing and punctuation" {
  respelled = each(
    "12a rue de l'église",
    " 12 A, RUE DE L’ÉGLISE. ",
    "12-A Rue\nde l'E\u{301}glise",
    "１２Ａ Rue de l'Église",
    "1\u{200b}2A Rue\u{a0}de l'Église",
  )

  expect households_of([("12A Rue de l'Église", "x"), (respelled, "y")]) == [0, 0]
}

test "an apostrophe matches however it's typed" {
  apostrophe = each("’", "`", "\u{b4}", "\u{2bb}", "\u{2bc}")
  expect households_of([("4 O'Brien St", "x"), ("4 O{apostrophe}Brien St", "y")]) == [0, 0]
}

test "a Turkish address matches in capitals" {
  expect households_of([("Işık Caddesi 4, İzmir", "x"), ("IŞIK CADDESİ 4, İZMİR", "y")]) == [0, 0]
}

test "neighbors stay apart" {
  expect households_of([("1/23 High St", "x"), ("12/3 High St", "y"), ("123 High St", "z")])
    == [0, 1, 2]
  expect households_of([("東京都港区1-2", "x"), ("東京都北区1-2", "y")]) == [0, 1]
}

// README.md lists these among the limits.
test "spacing can merge strangers or split a home, and a placeholder token merges all who have it" {
  expect households_of([("1B Ridge St", "x"), ("1 Bridge St", "y")]) == [0, 0]
  expect households_of([("M1 1AE", "x"), ("M11AE", "y")]) == [0, 1]
  expect households_of([("1 Elm St", "N/A"), ("2 Oak St", "N/A")]) == [0, 0]
}

test "a fraction, a raised digit or a private character doesn't merge strangers" {
  (one, other) = each(
    ("1½ High St", "11/2 High St"),
    ("Kerkstraat 12²", "Kerkstraat 122"),
    ("\u{e000}田町1-2", "\u{e001}田町1-2"),
  )

  expect households_of([(one, "x"), (other, "y")]) == [0, 1]
}

test "a fraction matches however it's typed" {
  respelled = each("12½ Elm St", "12 ½ Elm St", "12¹\u{2044}₂ Elm St")
  expect households_of([("12 1/2 Elm St", "x"), (respelled, "y")]) == [0, 0]
}

fn is_one_home(one: Str, other: Str) -> Bool { links_of(one, "") == links_of(other, "") }

// Tries all of Unicode, and returns the first character that breaks the rule.
fn first_exception(rule: fn(Char) -> Bool) -> Text? {
  for code in 0..=0x10ffff {
    if Char.of(u32(code)) is some(c) and not rule(c) { return "U+{code.hex(4)}" }
  }

  none
}

test "nothing but a digit can turn one house number into another" {
  expect first_exception(c => {
    if unicode.is_digit(c) or not unicode.is_printable(c) { return true }
    plain = unicode.nfkd("{c}")
    joins_left = plain[0].is_digit() and is_one_home("1{c}", "1{plain}")
    joins_right = plain[plain.size - 1].is_digit() and is_one_home("{c}1", "{plain}1")
    not joins_left and not joins_right
  }) is none
}

test "nothing that may spell a name is dropped from an address" {
  expect first_exception(c => {
    may_spell = unicode.category(c).label is "Lu" | "Ll" | "Lt" | "Lo" | "Nd" | "Co" | "Cn"
    not may_spell or unicode.is_default_ignorable(c) or not links_of("{c}", "").is_empty()
  }) is none
}

test "no change of case or of Unicode form splits a household" {
  expect first_exception(c => {
    if not unicode.is_printable(c) { return true }
    address = "a{c}z"
    [
      unicode.upper(address),
      unicode.lower(address),
      unicode.lower_simple(address),
      unicode.nfd(address),
      unicode.nfkc(address),
    ].all(respelled => is_one_home(address, respelled))
  }) is none
}

test "every space, punctuation mark and symbol counts as a plain space" {
  expect first_exception(c => {
    if not c.is_space() and not unicode.is_punctuation_or_symbol(c) { return true }

    // Some symbols stand for text, as № does, and two are part of a Japanese letter.
    is_text = unicode.nfkd("{c}").chars.any(part => unicode.is_letter(part) or part.is_digit())
    is_text or c is '゛' | '゜' or is_one_home("{c}1{c}2 Elm{c}St", "1 2 Elm St")
  }) is none
}

test "an accent on a letter counts, however it's typed" {
  (bare, accented, respelled) = each(("e", "é", "e\u{301}"), ("z", "ż", "Ż"), ("カ", "ガ", "カ゛"))
  expect is_one_home(accented, respelled) and not is_one_home(accented, bare)
}

test "a token matches exactly, apart from the space around it" {
  expect households_of([("a", "tok_a"), ("b", " tok_a "), ("c", "tok_A")]) == [0, 0, 2]
}

test "blanks tie nobody together, and an address isn't a token" {
  expect households_of([("--", "x"), ("", "y"), ("x", " "), ("y", "")]) == [0, 1, 2, 3]
}

test "a later entry joins two households" {
  expect households_of([("a", "x"), ("c", "z"), ("b", "y"), ("a", "y")]) == [0, 1, 0, 0]
}

type Few = Int where 0 <= it <= 9

test "matches spreading the lowest position between entries that share something" (
  entries: List<(Few, Few)>,
) {
  var expected = List.filled_by(entries.size, at => Size(at)), is_settled = false
  while not is_settled {
    is_settled = true
    for a, one in entries {
      for b, other in entries {
        if (one.0 == other.0 or one.1 == other.1) and expected[a] < expected[b] {
          expected[b] = expected[a]
          is_settled = false
        }
      }
    }
  }

  expect group(entries.map(((home, card)) => links_of("{home} Elm St", "tok_{card}"))) == expected
}
