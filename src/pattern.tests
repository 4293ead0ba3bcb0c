import ./loose_helpers {
  Glyphs, fragments_in, is_white_space, pattern_of, plain_form, plain_match, text_of,
}

// Returns the size and the spelling of the match that `text` starts with.
fn match_in(pattern: Pattern, text: [u8], piece_size: Size = 100) -> (Size, Text)? {
  var matcher = Matcher.new()
  for piece in text.chunks(piece_size) {
    match matcher.add(pattern, piece) {
      :matched => return (matcher.size, matcher.spelling.utf8() else panic("it isn't UTF-8"))
      :failed => break
      :unfinished => {}
    }
  }

  none
}

fn finds(fragment: Str, text: [u8]) -> Bool { match_in(pattern_of(fragment), text)?.0 == text.size }

expect finds("müller", "MÜLLER") and finds("straße", "STRAẞE") and finds("ΟΔΟΣ", "οδος")
expect not finds("straße", "STRASSE") and not finds("STRASSE", "straße")
expect not finds("muller", "müller") and not finds("müller", "mu\u{308}ller")
expect not finds("i", each("İ", "ı")) and not finds("fi", "ﬁ")
expect finds("'\"-", "’“−") and not finds("'", each("\"", "`", "‚")) and not finds("-", "\u{2015}")
expect not finds("license", "li-\ncense") and not finds("a b", each("ab", "a\u{2003}b", "a\u{85}b"))

expect not finds("é", [0xe9])
  and not finds("\u{fffd}", [0xff])
  and not finds("a b", ['a', 0xa0, 'b'])

test "a run of white space matches any run inside a fragment, and one character at its ends" {
  expect match_in(pattern_of("a \t b"), "A\u{a0}B.") == (4, "A B")
  expect match_in(pattern_of("a b"), "a \t\n\u{b}\u{c}\r\u{a0}b") == (10, "a b")
  expect match_in(pattern_of("  a  "), "\na\u{a0}\n") == (4, " a ")
  expect match_in(pattern_of("  a"), "  a") is none
}

test "a fragment that's only white space, or isn't UTF-8, has no pattern" {
  expect Pattern.of(each("", " ", " \t\n\u{b}\u{c}\r\u{a0}")) is none
  expect Pattern.of(each([0xff], ['a', 0xc3], [0xed, 0xa0, 0x80])) is none
}

test "each character's spellings are those with its plain form, in all of Unicode" {
  set_time_limit(120s)
  var others = Map<Char, List<Char>>()
  for code in 0..=0x10_ffff {
    character = Char.of(u32(code)) else continue
    form = plain_form(character)
    if form != character { others.get_or_insert(form, [form]).push(character) }
  }

  for _, alike in others {
    for character in alike {
      expect spellings_of(character).char_list().sorted() == alike.sorted()
    }
  }

  // No other character has a second spelling.
  for character in groups.join("").char_list() { expect others.has(plain_form(character)) }
  for code in case_pairs {
    expect others.has(plain_form(Char.of(u32(code)) else panic("no Char")))
  }
}

test "a match is the plain version's, however its text is cut up" (first: Glyphs, second: Glyphs) {
  text = text_of(first + second)
  for fragment in fragments_in(text_of(first)) {
    pattern = pattern_of(fragment)
    for start in 0..=text.size {
      expect match_in(pattern, text[start..], 1 + start % 5) == plain_match(fragment, text[start..])
    }
  }
}
