// Helpers for the tests of loose matches.
import unicode
import ./pattern { Pattern }

pub fn pattern_of(fragment: Str) -> Pattern { Pattern.of(fragment) else panic("it was refused") }

// The plain version of a loose match, from README.md's rules. It shares nothing with pattern.stet.
pub fn is_white_space(character: Char) -> Bool {
  character is ' ' | '\t' | '\n' | '\u{b}' | '\u{c}' | '\r' | '\u{a0}'
}

// Characters match if they have the same plain form.
pub fn plain_form(character: Char) -> Char {
  if is_white_space(character) { return ' ' }
  match character {
    '‘' | '’' => '\''
    '“' | '”' => '"'
    '\u{2010}'..='\u{2014}' | '\u{2212}' => '-'
    else => unicode.fold_char(character)
  }
}

// Returns the size and the spelling of the match that `text` starts with.
pub fn plain_match(fragment: Str, text: [u8]) -> (Size, Text)? {
  var wanted = fragment.char_list().map(plain_form), size: Size = 0, spelling = ""
  wanted =
    wanted.chunks_by(form => form).flat_map(run => if run[0] == ' ' { [' '] } else { copy run })
  for place, form in wanted {
    (character, character_size) = try text.decode_char(size)
    if plain_form(character) != form { return none }
    size += character_size
    spelling.push_char(if form == ' ' { ' ' } else { character })
    if form == ' ' and 0 < place < wanted.size - 1 {
      while text.decode_char(size) is some((more, more_size)) and is_white_space(more) {
        size += more_size
      }
    }
  }

  (size, spelling)
}

// Few enough kinds that generated text often matches, with characters that share their first bytes.
pub table Glyph | bytes: [u8] {
  space         | " "
  line_feed     | "\n"
  form_feed     | "\u{c}"
  no_break      | "\u{a0}"
  copyright     | "©"
  small_k       | "k"
  capital_k     | "K"
  kelvin        | "\u{212a}"
  hyphen        | "-"
  dash          | "\u{2014}"
  quote         | "’"
  small_long_i  | "\u{10428}"
  long_i        | "\u{10400}"
  zero          | [0]
  stray_end     | [0xa0]
  stray_start   | [0xc2]
  cut_short     | [0xe2, 0x80]
}

pub type Glyphs = List<Glyph> where it.size <= 24

pub fn text_of(glyphs: [Glyph]) -> List<u8> { concat(glyphs.map(glyph => glyph.bytes)) }

// Returns the short stretches of `text` that are fit to be a loose fragment.
pub fn fragments_in(text: [u8]) -> List<Text> {
  var fragments = Set<Text>()
  for start in 0..text.size {
    for end in start + 1..=min(start + 9, text.size) {
      fragment = text[start..end].utf8() else continue
      if not fragment.char_list().all(is_white_space) { _ = fragments.add(fragment) }
    }
  }

  fragments.keys()
}
