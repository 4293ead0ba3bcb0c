import io
import random
import unicode
import ./blocks { Misread }
import ./build
import ./draft { Appender, Draft }
import ./dump { Source }
import ./index { Index }
import ./index_saving
import ./layout { Layout }
import ./plan { Plan }

// Saves any content in checksummed blocks as a folder's index, a piece at a time.
pub fn save_blocks(folder: Path, content: [u8], piece_size: Int) {
  index_saving.save(folder, 2, blank => {
    var appender = Appender.new(blank)
    for piece in content.chunks(piece_size) { appender.add(piece) }
    appender.finish(content.size).finish(content.size)
  })
}

// A page holds one of the largest records, and a batch holds six.
pub const tiny = Plan {
  workers: 3,
  window_bytes: 16,
  batch_records: 6,
  page_bytes: 64,
  fan_out: 4,
  piece_bytes: 16,
}

pub const roomy = Plan.of(1 << 20, 1)

// The documents are named a, b and so on, so a search that strayed into a name would find it.
pub fn name_of(number: Int) -> Text { "{Char(u8('a' + number))}" }

pub fn build_index(documents: [List<u8>], plan: Plan = tiny) {
  var sources = List<Source>()
  for number, text in documents {
    name = name_of(number)
    io.save("./{name}", text)
    sources.push(Source { path: "./{name}", name })
  }

  _ = build.build(sources, "index", ".", plan, _ => {})
}

// Gives one rank the position of another, under good checksums.
pub fn copy_position(from: Size, to: Size) {
  layout = Index.open("index").layout
  (start, width) = (layout.array_start(), layout.position_bytes())
  var file = blocks.Reader.open("index/suffixes.idx")
  var content = file.read(0, file.size)
  content.copy_items(start + from * width, start + to * width, width)
  save_blocks("index", content, 10_000)
}

// A plan whose sizes are all small, and needn't suit each other.
pub data SmallPlan {
  workers: Int where 1 <= it <= 6,
  window_bytes: Int where 16 <= it <= 300,
  batch_records: Int where 4 <= it <= 80,
  page_bits: Int where 6 <= it <= 8,
  fan_out: Int where 4 <= it <= 12,
  piece_bytes: Int where 8 <= it <= 100,
}

pub fn SmallPlan.plan(self) -> Plan {
  Plan {
    workers: @workers,
    window_bytes: @window_bytes,
    batch_records: @batch_records,
    page_bytes: 1 << @page_bits,
    fan_out: @fan_out,
    piece_bytes: @piece_bytes,
  }
}

// How often a byte of a record isn't the usual one.
pub table Spread | one_in: Int {
  even           | 1
  lopsided       | 5
  nearly_equal   | 200
  equal          | 1 << 40
}

pub fn random_records(count: Size, stride: Size, spread: Spread, seed: u64) -> List<List<u8>> {
  var rng = random.new(seed)
  usual = [u8(0), 'a', 255][rng.below(3)]
  List.filled_by(count, _ => {
    List.filled_by(stride, _ => if rng.below(spread.one_in) == 0 {
      u8(rng.below(256))
    } else {
      usual
    })
  })
}

// Documents are made of a few pieces, so that they have long stretches in common.
pub table Piece | bytes: [u8] {
  zero          | [0]
  zeros         | [0; 24]
  highest       | [255; 23]
  letter        | "a"
  letters       | "aaaaaaaaaaaaaaaaaaaaaaaaaa"
  pattern       | "abababababab"
  sentence      | "the minister denied it, and then resigned"
}

pub type Pieces = List<Piece> where it.size <= 6
pub type Dump = List<Pieces> where it.size <= 5

pub fn texts_of(dump: Dump) -> List<List<u8>> {
  dump.map(pieces => concat(pieces.map(piece => piece.bytes)))
}

pub const document_name = "aaa"  // A sort that strayed into it would be misled.

// Calls `scene` with a draft that has the documents and their table.
pub fn with_documents<E>(
  documents: [List<u8>],
  scene: fn(Draft, Layout) fails E | io.Error | Misread,
) {
  var content = List<u8>(), table = List.filled(8, u8(0))
  for document in documents {
    content.extend(document_name)
    table.put_le64(u64(content.size))
    content.extend(document)
    table.put_le64(u64(content.size))
  }

  suffix_count = documents.sum(document => document.size)
  index_saving.save(".", 1, blank => {
    var index = copy blank
    index.write(0, content + table)
    scene(index, Layout {
      documents_end: content.size,
      document_count: documents.size,
      suffix_count,
    })
  })
}

// `previous` is the byte before it in its document.
pub data Suffix { text: [u8], position: Int, previous: u8? }

// The plain version: each suffix of the documents that `with_documents` writes, sorted.
pub fn plain_suffixes(documents: [List<u8>]) -> List<Suffix> {
  var suffixes = List<Suffix>(), start = document_name.size
  for document in documents {
    for at in 0..document.size {
      suffixes.push(Suffix {
        text: document[at..],
        position: start + at,
        previous: document.get(at - 1),
      })
    }

    start += document.size + document_name.size
  }

  suffixes.sorted_by(suffix => (suffix.text, suffix.position))
}

// The plain version of a loose match, from README.md's rules. It shares nothing with pattern.stet.
pub fn is_white_space(character: Char) -> Bool {
  character is ' ' | '\t' | '\n' | '\u{b}' | '\u{c}' | '\r' | '\u{a0}'
}

// Characters match if they have the same plain form.
pub fn plain_form(character: Char) -> Char {
  if is_white_space(character) { return ' ' }
  match character {
    '‘' | '’' => '\''
    '“' | '”' => '"'
    '\u{2010}'..='\u{2014}' | '\u{2212}' => '-'
    else => unicode.fold_char(character)
  }
}

// Returns the size and the spelling of the match that `text` starts with.
pub fn plain_match(fragment: Str, text: [u8]) -> (Size, Text)? {
  var wanted = fragment.char_list().map(plain_form), size: Size = 0, spelling = ""
  wanted =
    wanted.chunks_by(form => form).flat_map(run => if run[0] == ' ' { [' '] } else { copy run })
  for place, form in wanted {
    (character, character_size) = try text.decode_char(size)
    if plain_form(character) != form { return none }
    size += character_size
    spelling.push_char(if form == ' ' { ' ' } else { character })
    if form == ' ' and 0 < place < wanted.size - 1 {
      while text.decode_char(size) is some((more, more_size)) and is_white_space(more) {
        size += more_size
      }
    }
  }

  (size, spelling)
}

// Few enough kinds that generated text often matches, with characters that share their first bytes.
pub table Glyph | bytes: [u8] {
  space         | " "
  line_feed     | "\n"
  form_feed     | "\u{c}"
  no_break      | "\u{a0}"
  copyright     | "©"
  small_k       | "k"
  capital_k     | "K"
  kelvin        | "\u{212a}"
  hyphen        | "-"
  dash          | "\u{2014}"
  quote         | "’"
  small_long_i  | "\u{10428}"
  long_i        | "\u{10400}"
  zero          | [0]
  stray_end     | [0xa0]
  stray_start   | [0xc2]
  cut_short     | [0xe2, 0x80]
}

pub type Glyphs = List<Glyph> where it.size <= 24

pub fn text_of(glyphs: [Glyph]) -> List<u8> { concat(glyphs.map(glyph => glyph.bytes)) }

// Returns the short stretches of `text` that are fit to be a loose fragment.
pub fn fragments_in(text: [u8]) -> List<Text> {
  var fragments = Set<Text>()
  for start in 0..text.size {
    for end in start + 1..=min(start + 9, text.size) {
      fragment = text[start..end].utf8() else continue
      if not fragment.char_list().all(is_white_space) { _ = fragments.add(fragment) }
    }
  }

  fragments.keys()
}

// The plain version of "reads as a list", from README.md's rules.
pub fn is_plain_list(file: [u8]) -> Bool {
  if file.is_empty() { return true }
  lines = file.strip_suffix("\n") else return false
  are_digits(lines) or lines.split('\n').all(has_match_form)
}

fn are_digits(bytes: [u8]) -> Bool { not bytes.is_empty() and bytes.all(byte => byte.is_digit()) }

fn has_match_form(line: [u8]) -> Bool {
  for name_size in 1..line.size {
    rest = line[name_size..].strip_prefix(":") else continue
    (offset, some(text)) = rest.cut_bytes(": ") else continue
    if are_digits(offset) and text.cut('[').1 is some(later) and later.has(']') { return true }
  }

  false
}

// What a list is made of, and a few things that it isn't.
pub table Mark | bytes: [u8] {
  letter       | "a"
  digit        | "7"
  colon        | ":"
  space        | " "
  offset       | ":12: "
  opening      | "["
  closing      | "]"
  line_feed    | "\n"
  return_key   | "\r"
  not_utf8     | [0xff]
}

pub type Marks = List<Mark> where it.size <= 5

pub fn marks_text(marks: [Mark]) -> List<u8> { concat(marks.map(mark => mark.bytes)) }

pub table Sample | text: Str {
  nothing        | ""
  count          | "31\n"
  shortest       | "a:0: []\n"
  two_lines      | "1:2:3: a [b] c\nd e:45: ][[]\n"
}

// A list with a few bytes replaced, which may or may not still be one.
pub data NearList {
  sample: Sample,
  at: Int where 0 <= it <= 28,
  removed: Int where 0 <= it <= 2,
  added: Marks,
}

pub fn NearList.bytes(self) -> List<u8> {
  text = @sample.text.bytes
  at = @at % (text.size + 1)
  concat([text[..at], marks_text(@added), text[min(at + @removed, text.size)..]])
}
