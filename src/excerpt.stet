// Shows a match as one line. Documents and their names are other people's bytes, so nothing that a
// terminal would act on gets through.
must only panic explicitly

import ./search { Stretch, around }

const flush_bytes = 256 << 10

const printable = ascii_set_where(byte => byte is ' '..='~')

// Gathers lines such as `mail/7.txt:120: paid invoice [AB-1042] in cash`. All of a stretch's lines
// have the same `label`, which comes before the offset, and `middle`, which is the part in
// brackets.
pub type Lines { context: Size, label: List<u8> = [], middle: List<u8> = [], out: List<u8> = [] }

pub fn Lines.new(context: Size) -> Lines { Lines { context } }

// How much text a stretch needs on each side of a match. It takes up to 3 bytes beyond the context
// to tell a character that's cut from bytes that aren't UTF-8.
pub fn Lines.reach(self) -> Size {
  if @context == 0 { 0 } else { Size.of(@context + 3) else @context }
}

// Adds a line for each match, and prints the lines whenever there are enough.
pub fn Lines.add<E>(edit self, take stretch: Stretch, print: fn([u8]) fails E) {
  is_plain = space_out(edit stretch.text)
  @set_shared_parts(stretch)
  for start in stretch.starts {
    (before, after) = around(stretch.text, start, stretch.match_size, @context)
    @out.extend(@label)
    @out.extend_number(stretch.offset + start, 10)
    @out.extend(": ")
    if is_plain {
      @out.extend(before)
    } else {
      (_, cut_size) = cut_character(stretch.text, start - before.size)
      add_printable(edit @out, before[min(cut_size, before.size)..])
    }

    @out.extend(@middle)
    if is_plain {
      @out.extend(after)
    } else {
      (cut_size, _) = cut_character(stretch.text, start + stretch.match_size + after.size)
      add_printable(edit @out, after[..max(after.size - cut_size, 0)])
    }

    @out.push('\n')
    if @out.size >= flush_bytes { @flush(print) }
  }
}

fn Lines.set_shared_parts(edit self, stretch: Stretch) {
  first = stretch.starts.first() else return
  spelling =
    stretch.text.slice(first, first + stretch.match_size) else panic("a stretch has its matches")
  @label.clear()
  add_printable(edit @label, stretch.name)
  @label.push(':')
  @middle.clear()
  @middle.push('[')
  add_printable(edit @middle, spelling)
  @middle.push(']')
}

pub fn Lines.flush<E>(edit self, print: fn([u8]) fails E) {
  print(@out)
  @out.clear()
}

// Turns tabs and line breaks into spaces, and returns whether that leaves only printable ASCII.
simd fn space_out(edit text: [u8]) -> Bool {
  var others: u8 = 0
  for edit byte in text {
    byte = if (byte == '\t') | (byte == '\n') | (byte == '\r') { ' ' } else { byte }
    others |= if byte is ' '..='~' { 0 } else { 1 }
  }

  others == 0
}

// If `at` is inside a UTF-8 character, returns how many of its bytes are on each side.
fn cut_character(text: [u8], at: Size) -> (Size, Size) {
  for back in 1..=3 {
    if text.decode_char(at - back) is some((_, size)) and size > back { return (back, size - back) }
  }

  (0, 0)
}

// Writes `\xhh` for each byte that's unsafe or isn't UTF-8.
fn add_printable(edit out: List<u8>, bytes: [u8]) {
  var rest = bytes
  loop {
    plain_size = rest.skip(0, printable)
    out.extend(rest[..plain_size])
    rest = rest[plain_size..]
    if rest.is_empty() { return }
    if rest.decode_char(0) is some((character, size)) and not character.is_unsafe_to_print() {
      out.extend(rest[..size])
      rest = rest[size..]
    } else {
      out.extend("\\x{rest[0].hex(2)}")
      rest = rest[1..]
    }
  }
}
