// Helpers for the tests of saved lists.

// The plain version of "reads as a list", from README.md's rules.
pub fn is_plain_list(file: [u8]) -> Bool {
  if file.is_empty() { return true }
  lines = file.strip_suffix("\n") else return false
  are_digits(lines) or lines.split('\n').all(has_match_form)
}

fn are_digits(bytes: [u8]) -> Bool { not bytes.is_empty() and bytes.all(byte => byte.is_digit()) }

fn has_match_form(line: [u8]) -> Bool {
  for name_size in 1..line.size {
    rest = line[name_size..].strip_prefix(":") else continue
    (offset, some(text)) = rest.cut_bytes(": ") else continue
    if are_digits(offset) and text.cut('[').1 is some(later) and later.has(']') { return true }
  }

  false
}

// What a list is made of, and a few things that it isn't.
pub table Mark | bytes: [u8] {
  letter       | "a"
  digit        | "7"
  colon        | ":"
  space        | " "
  offset       | ":12: "
  opening      | "["
  closing      | "]"
  line_feed    | "\n"
  return_key   | "\r"
  not_utf8     | [0xff]
}

pub type Marks = List<Mark> where it.size <= 5

pub fn marks_text(marks: [Mark]) -> List<u8> { concat(marks.map(mark => mark.bytes)) }

pub table Sample | text: Str {
  nothing        | ""
  count          | "31\n"
  shortest       | "a:0: []\n"
  two_lines      | "1:2:3: a [b] c\nd e:45: ][[]\n"
}

// A list with a few bytes replaced, which may or may not still be one.
pub data NearList {
  sample: Sample,
  at: Int where 0 <= it <= 28,
  removed: Int where 0 <= it <= 2,
  added: Marks,
}

pub fn NearList.bytes(self) -> List<u8> {
  text = @sample.text.bytes
  at = @at % (text.size + 1)
  concat([text[..at], marks_text(@added), text[min(at + @removed, text.size)..]])
}
