// Shows a match as one line. Documents and their names are other people's bytes, so nothing that a
// terminal would act on gets through.
must only panic explicitly

import ./search { Match }

const line_spacing = ascii_set("\t\n\r")

// Returns a line such as `mail/7.txt:120: paid invoice [AB-1042] in cash`.
pub fn line(found: Match, fragment: [u8]) -> Text {
  var out = ""
  add_printable(edit out, found.name, ascii_set(""))
  out.add(":{found.offset}: ")
  add_printable(edit out, trim_partial_start(found.before), line_spacing)
  out.add("[")
  add_printable(edit out, fragment, line_spacing)
  out.add("]")
  add_printable(edit out, found.after.trim_partial_char(), line_spacing)
  out.add("\n")
  out
}

// Drops the rest of a UTF-8 character that began before the context did.
fn trim_partial_start(bytes: [u8]) -> [u8] {
  start = bytes.first_items(3)
  bytes[start.find_where(byte => byte is not 0x80..=0xbf) else start.size..]
}

// Writes a space for each byte in `as_space`, and `\xhh` for any other that's unsafe or isn't
// UTF-8.
fn add_printable(edit out: Text, bytes: [u8], as_space: AsciiSet) {
  var at = 0
  while at < bytes.size {
    if bytes.decode_char(at) is some((character, size)) and not character.is_unsafe_to_print() {
      out.push_char(character)
      at += size
    } else {
      if as_space.has(bytes[at]) { out.add(" ") } else { out.add("\\x{bytes[at].hex(2)}") }
      at += 1
    }
  }
}
