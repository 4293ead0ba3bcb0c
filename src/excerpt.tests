fn lines_for(stretch: Stretch, context: Size) -> Text {
  var lines = Lines.new(context), printed = List<u8>()
  lines.add(stretch, bytes => printed.extend(bytes))
  lines.flush(bytes => printed.extend(bytes))
  printed.into_text() else panic("the lines aren't UTF-8")
}

fn line_for(name: [u8], before: [u8], fragment: [u8], after: [u8]) -> Text {
  text = before + fragment + after
  stretch = Stretch {
    name,
    offset: max(70 - before.size, 0),
    text,
    starts: [before.size],
    match_size: fragment.size,
  }

  lines_for(stretch, text.size)
}

// The plain version goes a character at a time.
fn plain_shown(bytes: [u8], as_space: [u8] = "\t\n\r") -> Text {
  var shown = "", at = 0
  while at < bytes.size {
    if bytes.decode_char(at) is some((character, size)) and not character.is_unsafe_to_print() {
      shown.push_char(character)
      at += size
    } else {
      if as_space.has(bytes[at]) { shown.add(" ") } else { shown.add("\\x{bytes[at].hex(2)}") }
      at += 1
    }
  }

  shown
}

fn expect_plain_lines(name: [u8], offset: Size, text: [u8], context: Size) {
  starts = List.filled_by(text.size, at => Size(at)).filter(at => text[at] == 'a')
  var edges: List<Int> = [0], edge = 0
  while edge < text.size {
    edge += text.decode_char(edge)?.1 else 1
    edges.push(edge)
  }

  expected = starts.map(at => {
    first = edges[edges.partition_point(other => other < at - context)]
    last = edges[edges.partition_point(other => other <= at + 1 + context) - 1]
    (before, after) = (plain_shown(text[first..at]), plain_shown(text[at + 1..last]))
    "{plain_shown(name, "")}:{offset + at}: {before}[a]{after}\n"
  })

  expect lines_for(Stretch { name, offset, text, starts, match_size: 1 }, context)
    == expected.join("")
}

test "the lines are the plain version's" (name: [u8], offset: u32, bytes: [u8], context: u8) {
  ascii = bytes.map(byte => "ab \n\t~".bytes[Int(byte) % 6])
  for text in [ascii.repeat(5), ascii + bytes + "aé😀a".bytes + ascii] {
    expect_plain_lines(name, offset, text, context)
  }
}

test "lines that fill the buffer, or are longer than it" {
  expect_plain_lines("name", 99_999_000, "a".repeat(3000), 40)
  expect_plain_lines("name", 0, "a" + "b".repeat(300_000) + "a", 1 << 40)
}

expect line_for("a/b", "café ", "au", " lait") == "a/b:70: café [au] lait\n"
expect line_for("a\nb", "one\r\n", "t\two", "\n") == "a\\x0ab:70: one  [t wo] \n"
expect line_for([0xe9], [27, '['], [0], [0xff, '!']) == "\\xe9:70: \\x1b[[\\x00]\\xff!\n"

test "a character that the context cuts in two is left out" {
  stretch = Stretch {
    name: "a",
    offset: 60,
    text: copy "😀é😀x😀é😀".bytes,
    starts: [10],
    match_size: 1,
  }

  expect lines_for(stretch, each(7..10)) == "a:70: é😀[x]😀é\n"
}

test "any bytes make one safe line" (name: [u8], before: [u8], fragment: [u8], after: [u8]) {
  text = line_for(name, before, fragment, after).strip_suffix("\n") else panic("no line ending")
  expect not text.char_list().any(character => character.is_unsafe_to_print())
}
