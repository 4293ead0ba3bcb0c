fn line_for(name: [u8], before: [u8], fragment: [u8], after: [u8]) -> Text {
  line(Match { name, offset: 7, before, after }, fragment)
}

expect line_for("a/b", "café ", "au", " lait") == "a/b:7: café [au] lait\n"
expect line_for("a\nb", "one\r\n", "t\two", "\n") == "a\\x0ab:7: one  [t wo] \n"
expect line_for([0xe9], [27, '['], [0], [0xff, '!']) == "\\xe9:7: \\x1b[[\\x00]\\xff!\n"

test "a character that the context cuts in two is left out" {
  text = "😀é😀".bytes
  cut = each(1..4)
  expect line_for("a", text[cut..], "x", text[..text.size - cut]) == "a:7: é😀[x]😀é\n"
}

test "any bytes make one safe line" (name: [u8], before: [u8], fragment: [u8], after: [u8]) {
  text = line_for(name, before, fragment, after).strip_suffix("\n") else panic("no line ending")
  expect not text.char_list().any(character => character.is_unsafe_to_print())
}
