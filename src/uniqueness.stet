// Proves that a dump has only one sound index.
part of meaning

// The two have the same documents and the same table, and differ at most in their arrays.
pub spec fn Contents.has_same_dump(self, other: Contents) -> Bool {
  start = @layout.array_start()
  @layout == other.layout
    and start <= @bytes.size
    and start <= other.bytes.size
    and @bytes[..start] == other.bytes[..start]
}

// A dump has only one sound array. So builds that are right agree, whatever their budgets.
pub proof fn the_array_is_unique(a: Contents, b: Contents) {
  require a.is_sound(), b.is_sound(), a.has_same_dump(b)
  claim every rank in 0..a.layout.suffix_count { a.position(rank) == b.position(rank) }

  arrays_agree_below(a, b, a.layout.suffix_count)
}

proof fn arrays_agree_below(a: Contents, b: Contents, end: Int) {
  require a.is_sound(), b.is_sound(), a.has_same_dump(b), 0 <= end <= a.layout.suffix_count
  decreases end
  claim every rank in 0..end { a.position(rank) == b.position(rank) }

  if end > 0 {
    arrays_agree_below(a, b, end - 1)
    next_is_no_later(a, b, end - 1)
    next_is_no_later(b, a, end - 1)
    suffixes_agree(a, b, a.position(end - 1))
    suffixes_agree(a, b, b.position(end - 1))
  }
}

// If the arrays agree below a rank, what `a` has there can't be earlier in `b`.
proof fn next_is_no_later(a: Contents, b: Contents, rank: Int) {
  require a.is_sound(), b.is_sound(), a.has_same_dump(b), 0 <= rank < a.layout.suffix_count
  require every earlier in 0..rank { a.position(earlier) == b.position(earlier) }
  claim b.position(rank) == a.position(rank) or b.comes_before(b.position(rank), a.position(rank))

  tables_agree(a, b)
  prove any other in 0..b.layout.suffix_count { b.position(other) == a.position(rank) }
}

proof fn tables_agree(a: Contents, b: Contents) {
  require a.has_same_dump(b)
  claim every document in 0..a.layout.document_count {
    a.text_start(document) == b.text_start(document)
      and a.text_end(document) == b.text_end(document)
  }
}

proof fn suffixes_agree(a: Contents, b: Contents, position: Int) {
  require a.has_sound_table(), b.has_sound_table(), a.has_same_dump(b)
  claim a.suffix(position) == b.suffix(position)

  tables_agree(a, b)
}
