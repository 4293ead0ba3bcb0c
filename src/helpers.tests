import ./draft

// Saves a file of checksummed blocks, a piece at a time.
pub fn save_blocks(folder: Path, name: Str, content: [u8], piece_size: Int) {
  draft.save(folder, name, 2, blank => {
    var file = copy blank
    file.write_start(add => for piece in content.chunks(piece_size) { add(piece) })
    if not content.is_empty() { file.seal(content.size - 1, content.size) }
  })
}
