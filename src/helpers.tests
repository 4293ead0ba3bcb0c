import random
import ./draft
import ./plan { Plan }

// Saves a file of checksummed blocks, a piece at a time.
pub fn save_blocks(folder: Path, name: Str, content: [u8], piece_size: Int) {
  draft.save(folder, name, 2, blank => {
    var file = copy blank
    file.write_start(add => for piece in content.chunks(piece_size) { add(piece) })
    if not content.is_empty() { file.seal(content.size - 1, content.size) }
  })
}

// A page holds one of the largest records, and a batch holds six.
pub const tiny = Plan {
  workers: 3,
  window_bytes: 16,
  batch_records: 6,
  page_bytes: 64,
  fan_out: 4,
  piece_bytes: 16,
}

// How often a byte of a record isn't the usual one.
pub table Spread | one_in: Int {
  even           | 1
  lopsided       | 5
  nearly_equal   | 200
  equal          | 1 << 40
}

pub fn random_records(count: Size, stride: Size, spread: Spread, seed: u64) -> List<List<u8>> {
  var rng = random.new(seed)
  usual = [u8(0), 'a', 255][rng.below(3)]
  List.filled_by(count, _ => {
    List.filled_by(stride, _ => if rng.below(spread.one_in) == 0 {
      u8(rng.below(256))
    } else {
      usual
    })
  })
}
