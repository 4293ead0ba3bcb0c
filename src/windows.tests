import random
import system { FakeDisk }
import ./build_helpers { tiny }
import ./pages { Ledger, Pages }

with Fs, Disk, FileInfo, FileControl = FakeDisk.new(), Pages = Ledger.new(tiny)

test "the windows' slots make up the array that the records describe" (
  count: u8,
  width: Width,
  seed: u64,
) {
  var rng = random.new(seed), slot_numbers = List.filled_by(count, slot => slot)
  rng.shuffle(edit slot_numbers)
  values = List.filled_by(count, _ => rng.below(1 << (8 * width)))
  (scratch, fields) = (Scratch.new(".", tiny), Fields { width })
  windows = Ranges.windows(count, width, tiny)
  lot = Bins.open(windows.at_most(1), fields, 2)
  var binner = lot.binner(scratch, 0)
  for slot in slot_numbers { binner.add(scratch, [slot, values[slot]]) }
  binner.finish(scratch)

  var memory = List.filled(tiny.window_buffer_bytes(), u8(0)), found = List<Int>()
  lots = [Lot { records: lot.close()[0], field_count: 2 }]
  each_window(scratch, 0, fields, windows, lots, edit memory, (window, parts, edit slots) => {
    drain(scratch, parts[0].records, 2 * width, record => {
      set_slot(edit slots, width, fields.get(record, 0) - window.start, fields.get(record, 1))
    })

    for slot in 0..window.end - window.start { found.push(get_slot(slots, width, slot)) }
  })

  expect found == values
}

test "ranges are as short as their number allows" (end: u32, most: u8) {
  ranges = Ranges { end, shift: 0 }.at_most(Int(most) + 1)
  expect ranges.count() <= Int(most) + 1
  expect ranges.shift == 0 or Ranges { end, shift: ranges.shift - 1 }.count() > Int(most) + 1
}
