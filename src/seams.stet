// Holds the blocks of a draft that are only partly written, until the rest of each has come.
//
// The cores take their jobs in order, and write each job's part of the file in order. So there are
// only about two such blocks for each core.
must only panic explicitly

import ./blocks { content_bytes }

pub type Block = [u8; content_bytes]

// `filled` counts the bytes that have been written. None may be written twice with one stamp.
type Seam { stamp: u32, number: Size, content: Block = [0; content_bytes], filled: Size = 0 }

fn Seam.fill(edit self, at: Size, part: [u8]) {
  require at + part.size <= content_bytes

  // A core's part goes in its place, and leaves the other cores' parts alone.
  claim every i in 0..content_bytes {
    @content[i] == if at <= i < at + part.size { part[i - at] } else { (old self).content[i] }
  }

  if @filled + part.size > content_bytes { panic("part of a block was written twice") }
  @content[at..at + part.size].copy_from(part)
  @filled += part.size
}

pub port type SeamList { seams: List<Seam> = [] }
  // All of a block's parts are gathered in one seam.
  claim every later in 0..@seams.size {
    every earlier in 0..later {
      @seams[earlier].stamp != @seams[later].stamp or @seams[earlier].number != @seams[later].number
    }
  }

// What has been gathered for a block, if anything.
spec fn SeamList.held(self, stamp: u32, number: Int) -> Seam? {
  @seams[try @seams.find_where(seam => seam.stamp == stamp and seam.number == number)]
}

// Whether `block` is what was gathered before, with `part` put in at `at`.
spec fn adds_to(block: Block, earlier: Seam?, at: Int, part: [u8]) -> Bool {
  appears_at(block, part, at) and every i in 0..content_bytes {
    at <= i < at + part.size or if earlier is some(seam) { block[i] == seam.content[i] }
  }
}

pub locked port Seams = SeamList

default Seams = SeamList {}

pub fn SeamList.restart(edit self) { @seams.clear() }

// Adds bytes that are all in one block. If that's now whole, it's returned, and no longer held.
pub fn SeamList.add(edit self, stamp: u32, start: Size, part: [u8]) -> Block? {
  spec number = start / content_bytes
  spec at = start % content_bytes
  spec earlier = (old self).held(stamp, number)
  spec filled = (earlier?.filled else 0) + part.size

  // What's returned, or else held, is the bytes that were gathered for this very block.
  claim match result {
    some(block) =>
      filled == content_bytes and adds_to(block, earlier, at, part) and @held(stamp, number) is none
    none => @held(stamp, number) is some(seam)
      and seam.filled == filled
      and filled < content_bytes
      and adds_to(seam.content, earlier, at, part)
  }

  // No other block gains or loses anything.
  claim every other_stamp: u32 {
    every other: Size {
      (other_stamp == stamp and other == number)
        or @held(other_stamp, other) == (old self).held(other_stamp, other)
    }
  }

  place = @find(stamp, start) else {
    @seams.push(Seam { stamp, number: start / content_bytes })
    @seams.size - 1
  }

  @seams[place].fill(offset_in_block(start, part.size), part)
  if @seams[place].filled == content_bytes { @seams.swap_remove(place).content } else { none }
}

// Reads bytes that are all in one block. Returns false if that isn't held.
pub fn SeamList.read(self, stamp: u32, start: Size, edit part: [u8]) -> Bool {
  claim match @held(stamp, start / content_bytes) {
    some(seam) => result and appears_at(seam.content, part, start % content_bytes)
    none => not result
  }

  place = @find(stamp, start) else return false
  part.copy_from(@seams[place].content[offset_in_block(start, part.size)..][..part.size])
  true
}

fn SeamList.find(self, stamp: u32, offset: Size) -> Size? {
  @seams.find_where(seam => seam.stamp == stamp and seam.number == offset / content_bytes)
}

fn offset_in_block(start: Size, size: Size) -> Size {
  if start % content_bytes + size > content_bytes { panic("the bytes aren't all in one block") }
  start % content_bytes
}

test "a block is held until it's whole, and each stamp has its own" {
  expect Seams.add(1, content_bytes + 2, List.filled(content_bytes - 2, u8('c'))) is none
  expect Seams.add(2, content_bytes, "xy") is none
  var part = [u8(0); 2]
  expect Seams.read(1, content_bytes + 5, edit part) and part == "cc".bytes
  expect Seams.add(1, content_bytes, "ab") is some(block) and block.starts_with("abc")
  expect not Seams.read(1, content_bytes, edit part)
  expect Seams.read(2, content_bytes, edit part) and part == "xy".bytes
}
