// What a loose search's fragment matches. It takes the text a byte at a time, since that's how the
// suffix array is ordered, and so that a match needn't fit in memory.
must only panic explicitly

import unicode

const white_space = " \t\n\u{b}\u{c}\r\u{a0}"

const groups: List<Text> = [
  white_space,
  "'‘’",
  "\"“”",
  "-\u{2010}\u{2011}\u{2012}\u{2013}\u{2014}\u{2212}",
]

// Each character that has another case is paired with each of them, in order.
const case_pairs: List<Int> = unicode.case_pairs()

// A *step* is one of the fragment's characters, or a run of its white space. `spellings` has all
// the characters that match each step in turn, and `ends` says where each step's end.
pub type Pattern { spellings: Text, ends: List<Size> }
  claim every step, end in @ends {
    (step == 0 or @ends[step - 1] <= end) and end <= @spellings.size
  }

// Returns none if the fragment isn't UTF-8, or is only white space.
pub fn Pattern.of(fragment: [u8]) -> Pattern? {
  text = try fragment.utf8()
  var spellings = "", ends = List<Size>(), was_space = false
  for character in text.chars {
    alike = spellings_of(character)
    if was_space and alike == white_space { continue }
    was_space = alike == white_space
    spellings.add(alike)
    ends.push(spellings.size)
  }

  if spellings == "" or spellings == white_space { none } else { Pattern { spellings, ends } }
}

// Returns all the characters that match this one.
fn spellings_of(character: Char) -> Text {
  var spellings = "{character}"
  if groups.first_where(group => group.contains(spellings)) is some(group) { return group }
  for pair in case_pairs.chunks(2) {
    if pair is [one, other] and one == Int(character) {
      spellings.push_char(Char.of(u32.wrap(other)) else panic("the pairs are characters"))
    }
  }

  spellings
}

fn Pattern.spellings_at(self, step: Size) -> [u8] {
  require step < @ends.size

  start = if step == 0 { 0 } else { @ends[step - 1] }
  @spellings.bytes[start..@ends[step]]
}

// How far a match has got: its whole steps, and the first bytes of the next character.
pub type Progress { steps: Size = 0, held: [u8; 4] = [0; 4], held_size: Int where 0 <= it <= 3 = 0 }

pub fn Progress.new() -> Progress { Progress {} }

pub fn Pattern.is_done(self, progress: Progress) -> Bool { progress.steps >= @ends.size }

// Returns none if the match can't go on with this byte.
pub fn Pattern.after(self, progress: Progress, byte: u8) -> Progress? {
  claim never panics
  claim if @is_done(progress) { result is none }

  if @is_done(progress) { return none }
  var held = progress.held, steps = progress.steps
  held[progress.held_size] = byte
  bytes = held[..progress.held_size + 1]
  if starts_one_of(@spellings_at(steps), bytes) {
    steps += 1
  } else if not (@is_in_run(steps) and starts_one_of(white_space, bytes)) {
    return none
  }

  is_whole = bytes.size == held.size or bytes.decode_char(0) is not none
  if is_whole { return Progress { steps } }
  Progress { steps: progress.steps, held, held_size: bytes.size }
}

// How far a match has got after all of these bytes.
pub spec fn Pattern.after_all(self, bytes: [u8]) -> Progress? {
  last = bytes.last() else return Progress.new()
  @after(try @after_all(bytes[..bytes.size - 1]), last)
}

// Whether the text starts with a match.
pub spec fn Pattern.accepts(self, text: [u8]) -> Bool {
  any size in 1..=text.size {
    @after_all(text[..size]) is some(progress) and @is_done(progress)
  }
}

// Whether more white space may come after this many steps. A run at the fragment's start takes no
// more, and one at its end is done with its first character.
fn Pattern.is_in_run(self, steps: Size) -> Bool {
  require steps < @ends.size

  steps >= 2 and @spellings_at(steps - 1) == white_space.bytes
}

// In UTF-8, a character's first byte is never found in the middle of one.
fn starts_one_of(characters: [u8], bytes: [u8]) -> Bool {
  bytes.first() is not some(0x80..=0xbf) and characters.contains(bytes)
}

// Follows a match through its text, and keeps its spelling, with each run of white space as one
// space. `size` counts the real bytes.
pub type Matcher {
  progress: Progress = Progress {},
  pub readonly size: Size = 0,
  pub readonly spelling: List<u8> = [],
}

pub fn Matcher.new() -> Matcher { Matcher {} }

pub type Outcome = matched | failed | unfinished

// Takes the next piece of the text, or as much of it as the match needs.
pub fn Matcher.add(edit self, pattern: Pattern, piece: [u8]) -> Outcome {
  for byte in piece {
    next = pattern.after(@progress, byte) else return :failed
    if next.steps > @progress.steps {
      if pattern.spellings_at(@progress.steps) == white_space.bytes {
        @spelling.push(' ')
      } else {
        @spelling.extend(@progress.held[..@progress.held_size])
        @spelling.push(byte)
      }
    }

    @progress = next
    @size += 1
    if pattern.is_done(next) { return :matched }
  }

  :unfinished
}
