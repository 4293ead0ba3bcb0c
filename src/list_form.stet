// Tells whether a file reads as a saved list: nothing, one line of digits, or lines that each have
// a match's form, as in `name:12: some [text]`. It takes a piece at a time, since even one line may
// be larger than the budget.
must only panic explicitly

// What has been read so far. A name may have anything in it, so it ends at the first `:12: `.
pub type Reading =
  | nothing
  | digits  // which may be a count, or the start of the first name
  | count
  | name
  | colon
  | offset
  | second_colon
  | text
  | opened
  | closed
  | whole_lines
  | no_list

table step(reading: Reading, byte: u8) -> Reading {
  :count or :no_list                 | _         => :no_list
  :digits                            | '\n'      => :count
  :closed                            | '\n'      => :whole_lines
  _                                  | '\n'      => :no_list
  :nothing or :digits                | '0'..='9' => :digits
  :nothing or :whole_lines           | _         => :name
  :text                              | '['       => :opened
  :opened                            | ']'       => :closed
  :text or :opened or :closed        | _         => reading
  :colon or :offset or :second_colon | '0'..='9' => :offset
  :offset                            | ':'       => :second_colon
  :second_colon                      | ' '       => :text
  _                                  | ':'       => :colon
  _                                  | _         => :name
}

pub fn Reading.after(self, piece: [u8]) -> Reading {
  var reading = self, rest = piece
  loop {
    line_size = rest.find_or_end('\n')
    reading = reading.within_line(rest[..line_size])
    if line_size == rest.size { return reading }
    reading = step(reading, '\n')
    rest = rest[line_size + 1..]
  }
}

fn Reading.within_line(self, part: [u8]) -> Reading {
  var reading = self, at: Size = 0
  while at < part.size {
    // Most bytes would change nothing.
    at += match reading {
      :name => part[at..].find(':') else break
      :text => part[at..].find('[') else break
      :opened => part[at..].find(']') else break
      :closed | :no_list => break
      else => 0
    }

    reading = step(reading, part[at])
    at += 1
  }

  reading
}

pub fn Reading.is_list(self) -> Bool { self is :nothing | :count | :whole_lines }
