// A disk that doesn't give back all that was written to it.
import io
import system { OpenFile }

pub table Fault   | is_of_write: Bool {
  changed_write   | true
  lost_write      | true
  half_lost_write | true
  all_writes_lost | true
  changed_read    | false
  read_of_zeros   | false
  short_read      | false
}

// Bytes of a file that aren't what was written.
pub data Spoiled { inode: Int, start: Int, end: Int }

pub port type Strikes {
  calls: Size = 0,
  pub readonly spoiled: List<Spoiled> = [],
  pub readonly was_read: Bool = false,
}

pub locked port Struck = Strikes { next_call, spoil, note_read, restart }

pub fn Strikes.new() -> Strikes { Strikes {} }

pub fn Strikes.next_call(edit self) -> Size { replace(edit @calls, @calls + 1) }

pub fn Strikes.spoil(edit self, bytes: Spoiled) { @spoiled.push(bytes) }

pub fn Strikes.note_read(edit self, inode: Int, start: Int, end: Int) {
  if @spoiled.any(bad => bad.inode == inode and bad.start < end and start < bad.end) {
    @was_read = true
  }
}

pub fn Strikes.restart(edit self) -> Strikes { replace(edit self, Strikes {}) }

// Has a fault in one of a device's reads or writes, and says that it worked.
pub data FaultyDevice { device: Int, fault: Fault, call: Size }

fn FaultyDevice.strikes(self, stat: io.Stat, is_write: Bool) -> Bool {
  if stat.device != @device or @fault.is_of_write != is_write { return false }
  call = Struck.next_call()
  call == @call or (call > @call and @fault is :all_writes_lost)
}

fn FaultyDevice.pick(self, size: Size) -> Int { (1 + @call) * 1237 % size }

// Returns how many bytes a read seems to have got, which really got `size`.
fn FaultyDevice.after_read(self, f: OpenFile, at: Int, edit into: [u8], size: Size) -> Int {
  stat = stat_of(f)
  is_struck = size > 0 and @strikes(stat, false)
  if is_struck {
    Struck.spoil(Spoiled { inode: stat.inode, start: at, end: at + size })
  }

  Struck.note_read(stat.inode, at, at + into.size)
  if is_struck {
    match @fault {
      :changed_read => into[@pick(size)] ^= u8(1) << (@call % 8)
      :read_of_zeros => into.fill(0)
      else => return 0
    }
  }

  size
}

fn stat_of(f: OpenFile) -> io.Stat {
  :ok(stat) = Disk.stat_file(f) else panic("the file is open")
  stat
}

pub FaultyDevice is Disk {
  forward open, open_like, open_to_change, open_above, save_target, draft, draft_in_turn, draft_like
  forward create_to_replace, publish, copy_range, sync, sync_yielding, resize
  forward reserve, truncate_and_reopen, stat_file, lock, is_locked, sync_parent, unlink, keep_open
  forward free_space, close, real_path, size

  fn read_at(self, f: OpenFile, at: Int, edit into: [u8]) -> Disk.read_at {
    match Disk.read_at(f, at, edit into) {
      :ok(size) => :ok(@after_read(f, at, edit into, size))
      other => other
    }
  }

  fn read_at_yielding(self, f: OpenFile, at: Int, edit into: [u8]) -> Disk.read_at_yielding {
    match Disk.read_at_yielding(f, at, edit into) {
      :ok(size) => :ok(@after_read(f, at, edit into, size))
      other => other
    }
  }

  fn write_at(self, f: OpenFile, at: Int, data: [u8]) -> Disk.write_at {
    stat = stat_of(f)
    if data.is_empty() or not @strikes(stat, true) { return Disk.write_at(f, at, data) }
    var written = copy data, start = 0, end = data.size
    match @fault {
      :changed_write => {
        (start, end) = (@pick(data.size), @pick(data.size) + 1)
        written[start] ^= u8(1) << (@call % 8)
      }
      :half_lost_write => {
        start = data.size / 2
        written.truncate(start)
      }
      else => written.clear()
    }

    Struck.spoil(Spoiled { inode: stat.inode, start: at + start, end: at + end })
    Disk.write_at(f, at, written)
  }
}
