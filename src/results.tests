// These tests run the real main on a simulated machine.
import file_changes { SaveOptions }
import file_details
import io
import server/scenarios {
  CommandResult, check_all_or_nothing, check_concurrent, main_host, read_file, read_file_bytes,
  run_command, write_file,
}
import sim
import system { FakeDisk, OpenFile }
import ./command_helpers { build_damaged_index, printing, trouble_saying }
import ./list_helpers { Marks, NearList, is_plain_list, marks_text }
import ./main

const earlier_list = "d/0.txt:3: an [earlier] list\n"

// The index `case` has two documents, and hits.txt is an earlier list.
fn with_case(scene: fn()) {
  files: List<(Str, [u8])> = [
    ("d/1.txt", "Invoice AB-1042 was paid in cash."),
    ("d/2.txt", "Please LOSE\n ab-1042; AB-1042 and AB-1042."),
    ("hits.txt", earlier_list),
  ]
  scenarios.run(main.main, autostart: false, files: files, () => {
    expect run_command("build -i case d") == printing("indexed 75 bytes in 2 documents\n")
    scene()
  })
}

fn names_here() -> List<Text> { main_host().run_function(() => io.list_names(".")) }

test "--output saves the results, and prints their number" with scenarios {
  with_case(() => {
    expect run_command("search -i case -o hits.txt AB-1042") == printing("found 3 matches\n")
    expect run_command("search -i case --loose -C 3 --output hits.txt 'lose ab-1042'")
      == printing("found 1 match\n")
    expect read_file("hits.txt") == "d/2.txt:7: se [LOSE ab-1042]; A\n"

    expect run_command("search -i caes -o hits.txt AB-1042")
      == trouble_saying("\"caes/suffixes.idx\": no such file or folder")
    expect read_file("hits.txt") == "d/2.txt:7: se [LOSE ab-1042]; A\n"

    expect run_command("search -i case -o none.txt zebra")
      == CommandResult { exit_code: 1, stdout: "found 0 matches\n" }
    expect read_file("none.txt") == ""

    expect run_command("search -i case --count -o count.txt AB-1042")
      == printing("found 3 matches\n")
    expect read_file("count.txt") == "3\n"

    expect run_command("search -i case -o gone/hits.txt AB-1042")
      == trouble_saying("\"gone/hits.txt\": no such file or folder")
    expect run_command("build -i sizes hits.txt none.txt count.txt")
      == printing("indexed 34 bytes in 3 documents\n")
  })
}

test "a saved list is what the same search would have printed" with scenarios {
  with_case(() => {
    write_file("d/long", concat(["€\u{1b}", [0xff], "Ab\n"]).repeat(400))
    _ = run_command("build -i case d")
    for options in ["", "-C 0", "-C 500", "-l", "-l -C 500 -m 64K", "-c", "-l -c"] {
      for fragment in ["b", "ab-1042", "zebra"] {
        search = "search -i case {options} {fragment}"
        printed = run_command(search)
        expect run_command("{search} -o hits.txt").exit_code == printed.exit_code
        expect read_file("hits.txt") == printed.stdout
      }
    }
  })
}

test "a list is saved wherever its path leads, and a link stays a link" with scenarios {
  (typed, saved) = each(
    ("./hits.txt", "hits.txt"),
    ("/here/d/../new", "new"),
    ("case/new", "case/new"),
    ("latest", "hits.txt"),
    ("next", "new"),
  )
  with_case(() => {
    main_host().run_function(() => {
      file_details.make_symlink("hits.txt", "latest")
      file_details.make_symlink("new", "next")
    })

    expect run_command("search -i case -C 0 -o {typed} paid") == printing("found 1 match\n")
    expect read_file(saved) == "d/1.txt:20: [paid]\n"
  })
}

table Obstacle | typed: Str     | reason: Str {
  no_folder    | "./gone//new"  | "no such file or folder"
  link_to_none | "astray"       | "no such file or folder"
  folder       | "d"            | "it's a folder"
  folder_slash | "d/"           | "it's a folder"
  below_file   | "hits.txt/new" | "it isn't a folder"
  protected    | "hits.txt"     | "access is denied"
}

test "a search that can't save says why, and gives the path as it was typed" with scenarios {
  obstacle = each(Obstacle.all)
  with_case(() => {
    main_host().run_function(() => {
      file_details.make_symlink("gone/new", "astray")
      file_details.chmod("hits.txt", 0o400)
    })

    before = names_here()
    expect run_command("search -i case -o {obstacle.typed} paid")
      == trouble_saying("\"{obstacle.typed}\": {obstacle.reason}")
    expect names_here() == before and read_file("hits.txt") == earlier_list
  })
}

// Its list takes several writes.
const long_search = "search -i case -C 200 a"

fn add_long_document() {
  write_file("d/long", "a".repeat(1500))
  _ = run_command("build -i case d")
}

test "a search that meets damage partway saves nothing" with scenarios {
  (options, typed) = (each("", "--loose"), each("hits.txt", "new"))
  with_case(() => {
    build_damaged_index("case")
    expect run_command("search -i case {options} a").stdout.size > 1_000_000

    before = names_here()
    expect run_command("search -i case {options} -o {typed} a")
      == trouble_saying("the index is damaged, so build it again")
    expect names_here() == before and read_file("hits.txt") == earlier_list
  })
}

test "a search that fills the disk saves nothing" with scenarios {
  (free_bytes, typed) = (each(0, 300_000), each("./hits.txt", "new"))
  with_case(() => {
    add_long_document()
    main_host().edit_disk(disk => { disk.free_bytes = free_bytes })
    before = names_here()
    expect run_command("{long_search} -o {typed}")
      == trouble_saying("\"{typed}\": the disk is full")
    expect names_here() == before and read_file("hits.txt") == earlier_list
  })
}

test "whichever change to the disk fails, a save says which list is there" with scenarios {
  last_change = 12
  (change, typed) = (each(0..=last_change), each("hits.txt", "new"))
  with_case(() => {
    add_long_document()
    (whole, earlier) = (run_command(long_search).stdout, read_file(typed))
    main_host().edit_disk(disk => { disk.failing_changes = [change] })
    result = run_command("{long_search} -o {typed}")
    if change == 0 { expect result.exit_code == 2 }
    if change == last_change { expect result == printing("found 1,506 matches\n") }
    if result.exit_code == 0 {
      expect result == printing("found 1,506 matches\n") and read_file(typed) == whole
    } else if read_file(typed) == whole {
      // Only the last sync comes after the rename.
      expect result == trouble_saying(
        "\"{typed}\" has the new list, but may not keep it: the system reported an error"
      )
    } else {
      expect result.exit_code == 2 and result.stdout == "" and read_file(typed) == earlier
      expect result.stderr.contains("suffix-index: \"{typed}\": ")
    }
  })
}

// Fails to close the file that has the name `hits`.
type FailingClose {}

FailingClose is Disk {
  forward open, open_like, open_to_change, open_above, save_target, draft, draft_in_turn, draft_like
  forward create_to_replace, publish, copy_range, sync, sync_yielding, resize
  forward reserve, truncate_and_reopen, stat_file, lock, is_locked, sync_parent, unlink, keep_open
  forward free_space, real_path, read_at, read_at_yielding, write_at, size

  fn close(self, f: OpenFile) -> Disk.close {
    named = io.stat("hits") catch _ { panic("it may be looked at") }
    is_named = Disk.stat_file(f) is :ok(stat) and named?.is_same_file(stat) == true
    answer = Disk.close(f)
    if is_named { :failed(:other) } else { answer }
  }
}

test "a save that fails to close its list after the rename says that the new one is there" {
  with Fs, Disk, FileInfo, FileControl = FakeDisk.new() {
    with Disk = FailingClose {} {
      expect save("hits", "case", list => list.add("1\n")) fails Unconfirmed { .. }
    }

    expect io.read_text("hits") == "1\n"
  }
}

test "after a kill or a power cut, the list is the earlier one or the whole new one"
    with scenarios {
  set_time_limit(120s)
  typed = each("hits.txt", "new")
  with_case(() => {
    add_long_document()
    check_all_or_nothing("{long_search} -o {typed}")
  })
}

test "two searches that save under one name leave one's whole list" with scenarios {
  with_case(() => {
    check_concurrent("search -i case -o hits.txt AB-1042", "search -i case -o hits.txt -l lose")
  })
}

fn refusal(typed: Str, what: Str) -> CommandResult {
  trouble_saying("\"{typed}\": saving there would replace {what}")
}

test "a list never replaces the index that's searched" with scenarios {
  typed = each("case/suffixes.idx", "d/../case/suffixes.idx", "latest")
  with_case(() => {
    main_host().run_function(() => file_details.make_symlink("case/suffixes.idx", "latest"))
    expect run_command("search -i case -o {typed} paid") == refusal(typed, "the index")
    expect run_command("search -i case -c paid") == printing("1\n")
  })
}

// `folder` is a link to d, and `file` is one to d/1.txt.
fn make_links() {
  main_host().run_function(() => {
    file_details.make_symlink("d", "folder")
    file_details.make_symlink("d/1.txt", "file")
  })
}

test "a list never replaces one of the index's documents, however either was named" with scenarios {
  name = each("d/1.txt", "./d//1.txt", "/here/d/1.txt", "../here/d/1.txt", "folder/1.txt", "file")
  text = "Paid. ".repeat(2000)
  with_case(() => {
    make_links()
    write_file("d/1.txt", text)
    _ = run_command("build -i case d/2.txt {name}")
    for typed in ["d/1.txt", "/here/d/1.txt", "case/../d/1.txt", "folder/1.txt", "file"] {
      expect run_command("search -i case -o {typed} Paid")
        == refusal(typed, "the document \"{name}\"")
      expect read_file("d/1.txt") == text
    }
  })
}

test "a list never replaces a document that's known by its path, though it has changed"
    with scenarios {
  (name, typed) = each(
    ("d/1.txt", "/here/d/1.txt"),
    ("d/1.txt", "file"),
    ("../here/d/1.txt", "folder/1.txt"),
    ("folder/1.txt", "folder/1.txt"),
    ("./file", "file"),
  )
  with_case(() => {
    make_links()
    _ = run_command("build -i case {name}")
    write_file("d/1.txt", "edited")
    expect run_command("search -i case -o {typed} paid")
      == refusal(typed, "the document \"{name}\"")
    expect read_file("d/1.txt") == "edited"
  })
}

test "a list never replaces an empty document that has been moved" with scenarios {
  with_case(() => {
    write_file("d/empty", "")
    _ = run_command("build -i case d")
    main_host().run_function(() => io.rename("d", "e"))
    expect run_command("search -i case -o e/empty paid")
      == refusal("e/empty", "the document \"d/empty\"")
  })
}

test "an earlier list that's only like a document is replaced" with scenarios {
  long = "a:0: [{"Paid. ".repeat(2000)}]"
  (typed, earlier) = each(
    ("lists/1.txt", earlier_list),
    ("lists/notes", earlier_list),
    ("add/1.txt", earlier_list),
    ("d/new", earlier_list),
    ("hits.txt", ""),
    ("hits.txt", "4\n"),
    ("hits.txt", "{long}?\n"),
  )
  with_case(() => {
    for (name, text) in [("notes", ""), ("d/three", "3\n"), ("d/long", "{long}!\n")] {
      write_file(name, text)
    }

    _ = run_command("build -i case d notes")
    write_file(typed, earlier)
    expect run_command("search -i case -c -o {typed} paid") == printing("found 1 match\n")
    expect read_file(typed) == "1\n"
  })
}

fn not_a_list(typed: Str) -> CommandResult { refusal(typed, "a file that doesn't read as a list") }

test "a file is replaced only if it reads as a list, and isn't a document's text" with scenarios {
  files: List<(Str, [u8])> = [
    ("d/1.txt", "Invoice AB-1042 paid"),
    ("d/card.txt", "4417\n"),
    ("memo.txt", "Call the bank.\n"),
    ("moved.txt", "4417\n"),
    ("marked.txt", "d/1.txt:8: Invoice [AB-1042] paid\nAsk the bank.\n"),
    ("old.txt", "gone/9.txt:120: an [old] list\ngone/a:b.txt:0: [old]\n"),
  ]
  scenarios.run(main.main, autostart: false, files: files, () => {
    expect run_command("build -i case d") == printing("indexed 25 bytes in 2 documents\n")
    expect run_command("search -i case -o memo.txt AB-1042") == not_a_list("memo.txt")
    expect run_command("search -i case -o moved.txt AB-1042")
      == refusal("moved.txt", "the document \"d/card.txt\"")
    expect run_command("search -i case -o marked.txt AB-1042") == not_a_list("marked.txt")
    expect run_command("search -i case -o old.txt AB-1042") == printing("found 1 match\n")
    expect run_command("build -i case2 memo.txt moved.txt marked.txt old.txt")
      == printing("indexed 102 bytes in 4 documents\n")
    expect run_command("search -i case -o case2/suffixes.idx AB-1042")
      == not_a_list("case2/suffixes.idx")
  })
}

test "an edited document is refused by its full path, since it doesn't read as a list"
    with scenarios {
  with_case(() => {
    write_file("a.txt", "paid\n")
    _ = run_command("build -i case a.txt")
    write_file("a.txt", "paid\nin cash\n")
    expect run_command("search -i case -o /here/a.txt paid") == not_a_list("/here/a.txt")
    expect read_file("a.txt") == "paid\nin cash\n"
  })
}

test "whatever a file holds, it's replaced if and only if it reads as a list" (near: NearList)
    with scenarios {
  earlier = near.bytes()
  with_case(() => {
    write_file("hits.txt", earlier)
    result = run_command("search -i case -c -o hits.txt paid")
    if is_plain_list(earlier) {
      expect result == printing("found 1 match\n") and read_file("hits.txt") == "1\n"
    } else {
      expect result == not_a_list("hits.txt") and read_file_bytes("hits.txt") == earlier
    }
  })
}

test "a copy of any document is refused, unless it's empty" (near: NearList) with scenarios {
  text = near.bytes()
  with_case(() => {
    for name in ["d/3.txt", "copy"] { write_file(name, text) }
    _ = run_command("build -i case d")
    result = run_command("search -i case -c -o copy paid")
    if text.is_empty() {
      expect result == printing("found 1 match\n")
    } else {
      expect result == refusal("copy", "the document \"d/3.txt\"")
      expect read_file_bytes("copy") == text
    }
  })
}

test "any list that's saved reads as one, and can be replaced" (
  name: Marks,
  before: Marks,
  after: Marks,
) with scenarios {
  with_case(() => {
    write_file("odd/{system.decode_file_name(marks_text(name))}.", concat([
      marks_text(before),
      "x\ny",
      marks_text(after),
    ]))
    _ = run_command("build -i case odd")
    for search in ["x", "-C 0 'x\ny'", "-l 'X Y'", "']'", "-c x", "zebra", "-c zebra", "x"] {
      expect run_command("search -i case -o hits.txt {search}").stderr == ""
      expect read_file_bytes("hits.txt") is some(saved) and is_plain_list(saved)
    }
  })
}

table Arrival | typed: Str | text: Str {
  note_added  | "hits.txt" | "d/0.txt:3: an [earlier] list\nAsk the bank.\n"
  same_size   | "hits.txt" | "d/0.txt:3: an (earlier) list\n"
  new_file    | "new"      | "Ask the bank.\n"
  document    | "new"      | "4417\n"
}

test "a list never replaces a file that's written while the search runs" with scenarios {
  set_time_limit(120s)
  (arrival, last_operation) = (each(Arrival.all), 160)
  operation = each(1..=last_operation)
  with_case(() => {
    write_file("d/card", "4417\n")
    _ = run_command("build -i case d")
    (result, was_listed) = sim.pause_at_file_operation(
      operation,
      1m,
      () => run_command("search -i case -c -o {arrival.typed} paid"),
      _ => {
        is_listed = names_here().any(name => read_file(name) == "1\n")
        write_file(arrival.typed, arrival.text)
        is_listed
      },
    )

    if operation == last_operation { expect was_listed is none and result.exit_code == 0 }
    if was_listed == false {
      expect result.exit_code == 2 and read_file(arrival.typed) == arrival.text
    }
  })
}

// Returns the names of the unfinished lists that this many searches have, when they save at once.
fn unfinished_names(name: Str, count: Size) -> List<Text> {
  main_host().run_function(() => {
    io.make_folders("empty")
    names_during(io.Folder.open_to_edit("empty"), name, count)
  })
}

fn names_during(folder: io.Folder, name: Str, count: Size) -> List<Text> {
  if count == 0 {
    return folder.list_names().sorted_by(hidden => (hidden.size, hidden[..]))
  }

  file_changes.with_uncommitted_file_in(folder, name, SaveOptions {}, _ => {
    names_during(folder, name, count - 1)
  })
}

test "a save removes both lists that two killed searches left" with scenarios {
  with_case(() => {
    for hidden in unfinished_names("hits.txt", 2) { write_file("lists/{hidden}", "d/1.txt:20: ") }
    expect run_command("search -i case -o lists/hits.txt paid") == printing("found 1 match\n")
    expect main_host().run_function(() => io.list_names("lists")) == ["hits.txt"]
  })
}

type Fate = killed | finished | running
type Fates = List<Fate> where it.size <= 12

table Saved   | name: Str {
  plain       | "hits"
  like_hidden | ".hits-2.saving~-3"
  not_ascii   | "Café 1"
  longest     | longest_name
}

const longest_name: Text = "n".repeat(255)

test "whatever became of the searches before it, a save removes just the killed ones' lists" (
  fates: Fates,
  saved: Saved,
  is_linked: Bool,
) with scenarios {
  with_case(() => {
    (name, hidden) = (saved.name, unfinished_names(saved.name, fates.size))
    var kept: List<Text> = [".hits.saving~", ".hidden", "tmp-1-2-3-4"]
    for other in ["hits.txt", "{name.first_bytes(254)}x"] {
      kept.append(unfinished_names(other, 2))
    }

    for place, fate in fates {
      if fate != :finished { write_file("lists/{hidden[place]}", "part") }
      if fate == :running { kept.push(hidden[place]) }
    }

    for other in kept { write_file("lists/{other}", "part") }
    main_host().run_function(() => {
      file_details.make_symlink(system.any_path("lists/{name}"), "latest")
      _running = hidden.filter(unfinished => kept.has(unfinished)).map(in_use)
      typed: Text = if is_linked { "latest" } else { "'lists/{name}'" }
      expect run_command("search -i case -o {typed} paid") == printing("found 1 match\n")
      expect io.list_names("lists") == (kept + [name]).sorted()
      expect kept.all(other => io.read_text("lists/{other}") == "part")
    })
  })
}

// Holds a file as a running save does.
fn in_use(name: Text) -> io.File {
  file = io.open_to_write("lists/{name}")
  expect Disk.lock(file.handle, system.in_use_byte, 1, :exclusive) == :done
  file
}

test "two searches that clear up at once don't disturb each other" with scenarios {
  set_time_limit(120s)
  with_case(() => {
    for hidden in unfinished_names("hits.txt", 3) { write_file(hidden, "part") }
    check_concurrent("search -i case -o hits.txt AB-1042", "search -i case -o hits.txt -l lose")
  })
}
