// These tests run the real main on a simulated machine.
import file_details
import io
import random
import server/scenarios {
  CommandResult, check_all_or_nothing, check_concurrent, main_host, read_file_bytes, run_command,
  write_file,
}
import sim
import ./command_helpers { build_damaged_index, printing, trouble_saying }

fn with_tool(scene: fn()) {
  scenarios.run(
    main,
    autostart: false,
    files: [("dump/a", "banana"), ("dump/mail/b", "nab"), ("dump/empty", ""), ("c", "cabana")],
    scene,
  )
}

// Text with a long passage in it twice, so that sorting it takes several rounds.
fn repetitive_text(size: Size) -> List<u8> {
  var rng = random.new(1)
  text = List.filled_by(size / 2, _ => u8('a' + rng.below(3)))
  text + text
}

// ---- Builds ----

test "an index has the documented format" with scenarios {
  with_tool(() => {
    expect run_command("build -i index c dump/mail/")
      == CommandResult { stdout: "indexed 9 bytes in 2 documents\n" }

    var expected = copy "suffix-index 1\nccabanadump/mail/bnab".bytes
    for offset in [15, 16, 22, 33, 36] { expected.put_le64(u64(offset)) }
    expected.extend([21, 34, 17, 19, 35, 18, 16, 20, 33])  // a ab abana ana b bana cabana na nab
    for number in [36, 2, 9] { expected.put_le64(u64(number)) }
    saved = read_file_bytes("index/suffixes.idx") else panic("there's no index")
    expect saved[..saved.size - 4] == expected
  })
}

test "the index is the same for every budget" with scenarios {
  with_tool(() => {
    write_file("dump/long", repetitive_text(6000))
    expect run_command("build -i roomy dump").exit_code == 0
    for memory in ["64K", "100000", "1M"] {
      expect run_command("build -i tight -m {memory} dump").exit_code == 0
      expect read_file_bytes("tight/suffixes.idx") == read_file_bytes("roomy/suffixes.idx")
    }
  })
}

test "the index is the same if a folder's files are named one by one, and take some of the budget"
    with scenarios {
  set_time_limit(120s)
  with_tool(() => {
    names = List.filled_by(500, number => "many/{number.zero_pad(200)}")
    for number, name in names { write_file(name, "doc {number}") }
    expect run_command("build -i folder -m 5M many").exit_code == 0
    expect run_command("build -i named -m 5M {names.join(" ")}").exit_code == 0
    expect read_file_bytes("named/suffixes.idx") == read_file_bytes("folder/suffixes.idx")
  })
}

test "--verbose reports each round" with scenarios {
  with_tool(() => {
    write_file("run", "a".repeat(28))
    expect run_command("build -v -i index run").stderr
      == "after step 1: 4 tied, 1 settled and carried\n"
        + "after step 2: 3 tied, 2 settled and carried\n"
  })
}

test "--scratch moves the temporary file" with scenarios {
  with_tool(() => {
    write_file("long", repetitive_text(2000))
    expect run_command("build -i index -m 64K --scratch dump long").exit_code == 0
    result = run_command("build -i index -m 64K --scratch nowhere long")
    expect result.exit_code == 2 and result.stderr.contains("nowhere")
  })
}

test "wrong command lines for a build" with scenarios {
  with_tool(() => {
    for (arguments, message) in [
      ("build -i index -m 63K c", "at least 64K"),
      ("build -i index -m lots c", "at least 64K"),
      ("build -i dump/index dump", "can't be among its documents"),
      ("build -i index index/suffixes.idx", "can't be among its documents"),
      ("build c", "--index"),
      ("build -i index", "DOCUMENTS"),
    ] {
      result = run_command(arguments)
      expect result.exit_code == 2 and result.stderr.contains(message)
    }
  })
}

// ---- A build's sources ----

test "documents are in the order that they're named, and then of their names' bytes"
    with scenarios {
  with_tool(() => {
    for name in ["z", "é", ".hidden", "Z", "10", "9"] { write_file("odd/{name}", "x") }
    _ = run_command("build -i index odd/z odd")
    names = ["z", ".hidden", "10", "9", "Z", "z", "é"]
    expect run_command("search -i index x")
      == printing(names.map(name => "odd/{name}:0: [x]\n").join(""))
  })
}

test "two folders that have the same names below them" with scenarios {
  with_tool(() => {
    write_file("mail/sub/x.txt", "Paid AB-1042 in cash.")
    write_file("notes/sub/x.txt", "Report: lose\nAB-1042")
    expect run_command("build -i cases/harbor -m 64K mail notes")
      == printing("indexed 41 bytes in 2 documents\n")
    expect run_command("search -i cases/harbor AB-1042") == printing(
      "mail/sub/x.txt:5: Paid [AB-1042] in cash.\nnotes/sub/x.txt:13: Report: lose [AB-1042]\n"
    )
    expect run_command("search -i cases/harbor --count report")
      == CommandResult { exit_code: 1, stdout: "0\n" }

    expect run_command("build -i cases/harbor mail notes/sub/gone.txt")
      == trouble_saying("\"notes/sub/gone.txt\": no such file or folder")
    expect run_command("search -i cases/harbor --count AB-1042") == printing("2\n")

    expect run_command("build -i cases/harbor notes/")
      == printing("indexed 20 bytes in 1 document\n")
    expect run_command("search -i cases/harbor -C 5 AB-1042")
      == printing("notes/sub/x.txt:13: lose [AB-1042]\n")
  })
}

test "a link to an index's folder that doesn't exist yet is refused" with scenarios {
  with_tool(() => {
    write_file("long", repetitive_text(20_000))
    main_host().run_function(() => file_details.make_symlink("case", "latest"))
    main_host().edit_disk(disk => { disk.free_bytes = 1_000_000 })
    result = run_command("build -i case -m 64K long latest")
    expect result.exit_code == 2 and result.stderr.contains("can't be among its documents")
  })
}

test "however a build is led to its own index, it's refused, and nothing changes" with scenarios {
  with_tool(() => {
    write_file("long", repetitive_text(each(0, 20_000)))
    main_host().run_function(() => {
      file_details.make_symlink("cases/new", "inner")
      file_details.make_symlink("cases", "outer")
      file_details.make_symlink("inner", "twice")
    })

    if each(false, true) { _ = run_command("build -i cases/new c") }
    before = read_file_bytes("cases/new/suffixes.idx")
    main_host().edit_disk(disk => { disk.free_bytes = 1_000_000 })
    route = each("cases", "cases/new/", "inner", "inner/", "outer", "outer/new", "twice")
    result = run_command("build -i cases/new -m 64K long {route}")
    expect result.exit_code == 2 and result.stderr.contains("can't be among its documents")
    expect read_file_bytes("cases/new/suffixes.idx") == before
  })
}

// The build reads `first` and then `second`.
table Move          | from: Path  | to: Path {
  rename_file       | "first/b"   | "first/z"
  rename_folder     | "first/c"   | "first/z"
  file_back         | "first/c/d" | "first/a/d"
  file_on           | "first/a/a" | "first/c/a"
  folder_back       | "first/c"   | "first/a/c"
  to_earlier_source | "second/e"  | "first/e"
  to_later_source   | "first/a"   | "second/a"
}

test "whatever is moved during a build, it fails or has each document once" with scenarios {
  set_time_limit(120s)
  (move, last_operation) = (each(Move.all), 160)
  operation = each(1..=last_operation)
  files: List<(Str, [u8])> = [
    ("first/a/a", "<1"),
    ("first/b", "<2"),
    ("first/c/d", "<3"),
    ("second/e", "<4"),
  ]
  scenarios.run(main, autostart: false, files: files, () => {
    (built, moved) = sim.pause_at_file_operation(
      operation,
      1m,
      () => run_command("build -i index -m 64K first second"),
      _ => main_host().run_function(() => io.rename(move.from, move.to)),
    )

    if operation == last_operation { expect moved is none and built.exit_code == 0 }
    if built.exit_code == 0 {
      found = run_command("search -i index '<'").stdout.lines().map(line => copy line.last_bytes(1))
      expect found.sorted() == ["1", "2", "3", "4"]
    } else {
      expect built.exit_code == 2 and read_file_bytes("index/suffixes.idx") is none
    }
  })
}

// ---- Exact searches ----

test "a search prints each match with its document and context" with scenarios {
  with_tool(() => {
    _ = run_command("build -i index dump c")
    expect run_command("search -i index ana")
      == printing("dump/a:1: b[ana]na\ndump/a:3: ban[ana]\nc:3: cab[ana]\n")
    expect run_command("search -i index -C 1 ab") == printing("dump/mail/b:1: n[ab]\nc:1: c[ab]a\n")
    expect run_command("search -i index -C 0 banana") == printing("dump/a:0: [banana]\n")
    expect run_command("search -i index --count a") == printing("7\n")
  })
}

test "a search that finds nothing exits with 1" with scenarios {
  with_tool(() => {
    _ = run_command("build -i index dump c")
    for fragment in ["Ana", "ananab", "dump", "-- -a"] {
      expect run_command("search -i index {fragment}") == CommandResult { exit_code: 1 }
    }

    _ = run_command("build -i index dump/empty")
    expect run_command("search -i index -c a") == CommandResult { exit_code: 1, stdout: "0\n" }
  })
}

test "a search with more matches than a list in its memory holds" with scenarios {
  with_tool(() => {
    write_file("run", "a".repeat(4000))
    _ = run_command("build -i index run")
    expect run_command("search -i index -m 64K -C 0 --scratch nowhere aa")
      == printing(List.filled_by(3999, offset => "run:{offset}: [aa]\n").join(""))
  })
}

test "bytes that aren't UTF-8 are shown at the ends of the context too" with scenarios {
  with_tool(() => {
    write_file("latin1", concat([[0xa3], "500 at the caf", [0xe9]]))
    _ = run_command("build -i index latin1")
    expect run_command("search -i index 500") == printing("latin1:1: \\xa3[500] at the caf\\xe9\n")
  })
}

// No two of these join to make another character.
table Unit    | bytes: [u8] | shown: Str {
  wanted      | "x"         | "x"
  two_bytes   | "é"         | "é"
  three_bytes | "€"         | "€"
  four_bytes  | "😀"        | "😀"
  stray_end   | [0x80]      | "\\x80"
  stray_start | [0xe0]      | "\\xe0"
}

type Units = List<Unit> where it.size <= 12

// Shows the units that lie wholly between two offsets.
fn shown_between(units: [Unit], start: Int, end: Int) -> Text {
  var shown = "", at = 0
  for unit in units {
    if start <= at and at + unit.bytes.size <= end { shown.add(unit.shown) }
    at += unit.bytes.size
  }

  shown
}

test "the context leaves out only the characters that it cuts" (before: Units, after: Units)
    with scenarios {
  units = before + [Unit.wanted] + after
  text = concat(units.map(unit => unit.bytes))
  with_tool(() => {
    write_file("doc", text)
    _ = run_command("build -i index -m 64K doc")
    for context in [0, 1, 2, 3, 4, 5, 40] {
      var expected = ""
      for at, byte in text {
        if byte != 'x' { continue }
        left = shown_between(units, at - context, at)
        expected.add("doc:{at}: {left}[x]{shown_between(units, at + 1, at + 1 + context)}\n")
      }

      expect run_command("search -i index -C {context} x") == printing(expected)
    }
  })
}

// ---- Loose searches ----

test "a loose search finds any case, spacing and typography" with scenarios {
  with_tool(() => {
    write_file("d/1.txt", "Please lose\r\n   AB-1042 today.")
    write_file("d/2.txt", "lose AB-1042; LOSE ab–1042; loseAB-1042")
    write_file("d/3.txt", "We lose ")
    write_file("d/4.txt", "AB-1042")
    write_file("d/5.txt", "MÜLLER\u{a0}O’BRIEN, Muller O'Brien, Müller\n\u{c}O'Brien")
    write_file("d/6.txt", "STRAẞE STRASSE Straße")
    write_file("d/7.txt", "ha  HA\tha\n\nHa ha")
    expect run_command("build -i case d") == printing("indexed 178 bytes in 7 documents\n")
    expect run_command("search -i case --loose -C 7 'lose ab-1042'") == printing(
      "d/1.txt:7: Please [lose AB-1042] today.\n"
        + "d/2.txt:0: [lose AB-1042]; LOSE \n"
        + "d/2.txt:14: -1042; [LOSE ab–1042]; loseA\n"
    )
    expect run_command("search -i case -C 7 'lose AB-1042'")
      == printing("d/2.txt:0: [lose AB-1042]; LOSE \n")
    expect run_command("search -i case -l -C 0 'müller   o‘brien'")
      == printing("d/5.txt:0: [MÜLLER O’BRIEN]\nd/5.txt:36: [Müller O'Brien]\n")
    expect run_command("search -i case -l -m 64K -C 3 straße")
      == printing("d/6.txt:0: [STRAẞE] ST\nd/6.txt:17: SE [Straße]\n")
    expect run_command("search -i case -l -C 2 '  ha ha '")
      == printing("d/7.txt:3: a [ HA ha ] H\nd/7.txt:6: HA[ ha Ha ]ha\n")
    expect run_command("search -i case --loose --count 'HA HA'") == printing("4\n")

    refusal = run_command("search -i case --loose ' \t'")
    expect refusal.exit_code == 2
      and refusal.stdout == ""
      and refusal.stderr.contains("white space")
  })
}

test "a loose search that finds nothing exits with 1" with scenarios {
  with_tool(() => {
    _ = run_command("build -i index {each("dump", "dump/empty")}")
    expect run_command("search -i index -l 'banana nab'") == CommandResult { exit_code: 1 }
    expect run_command("search -i index -l -c DUMP")
      == CommandResult { exit_code: 1, stdout: "0\n" }
  })
}

test "a loose match and its context are shown as safely as an exact one's" with scenarios {
  with_tool(() => {
    write_file("odd", concat(["€\u{c}\t", [0xff], "A\u{b}\u{a0}\u{1b}B\u{a0}\n€"]))
    _ = run_command("build -i index odd")
    expect run_command("search -i index -l -C {each(3, 4, 5)} 'a \u{1b}b'")
      == printing("odd:6: \\x0c \\xff[A \\x1bB]\u{a0} \n")
  })
}

// ---- Paths that are missing or can't be read ----

test "a document in a missing folder is reported as missing" with scenarios {
  with_tool(() => {
    expect run_command("build -i case dmup/mail")
      == trouble_saying("\"dmup/mail\": no such file or folder")
  })
}

test "any path is reported as missing, however much of it is" with scenarios {
  // `usb` is a link to a drive that isn't plugged in.
  start = each("dmup", "dump/gone", "/media/usb", "../here/dmup", "usb")
  path = start + each("", "/mail", "/mail/2026/a.txt", "/mail/")
  missing = trouble_saying("\"{path}\": no such file or folder")
  with_tool(() => {
    main_host().run_function(() => {
      file_details.make_symlink("/media/usb/dump", "usb")
      file_details.make_symlink("a", "dump/left_out")
      file_details.make_folder("locked", 0o500)
    })

    _ = run_command("build -i index c")
    for folder in ["index", "new/index", "locked/index"] {
      expect run_command("build -i {folder} dump {path} c") == missing
    }

    expect run_command("build -i index --scratch {path} c") == missing
    expect run_command("search -i index -o {path}/hits a")
      == trouble_saying("\"{path}/hits\": no such file or folder")
    expect run_command("search -i {path} a").stderr.ends_with("idx\": no such file or folder\n")
  })
}

test "a path that may not be looked at is reported as forbidden, and not as missing"
    with scenarios {
  path = each("locked", "locked/x", "locked/gone/x")
  with_tool(() => {
    main_host().run_function(() => file_details.make_folder("locked", 0))
    expect run_command("build -i index {path}") == trouble_saying("\"{path}\": access is denied")
  })
}

test "an error about a file in a folder says which folder" with scenarios {
  with_tool(() => {
    for name in ["d/sub/x", "e/sub/x"] { write_file(name, "text") }
    main_host().edit_disk(disk => { disk.denied = ["e/sub/x"] })
    expect run_command("build -i case d e") == trouble_saying("\"e/sub/x\": access is denied")
  })
}

test "an error names a file or a folder as a search would, however long that is" with scenarios {
  (typed, top) = each(("e", "e"), ("e//", "e"), ("./e", "./e"), ("/here/e/", "/here/e"))
  folder = each("sub", "sub/{"a".repeat(200)}/".repeat(6) + "deep")
  unreadable = each(folder, "{folder}/x")
  with_tool(() => {
    write_file("e/{folder}/x", "REF")
    _ = run_command("build -i case dump {typed}")
    expect run_command("search -i case REF") == printing("{top}/{folder}/x:0: [REF]\n")

    main_host().edit_disk(disk => { disk.denied = ["e/{unreadable}"] })
    expect run_command("build -i case dump {typed}")
      == trouble_saying("\"{top}/{unreadable}\": access is denied")
  })
}

test "an error shows an odd name safely" with scenarios {
  with_tool(() => {
    write_file("e/a \"b\"\n", "text")
    main_host().edit_disk(disk => { disk.denied = ["e/a \"b\"\n"] })
    expect run_command("build -i case e") == trouble_saying(`"e/a \x22b\x22\x0a": access is denied`)
  })
}

// ---- Permissions ----

fn mode_of(name: Str) -> Int? {
  main_host().run_function(() => file_details.metadata("index/{name}", false)?.mode)
}

test "whenever an index's mode is changed during a rebuild, no text is shared too soon"
    with scenarios {
  set_time_limit(120s)
  ((from, to), last_operation) = (each((0o644, 0o600), (0o600, 0o640), (0o666, 0o440)), 100)
  operation = each(1..=last_operation)
  with_tool(() => {
    _ = run_command("build -i index -m 64K c")
    whole = read_file_bytes("index/suffixes.idx")
    _ = run_command("build -i index -m 64K dump/a")
    main_host().run_function(() => file_details.chmod("index/suffixes.idx", from))
    (built, was_whole) = sim.pause_at_file_operation(
      operation,
      1m,
      () => run_command("build -i index -m 64K c"),
      _ => {
        names = main_host().run_function(() => io.list_names("index"))
        for name in names {
          if name == "suffixes.idx" or mode_of(name) == 0o600 { continue }
          expect read_file_bytes("index/{name}") is some(text)
            and (text.is_empty() or text == whole)
        }

        main_host().run_function(() => file_details.chmod("index/suffixes.idx", to))
        names.any(name => read_file_bytes("index/{name}") == whole)
      },
    )

    if operation == last_operation { expect was_whole is none and mode_of("suffixes.idx") == from }
    if built.exit_code != 0 {
      expect to == 0o440 and built == trouble_saying("\"index/suffixes.idx\": access is denied")
    }

    if was_whole == false { expect mode_of("suffixes.idx") == to }
  })
}

// ---- Damaged indexes ----

test "a missing or damaged index, or an empty fragment, is an error" with scenarios {
  with_tool(() => {
    expect run_command("search -i index a")
      == trouble_saying("\"index/suffixes.idx\": no such file or folder")

    write_file("long", repetitive_text(2000))
    _ = run_command("build -i index long")
    refusal = run_command("search -i index ''")
    expect refusal.exit_code == 2 and refusal.stderr.contains("can't be empty")

    whole = read_file_bytes("index/suffixes.idx") else panic("there's no index")
    for size in [0, 3, 20, 4096, 4099, whole.size - 1] {
      write_file("index/suffixes.idx", whole[..size])
      expect run_command("search -i index a")
        == trouble_saying("the index is damaged, so build it again")
    }
  })
}

test "an index that's partly copied over an older one is damaged" with scenarios {
  with_tool(() => {
    write_file("long", repetitive_text(8000))
    _ = run_command("build -i old long")
    write_file("long", "REF-7 ".bytes + repetitive_text(8000))
    _ = run_command("build -i new long")

    var mixed = read_file_bytes("old/suffixes.idx") else panic("there's no index")
    newer = read_file_bytes("new/suffixes.idx") else panic("there's no index")
    mixed[..4096].copy_from(newer[..4096])
    write_file("old/suffixes.idx", mixed)
    expect run_command("search -i old REF-7")
      == trouble_saying("the index is damaged, so build it again")
  })
}

test "a search that meets damage has printed its earlier matches" with scenarios {
  with_tool(() => {
    build_damaged_index("index")
    stdout = List.filled_by(3 * 4092 - 18, offset => "run:{offset}: [a]\n").join("")
    expect run_command("search -i index -C 0 a")
      == CommandResult { ..trouble_saying("the index is damaged, so build it again"), stdout }
  })
}

test "a loose search that meets damage has printed its earlier matches" with scenarios {
  with_tool(() => {
    build_damaged_index("index")
    stdout = List.filled_by(3 * 4092 - 18, offset => "run:{offset}: [a]\n").join("")
    expect run_command("search -i index -l -C 0 A")
      == CommandResult { ..trouble_saying("the index is damaged, so build it again"), stdout }
  })
}

// ---- Builds that fail, and commands that run at once ----

test "a build that can't read a document leaves the old index" with scenarios {
  with_tool(() => {
    _ = run_command("build -i index c")
    before = read_file_bytes("index/suffixes.idx")
    expect run_command("build -i index dump x") == trouble_saying("\"x\": no such file or folder")
    expect read_file_bytes("index/suffixes.idx") == before
  })
}

test "a full disk or an unreadable folder stops a build, and leaves the old index" with scenarios {
  with_tool(() => {
    write_file("dump/long", repetitive_text(6000))
    _ = run_command("build -i index c")
    is_full = each(true, false)
    main_host().edit_disk(disk => {
      if is_full { disk.free_bytes = 50_000 } else { disk.denied = ["dump/mail"] }
    })

    result = run_command("build -i index -m 64K dump")
    expect result.exit_code == 2
    expect result.stderr.contains(if is_full { "the disk is full" } else { "denied" })
    expect run_command("search -i index ana") == printing("c:3: cab[ana]\n")
  })
}

test "whatever fails during a build, the index is the old one or the new one" with scenarios {
  set_time_limit(120s)
  with_tool(() => {
    write_file("long", repetitive_text(60))
    _ = run_command("build -i index c")
    check_all_or_nothing("build -i index dump long", reads: ["search -i index a"])
  })
}

test "whatever fails during a sort on disk, the index is the old one or the new one"
    with scenarios {
  set_time_limit(120s)
  with_tool(() => {
    write_file("long", repetitive_text(60) + List.filled_by(820, i => u8(i * i / 7 % 251)))
    _ = run_command("build -i index c")
    check_all_or_nothing("build -i index -m 64K long", reads: ["search -i index a"])
  })
}

table Concurrent | arguments: Str {
  build_folder   | "build -i index dump/mail"
  build_file     | "build -i index dump/a"
  search         | "search -i index a"
}

test "two commands at once act as if one ran after the other" with scenarios {
  (first, second) = (each(Concurrent.all), each(Concurrent.all))
  with_tool(() => {
    _ = run_command("build -i index c")
    check_concurrent(first.arguments, second.arguments, reads: ["search -i index a"])
  })
}
