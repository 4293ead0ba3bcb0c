# Reviews

## 2027-01-07, second review, of e9aa1ef
Two small bugs. No search gave a wrong answer, and no build made a wrong index. The code is the same
as in the first review, below, so its bugs and gaps are still open.

### Bugs
**1. If two saves overlap, a killed one's unfinished list outlasts later saves.**

    $ mkdir dump lists; seq 3000000 > dump/a.txt; suffix-index build -i case dump
    $ for i in 1 2; do timeout -s INT 0.2 suffix-index search -i case -l -o lists/hits.txt 1 & done
    $ wait; suffix-index search -i case -o lists/hits.txt 2999999; ls -A lists

- Right answer: just `hits.txt`. NOTES.md says that a killed search's hidden list is removed by "the
  next save under that name".
- What it did: removed one of the two, and left `.hits.txt.63d57bea085c48bd-2.saving~`, with about
  120 MB of quotations from the documents. Another save left it too. With three searches and
  `kill -9`, two files stayed. They're private, and the saved list is right.
- Searches that are killed one after the other are cleaned up as they should be.

**2. A document in a folder that doesn't exist is reported as forbidden, and not as missing.**

    $ suffix-index build -i case dmup/mail
    Limits: denied a read of "dmup", which package.stet doesn't list
    suffix-index: "dmup/mail": access is denied

- Right answer: `"dmup/mail": no such file or folder`, as it says for `dmup` alone, and for such a
  path after `-o` or `--scratch`. There's no `dmup`, and no permission is lacking.
- What it did: gave a false reason, and pointed to a source file that the user doesn't have. A typo
  does it, and so does `/media/usb/dump` when the drive isn't plugged in. The exit code is right, 2.

### For the owner to decide
- **Ordinary text can need much more disk than README.md's "6 times the size of prose".** That
  matters on a small laptop, since a build doesn't check for room before it starts. At their peak,
  the temporary files took these multiples of the text:

  | Text | Size | Multiple |
  |-|-|-|
  | slow/make_dump.py's prose | 60 MB | 7 |
  | The same in Cyrillic letters, or in UTF-16 | 110 to 120 MB | 10 |
  | Many copies or drafts of one document | 20 MB | 15 |
  | A server's log | 20 MB | 20 |
  | Columns padded with spaces, as from a PDF, or deeply indented JSON | 20 MB | 32 |

- **Long names take more than README.md's "about 90 bytes each".** A folder of 100,000 files with a
  maildir's long names took 18 MiB with `-m 64K`, which is about 150 bytes each.

### What I tried
- One dump of 2.3 GB, since from 2 to 4 GB a record's fields are wider than the array's positions.
  All of its array was in order, by an independent check, and a count agreed with a scan. `-m 16M`
  and `-m 512M` gave the same index and kept to their budgets, in 6 to 7 minutes each.
- Sixteen kinds of text of 20 MB, under three budgets each, and 63 dumps that end within a byte of a
  block's end or of a change in a position's width. Each array was checked whole.
- From 1 to 64 cores under six budgets, and a build and a search under valgrind, which hides
  AVX-512. The results were the same. A build of 180 MB with `-m 64K` took 3 MiB, and 2 minutes.
- About 2,500 builds and saves in which a system call was made to fail. The index or the list was
  always the old one or the whole new one, and the new one if the exit code was 0. A document was
  overwritten only when a call falsely answered "no such file".
- Unreadable and write-protected documents, folders, indexes and lists, with root's right to
  override permissions dropped. Also an index of another group, and one planted in a shared folder.
- Fragments that look like options or paths, `..` after a link, files in /proc, 3,000 nested
  folders, 50,000 links, a limit of 256 open files, and closed standard streams.
- I didn't try a real FAT or network drive, or a dump of over 2.3 GB.

## 2027-01-07, of 7f99d6a
Two bugs. No search gave a wrong answer, and no build made a wrong index.

### Bugs
**1. `--output` overwrites an unchanged document whose text is just a number.**

    $ mkdir dump; echo 'paid AB-1042' > dump/a.txt
    $ echo 4417123456789113 > card.txt; ln -s card.txt latest
    $ suffix-index build -i case dump latest
    $ suffix-index search -i case -o card.txt AB

- Right answer: refuse, and exit with 2. Nothing has changed or moved since the build, and
  `card.txt` is one of this index's documents. Rule 6 says that documents are never changed.
  README.md says that one is known "by its path or by its text", and that the only one of its own
  that it may miss is one that has changed.
- What it did: printed `found 1 match`, exited with 0, and replaced the number with the list. The
  same happens without a link, if `dump/card.txt` is indexed, renamed, and then given to `-o`.
- NOTES.md has a line on this ("needs the same last name too"), but README.md doesn't warn of it.
  It takes a file of at most 20 bytes, so it's rare.

**2. A build whose documents are named one by one goes far over its memory budget.**

    $ mkdir dump; python3 -c "
    for i in range(40000): open(f'dump/{i}.txt', 'w').write(f'doc {i} text\n' * 20)"
    $ env time -f %MK suffix-index build -i case -m 16M dump/*.txt

- Right answer: about 25 MiB at most. Rule 4 allows only the extras that README.md lists, which are
  5 MB, and about 90 bytes for each name in a folder. Naming the folder, `dump`, takes 20 MiB.
- What it did: took 51 MiB. With `-m 64K` it took 38 MiB, against 6 MiB for the folder, and 13 MiB
  for 10,000 files. That's about 850 bytes for each file that's named.

### For the owner to decide
README.md or NOTES.md names each of these gaps, except the last. I saw each happen.
- **A document that has been edited since the build can be overwritten.** Build with `.` from inside
  `dump`, add a line to `a.txt`, and search from the folder above with `-o dump/a.txt`. It exits
  with 0, and the document is gone. So is one that was indexed as `a.txt` and edited, if `-o` gives
  its full path, even from the same folder.
- **So can any file that this index doesn't have,** such as a document that has just come into the
  dump, or another case's `suffixes.idx`.
- **An earlier list is sometimes refused, though the ticket says that it's replaced.** That happens
  to a list outside the dump once a copy of it has been indexed. It also happens to `hits.txt` in
  the folder above, if the dump was built as `.` and has a `hits.txt` of its own. The first save
  works, and the second says that it would replace that document, which is untrue.
- **A search can exit with 2 after it has replaced the earlier list,** though the ticket says that a
  failure leaves it. I saw that with standard output on a full disk, and with a failed sync of the
  folder. The new list was whole. In the first case, the message doesn't say that it was saved.
- **Ctrl-C leaves a hidden, unfinished list or index.** A build removes any file with such a name
  from the index's folder, even one that it was given as a document, and then fails as it's missing.
- **Long runs of one byte are slow.** 20 MB of zeros took 32 to 64 s, against 2.4 s for 60 MB of
  prose. At that rate, a gigabyte of them in a disk image would take half an hour or more. A 27 MB
  CSV file with 50 to 60 empty columns took 14 s with `-m 16M`, and 103 s with `-m 64K`.
- **A build that can't print its `indexed` line exits with 2, but has replaced the old index** with
  the whole new one. Rule 6 says that a build that fails leaves the old one.

### What I tried
- About 1,400 generated dumps, with repeats, copies, near copies, zeros and empty files, under three
  budgets each. The indexes were identical, and their arrays and searches agreed with a Python check.
- About 640 dumps of mixed case, marks, white space and broken UTF-8. Loose searches agreed with
  regular expressions, and each saved list was byte for byte what was printed.
- One build of 4.4 GB with `-m 64M`, for positions of 5 bytes. It took 138 s and 62 MiB. A sample of
  60,000 neighbors in its array was in order, and four searches found what a scan did.
- 800 saved searches of an index that was cut short or had a bit flipped. Each gave the right list,
  or an error and the earlier list.
- Signals, a limit on a file's size and failed syncs during a save; six saves at once; a build
  during a search; and folders that were moved during a build.
- Odd fragments, names and output paths; links, pipes and devices; an index or a scratch folder
  inside the dump; and the modes, owners and ACLs of the files that are replaced.
