# Notes

## Open questions
- May the program read any file, in return for less memory? About half of what a named file costs is
  the runtime's list of what may be read (`may read args` in package.stet), which is made before
  the program starts. With `may read anything`, 40,000 named files took 22 MiB with `-m 16M` or
  `-m 64K`, against 41 and 38 now. I kept the list, since it's what stops a hostile dump from
  leading a bug to your other files.

## Rules that must always hold
1. A search finds every occurrence of my fragment, once each, even where they overlap. A loose one
   finds every place that matches by README.md's rules, and no other, so however I spell the
   fragment, I get the same lines.
2. No match runs from one document into another, and nor does the context that's shown with it.
3. I get the same index, byte for byte, whatever memory I allow.
4. A build or a search keeps to the memory that I allow, apart from the few extras that README.md
   lists, however much text there is. A search's answer is the same for any budget.
5. A settled position is carried into a later round only while another still needs its rank.
6. My documents are never changed, within README.md's limits for a saved search, and a build that
   fails or is killed leaves my old index whole.
7. A damaged index gives me an error, and never a wrong answer. Damage is what a checksum shows, so
   this doesn't cover a forged index. No command checks for one, since I can build again.
8. If anything that a build reads back isn't what it wrote, it saves the right index or none, and my
   old one stays whole.
9. Nobody else can read my text in a file that this program made, unless I'm sharing that index.
10. An error about a document gives the path by which I can find it.
11. A saved list is, byte for byte, what the same search would have printed.
12. A search that fails or is killed leaves my earlier list or the whole new one under that name,
    never part of one.
13. A saved search never replaces a file that doesn't read as a list, and any list that it saves
    reads as one.

## Other rules
- A document is a file: one that's named, or one that's anywhere below a named folder.
- Order is by exact bytes, and so is matching without `--loose`. Case, accents and encodings aren't
  folded then, so `Report` doesn't find `report`.
- A loose search folds case as Unicode 17 does for no language in particular. So `i` finds `I`, but
  neither of the Turkish `İ` and `ı`.
- A loose search uses the same index as an exact one, and doesn't read all the text. In 60 MB of
  prose, a rare phrase takes under a tenth of a second, even one of 200 letters.
- Tied positions that just follow the byte before them through a repeated passage may sit the rounds
  out, and take their order from it. The rounds double a length that's counted in *steps* between
  the other positions, each of a byte or more.
- A suffix ends where its document does. Equal suffixes are in the order of their documents.
- Documents are in the order that they were named, and a folder's are in the byte order of their
  names. Matches are listed in that order, and then by offset.
- A document's name is the path as it was typed, so the same files under another path give another
  index. A file that's named twice is indexed twice. An error about a file or a folder below a named
  folder gives that name in full.
- Hidden and binary files are documents too. A link that's named is followed. A link, a pipe or a
  device inside a folder is left out, with a line on standard error.
- A build fails if a file or folder can't be read, or a file changes while it's read. It also fails
  if a file in a named folder is added, removed or moved before all the documents have been read.
- A build looks for all that's named before it reads any. A path is reported as missing however much
  of it is, and so is a link to one.
- If something that a command wrote doesn't read back, it says so, names the index or the scratch
  folder, and exits with 2. A build whose suffix array comes out with the wrong positions exits with
  2 too. Neither saves anything.
- If the disk spoils a block that the build doesn't read again, such as one of the finished array,
  the build succeeds. A search that needs that block says that the index is damaged.
- A build replaces the whole index. It's refused if the index would be among its own documents.
- With the old index's permissions, a new one gets its group, access list and extended attributes,
  and its owner if I'm root. If the old one is removed during the build, the new one is private.
- A build is refused if the old index is write-protected when it begins, or has a group with rights
  of its own that I can't give to the new one.
- A search shows the text as it was when the index was built. An empty fragment is refused.
- In a match's line, tabs and line breaks in the text are shown as spaces. Other control characters,
  and bytes that aren't UTF-8, are shown as `\xhh`. A character that the context cuts is left out.
  Only between a loose match's brackets is a run of white space shown as one space, so a form feed
  in its context is still `\x0c`.
- An index that's partly one build's and partly another's, as after a copy that was cut short, is
  damaged. That can't be seen if both were built before blocks had stamps (src/blocks.stet).
- A search that meets damage partway has printed its earlier matches, and exits with 2. With
  `--output`, it prints and saves nothing.
- `--output` follows a link, which stays a link. It refuses a folder, a pipe, a device, a file that
  I may not read or write, the index that's being searched, and any of that index's documents.
- An index doesn't say which folder it was built from. So `--output` takes a file for a document if
  it's typed as that was, if its full path ends with the document's folder and name, or if it has
  just the text that was indexed. An empty file needs the same last name too.
- In a file that reads as a list, a name is at least one byte, and may have colons in it. An offset
  is one or more digits.
- To replace a file, `--output` reads every document's name, so it may meet damage that the search
  alone wouldn't.
- A saved list that a later build has indexed is one of that index's documents, so a search of that
  index refuses to save over it.
- If the disk fails as a new list's name is synced, the search exits with 2, and says that the file
  has the new list but may not keep it.
- The `found` line writes its number as a build's line does, as in `found 1,506 matches`.
- A build or a save that can't print its last line exits with 2, with its whole new file in place.
- A killed search may leave a hidden, unfinished list. The next save under that name removes every
  one of mine as it begins, and leaves a running search's and any other file. It may miss some if
  over 100 searches were saving under that name at once, or on a Linux without /proc.
- A search needs the temporary file only if its matches don't fit in memory. On a read-only disk,
  that takes `--scratch`.
- A build always makes temporary files, one for each core that it uses.
- `--verbose` prints a line for each round, with the steps compared so far and the positions that
  take part.
- If the index file is a link, a build follows it only to an existing file within the index's
  folder.
- A killed build may leave a hidden, unfinished index, which the next build there removes. That also
  removes any unfinished file that another Stet program has abandoned in the same folder.
- Positions have 42 bits, so the names and the text together have to be under 4 TiB.
- What named files take comes out of a build's budget in whole MiB, so a few hundred change nothing.
- A budget is a ceiling. A build uses only what its dump can gain from, and at most about 130M a
  core.
