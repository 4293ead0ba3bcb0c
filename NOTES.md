# Notes

## Rules that must always hold
1. A search finds every occurrence of my fragment, once each, even where they overlap. A loose one
   finds every place that matches by README.md's rules, and no other, so however I spell the
   fragment, I get the same lines.
2. No match runs from one document into another, and nor does the context that's shown with it.
3. I get the same index, byte for byte, whatever memory I allow.
4. A build or a search keeps to the memory that I allow, apart from the few extras that README.md
   lists, however much text there is. A search's answer is the same for any budget.
5. A settled position is carried into a later round only while another still needs its rank.
6. My documents are never changed, within README.md's limits for a saved search, and a build that
   fails or is killed leaves my old index whole.
7. A damaged index gives me an error, and never a wrong answer. Damage is what a checksum shows, so
   this doesn't cover a forged index. No command checks for one, since I can build again.
8. If anything that a build reads back isn't what it wrote, it saves the right index or none, and my
   old one stays whole.
9. Nobody else can read my text in a file that this program made, unless I'm sharing that index.
10. An error about a document gives the path by which I can find it.
11. A saved list is, byte for byte, what the same search would have printed.
12. A search that fails or is killed leaves my earlier list or the whole new one under that name,
    never part of one.
13. A saved search never replaces a file that doesn't read as a list, and any list that it saves
    reads as one.

## Other rules
These are the ones that neither SPEC.md nor README.md gives.

### Documents
- A document is a file that's named, or that's anywhere below a named folder, even a hidden or
  binary one. A link that's named is followed. A link, a pipe or a device inside a folder is left
  out, with a line on standard error.
- A document's name is its whole path as it was typed, in errors too. So the same files under
  another path give another index, and a file that's named twice is indexed twice.
- Documents are in the order that they were named, and a folder's are in the byte order of their
  names. Matches are listed in that order, and then by offset.
- A build looks for all that's named before it reads any. A path is reported as missing however much
  of it is, and so is a link to one.
- A build fails if a file or folder can't be read, or a file changes while it's read.

### Building
- A build replaces the whole index, and is refused if that would be among its own documents. If the
  index file is a link, a build follows it only to an existing file within the index's folder.
- The names and the text together have to be under 4 TiB.
- Suffixes are ordered by their exact bytes, and each ends where its document does. Equal ones are
  in the order of their documents.
- `--verbose` gives each round's *steps* compared so far, and the positions that take part. Tied
  positions that just follow the byte before them through a repeated passage may sit the rounds out,
  and take their order from it. A step is the byte or more between two of the other positions.

### Searching
- A search shows the text as it was when the index was built. An empty fragment is refused.
- A loose search folds case as Unicode 17 does for no language in particular. So `i` finds `I`, but
  neither of the Turkish `İ` and `ı`.
- A loose search doesn't read all the text. In 60 MB of prose, a rare phrase takes under a tenth of
  a second, even one of 200 letters.
- In a match's line, tabs and line breaks in the text are shown as spaces. Other control characters,
  such as a form feed in a loose match's context, and bytes that aren't UTF-8, are shown as `\xhh`.
  A character that the context cuts is left out.

### Saving
- `--output` follows a link, which stays a link. It refuses a folder, a pipe, a device, a file that
  I may not read or write, and the index that's being searched.
- An index doesn't say which folder it was built from. So `--output` knows a document by its path if
  it's typed as that was, or if its full path ends with the document's folder and name. It knows an
  empty one by its text only if it has the same last name too.
- In a file that reads as a list, a name is at least one byte, and may have colons in it. An offset
  is one or more digits.
- The `found` line writes its number as a build's line does, as in `found 1,506 matches`.
- A build or a save that can't print its last line exits with 2, with its whole new file in place.
  So does a save whose new name fails to sync, and it says that the file has the new list but may
  not keep it.
- A build removes the hidden, unfinished indexes that killed builds left in its folder, and any such
  file that another Stet program has abandoned there. A save removes only my own killed searches'
  lists, as it begins, and never a running one's. It may miss some if over 100 searches were saving
  under that name at once, or on a Linux without /proc.

### Permissions
- With the old index's permissions, a new one gets its group, access list and extended attributes,
  and its owner if I'm root. If the old one is removed during the build, the new one is private.
- A build is refused if the old index is write-protected when it begins, or has a group with rights
  of its own that I can't give to the new one.

### Damage
- If something that a command wrote doesn't read back, it says so, and names the index or the
  scratch folder. Then, or if a build's array has the wrong positions, it saves nothing and exits
  with 2.
- An index that's partly one build's and partly another's, as after a copy that was cut short, is
  damaged. That can't be seen if both were built before blocks had stamps (src/blocks.stet).
- A search that meets damage partway has printed its earlier matches, and exits with 2. With
  `--output`, it prints and saves nothing, and to replace a file it reads every document's name, so
  it may meet damage that the search alone wouldn't.

### Memory and temporary files
- A budget is a ceiling. A build uses only what its dump can gain from, and at most about 130M a
  core. What named files take comes out of it in whole MiB, so a few hundred change nothing.
- A build always makes a temporary file for each core that it uses. A search needs one only if its
  matches don't fit in memory, and on a read-only disk that takes `--scratch`.
