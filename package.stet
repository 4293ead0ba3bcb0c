stet 55 sha384:26ddffcae810c9e652173bd82c143449b901fbec22662ef3d37be99e9c436ea6b13803723d2f2c6d0cbd96cded67af8a

// All that this program may access. If its code needs more, stet check says what to add.
// It warns about `args` on `may edit`, as it can't trace which file src/results saves. That's only
// --output, so don't add it: the documents are named there.
// `may read anything` would halve the memory that a named file takes, but `args` is worth its cost.
limits src/main.stet
  may read args
  may edit $--index, $--scratch, $--output
  only src/results may use file_details.resolve_link
