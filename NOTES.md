# Notes

## Open questions about the spec
- The spec doesn't say what a document is in a dump. Here it's a file: one that's named, or one
  that's anywhere below a named folder.
- "Alphabetical order" and "exact fragment" are taken to be about bytes. Case, accents and encodings
  aren't folded, so `Report` doesn't find `report`.

## Rules that must always hold
1. A search finds every occurrence of my fragment, once each, even where they overlap.
2. No match runs from one document into another, and nor does the context that's shown with it.
3. I get the same index, byte for byte, whatever memory I allow.
4. A build or a search keeps to the memory that I allow, however much text there is.
5. A settled position is carried into a later round only while another still needs its rank.
6. My documents are never changed, and a build that fails or is killed leaves my old index whole.
7. A damaged index gives me an error, and never a wrong answer.
