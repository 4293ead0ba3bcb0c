// Keeps a missing path from being reported as a denied one.
//
// The limits allow a path that the user named, but not the folders above it. When a path leads
// nowhere, some of std's calls look at those folders, and so fail with `denied` though no
// permission is lacking. `io.stat` doesn't look there, so it's what decides here.
must only panic explicitly

import io

fn is_missing(path: Path) -> Bool { io.stat(path) is none }

pub fn fail_if_missing(path: Path) {
  if is_missing(path) { _ = io.open(path) }  // This says why.
}

// Returns the failure to report, in place of the one that a call on `path` gave.
pub fn true_failure(path: Path, failure: io.Error) -> io.Error {
  io.error(
    path,
    if failure.reason is :denied and is_missing(path) { :missing } else { failure.reason },
  )
}

// Whether `file`, which needn't exist, is `path` or is below it. If `path` is missing, that goes by
// how it was `typed`, since even to try `io.is_within` would log a denial.
pub fn is_within(file: Path, path: Path, typed: Str) -> Bool {
  if is_missing(path) { return "{file}/".starts_with("{typed.trim_end_chars("/")}/") }
  io.is_within(file, path)
}
