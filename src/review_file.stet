// The file that a review is saved in.
import io

pub type ReviewFile {
  path: Path,
  // What this run has read or written there. A save that failed may still have reached the disk, so
  // there can be several.
  expected: List<List<u8>>,
  // What the latest save that succeeded wrote.
  pub readonly last_saved: ProofOnly<List<u8>> = proof_only([]),
}

pub data ChangedElsewhere {}

ChangedElsewhere is Shown {
  fn text(self) -> LogLine {
    "another program has changed the review, so quit and open it again"
  }
}

// Also returns the contents, unless the file is new.
pub fn open(take path: Path) -> (ReviewFile, List<u8>?) {
  // A review is only taken as new if its file is missing, and not because it can't be read.
  claim if succeeds {
    if result.1 is some(found) {
      any io.read(_, _) returned contents { contents == found }
    } else {
      io.read failed io.Error { reason: :missing, .. }
    }
  }

  contents = io.read(path) catch io.Error { reason: :missing, .. } {
    return (ReviewFile { path, expected: [] }, none)
  }

  (ReviewFile { path, expected: [contents] }, contents)
}

// Replaces the whole file, unless that would erase someone else's changes.
pub fn ReviewFile.save(edit self, contents: [u8]) {
  claim if succeeds {
    any io.update(path, _, _, _) returned _ { path == @path }
  }

  claim @last_saved == if succeeds { contents } else { old @last_saved }

  var has_begun = false
  io.update(@path, wait: 5s, found => {
    claim if succeeds { result == contents }

    is_there = found is some(bytes) and bytes == contents
    if not is_there and found is some(bytes) and not @expected.any(known => known == bytes) {
      fail ChangedElsewhere {}
    }

    has_begun = not is_there
    copy contents
  }) catch e {
    // If this run didn't write them, the same bytes could only be another copy's accepted answer.
    if has_begun and may_hold(@path, contents) { @expected.push_unique(copy contents) }
    fail e
  }

  @expected = [copy contents]
  @last_saved = proof_only(contents)
}

// This is true if the file can't be read, so that work can go on once the disk has recovered.
fn may_hold(path: Path, contents: [u8]) -> Bool {
  found = io.read(path) catch e { return e.reason is not :missing }
  found == contents
}
