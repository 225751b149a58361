// The file that a review is saved in.
import io

pub type ReviewFile {
  path: Path,
  // What this run has read or written there. A save that failed may still have reached the disk, so
  // there can be several.
  expected: List<List<u8>>,
}

pub data ChangedElsewhere {}

ChangedElsewhere is Shown {
  fn text(self) -> LogLine {
    "another program has changed the review, so quit and open it again"
  }
}

// Also returns the contents, unless the file is new.
pub fn open(take path: Path) -> (ReviewFile, List<u8>?) {
  contents = io.read(path) catch io.Error { reason: :missing, .. } {
    return (ReviewFile { path, expected: [] }, none)
  }

  (ReviewFile { path, expected: [contents] }, contents)
}

// Replaces the whole file, unless that would erase someone else's changes.
pub fn ReviewFile.save(edit self, contents: [u8]) {
  claim if succeeds { io.update returned _ }

  @expected.push_unique(copy contents)
  io.update(@path, wait: 5s, found => {
    if found is some(bytes) and not @expected.any(known => known == bytes) {
      fail ChangedElsewhere {}
    }

    copy contents
  })

  @expected = [copy contents]
}
