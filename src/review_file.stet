// The file that a review is saved in.
import io

pub type ReviewFile {
  path: Path,
  // What the latest save that succeeded wrote, or else what the file held when it was opened.
  pub readonly last_seen: List<u8>,
}

pub data ChangedElsewhere {}

ChangedElsewhere is Shown {
  fn text(self) -> LogLine {
    "another program has changed the review, or a failed save did, so quit and open it again"
  }
}

// Also returns the contents, unless the file is new.
pub fn open(take path: Path) -> (ReviewFile, List<u8>?) {
  // A review is only taken as new if its file is missing, and not because it can't be read.
  claim if succeeds {
    if result.1 is some(found) {
      any io.read(_, _) returned contents { contents == found }
    } else {
      io.read failed io.Error { reason: :missing, .. }
    }
  }

  contents = io.read(path) catch io.Error { reason: :missing, .. } {
    return (ReviewFile { path, last_seen: [] }, none)
  }

  (ReviewFile { path, last_seen: contents }, contents)
}

// Replaces the whole file, unless that would erase someone else's changes. What a failed save left
// behind counts as theirs, since another copy may have accepted the same answer.
pub fn ReviewFile.save(edit self, contents: [u8]) {
  claim if succeeds {
    any io.update(path, _, _, _) returned _ { path == @path }
  }

  claim @last_seen == if succeeds { contents } else { old @last_seen }

  io.update(@path, wait: 5s, found => {
    claim if succeeds { result == contents }
    claim if succeeds and found is some(bytes) and bytes != result { bytes == @last_seen }

    if found is some(bytes) and bytes != @last_seen and bytes != contents {
      fail ChangedElsewhere {}
    }

    copy contents
  })

  @last_seen = copy contents
}
