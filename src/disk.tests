// A review's file on a fake disk, for the tests of the desk and of the view.
import io
import system { FakeDisk }
import ./desk { Desk }
import ./review { Review }
import ./review_file
import ./saved { SavedReview }

with Fs, Disk, FileInfo, FileControl = FakeDisk.new()

// Every desk is saved in the same file, so two of them are like two copies of the program.
pub fn desk_for(take review: Review) -> Desk {
  (file, _) = review_file.open("review.json")
  Desk.open(review, file)
}

pub fn bytes_on_disk() -> List<u8> { io.read("review.json") }

pub fn on_disk() -> SavedReview { saved.decode(bytes_on_disk()) }

// The disk has its room back afterwards.
pub fn with_full_disk<T>(is_full: Bool = true, action: fn() -> T) -> T {
  room = Fs.free_bytes
  if is_full { Fs.free_bytes = 0 }
  outcome = action()
  Fs.free_bytes = room
  outcome
}
