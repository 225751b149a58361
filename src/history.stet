// The changes of this run that haven't been undone, and how to undo them. A History saves nothing:
// the desk undoes a change on copies, and keeps them only once the review has been saved.
import ./review { Answer, Review }
import ./sighting { Settings, Speed }

// Each case has just what it takes to undo it, since a copy of a review can be large.
pub type Change =
  | answered(Answer)
  | joined(count: Size)
  | withdrew(index: Size, answer: Answer)
  | replaced_speed(Speed)

// The oldest comes first.
pub type History {
  changes: List<Change> = [],
  // The review as it was before each change.
  pub readonly earlier: ProofOnly<List<Review>> = proof_only([]),
}

pub spec fn is_same_review(a: Review, b: Review) -> Bool {
  identical(a.sightings, b.sightings) and a.settings == b.settings and a.answers == b.answers
}

// Whether this change, and nothing else, is the difference between `was` and `now`.
pub spec fn Change.is_difference(self, was: Review, now: Review) -> Bool {
  identical(now.sightings, was.sightings) and match self {
    :answered(answer) => now.extends(was) and now.answers[was.answers.size..] == [answer]
    :joined(count) => now.extends(was) and now.answers.size == was.answers.size + count
    :withdrew(index, answer) => now.settings == was.settings
      and was.answers.get(index) == answer
      and now.answers == was.answers.without(index)
    :replaced_speed(speed) => now.answers == was.answers
      and was.settings == Settings { ..now.settings, speed }
  }
}

// Whether the changes, made in turn, go through each earlier review and end at this one.
pub spec fn History.ends_at(self, review: Review) -> Bool {
  @changes.size == @earlier.size and every i, change in @changes {
    change.is_difference(@earlier[i], if i + 1 < @earlier.size { @earlier[i + 1] } else { review })
  }
}

pub fn History.new() -> History { History {} }

pub fn History.is_empty(self) -> Bool { @changes.is_empty() }

pub fn History.followed_by(self, change: Change, was: Review) -> History {
  claim identical(result.earlier, @earlier + [was])
  claim every now: Review {
    if @ends_at(was) and change.is_difference(was, now) { result.ends_at(now) }
  }

  History { changes: @changes + [change], earlier: proof_only(@earlier + [was]) }
}

// Whether `now` is `was` with its latest change undone, or with none left, its latest answer.
pub spec fn History.undoes(self, was: Review, now: Review) -> Bool {
  if @earlier.last() is some(earlier) {
    is_same_review(now, earlier)
  } else {
    was.extends(now) and was.answers.size == now.answers.size + 1
  }
}

// Returns the change that it undid. An undo isn't itself a change that can be undone.
pub fn History.undo(edit self, edit review: Review) -> Change {
  proved require @ends_at(review) and not (@is_empty() and review.answers.is_empty())
  claim (old self).undoes(old review, review) and @ends_at(review)
  claim result.is_difference(review, old review)
  claim identical(@earlier, (old @earlier)[..max((old @earlier).size - 1, 0)])

  // Once this run's changes are used up, each earlier answer counts as one.
  change = @changes.pop() else :answered(review.answers[review.answers.size - 1])
  @earlier = proof_only(@earlier[..@changes.size])
  match change {
    :answered(_) => review.withdraw_latest(1)
    :joined(count) => review.withdraw_latest(count)
    :withdrew(index, answer) => review.put_back(index, answer)
    :replaced_speed(speed) => review.set_speed(speed) catch _ {
      panic("these answers held at that speed")
    }
  }

  change
}
