// The changes of this run that haven't been undone, and how to undo them.
import ./review { Answer, Review }
import ./sighting { Settings, Speed }

// Each case has just what it takes to undo it, since a copy of a review can be large.
pub type Change =
  | answered(Answer)
  | joined(count: Size)
  | withdrew(index: Size, answer: Answer)
  | replaced_speed(Speed)

// The oldest comes first.
pub type History {
  changes: List<Change> = [],
  // The review as it was before each change.
  pub readonly earlier: ProofOnly<List<Review>> = proof_only([]),
}

pub spec fn is_same_review(a: Review, b: Review) -> Bool {
  identical(a.sightings, b.sightings) and a.settings == b.settings and a.answers == b.answers
}

// Whether this change, and nothing else, made `now` from `was`.
pub spec fn Change.leads(self, was: Review, now: Review) -> Bool {
  identical(now.sightings, was.sightings) and match self {
    :answered(answer) => now.settings == was.settings and now.answers == was.answers + [answer]
    :joined(count) => has_added(count, was, now)
    :withdrew(index, answer) => now.settings == was.settings
      and was.answers.get(index) == answer
      and now.answers == was.answers.without(index)
    :replaced_speed(speed) => now.answers == was.answers
      and was.settings == Settings { ..now.settings, speed }
  }
}

spec fn has_added(count: Size, was: Review, now: Review) -> Bool {
  now.settings == was.settings
    and now.answers.size == was.answers.size + count
    and now.answers[..was.answers.size] == was.answers
}

// Whether each change leads from its earlier review to the next, and the latest to this one.
pub spec fn History.leads_to(self, review: Review) -> Bool {
  @changes.size == @earlier.size and every i, change in @changes {
    change.leads(@earlier[i], if i + 1 < @earlier.size { @earlier[i + 1] } else { review })
  }
}

pub fn History.new() -> History { History {} }

pub fn History.is_empty(self) -> Bool { @changes.is_empty() }

pub fn History.followed_by(self, change: Change, was: Review) -> History {
  claim identical(result.earlier, @earlier + [was])
  claim every now: Review {
    if @leads_to(was) and change.leads(was, now) { result.leads_to(now) }
  }

  History { changes: @changes + [change], earlier: proof_only(@earlier + [was]) }
}

// Whether `now` is `was` with its latest change undone, or with none left, its latest answer.
pub spec fn History.undoes(self, was: Review, now: Review) -> Bool {
  if @earlier.last() is some(earlier) {
    is_same_review(now, earlier)
  } else {
    has_added(1, now, was)
  }
}

// Returns the change that it undid. An undo isn't itself a change that can be undone.
pub fn History.undo(edit self, edit review: Review) -> Change {
  proved require @leads_to(review) and not (@is_empty() and review.answers.is_empty())
  claim (old self).undoes(old review, review) and @leads_to(review)
  claim result.leads(review, old review)
  claim identical(@earlier, (old @earlier)[..max((old @earlier).size - 1, 0)])

  // Once this run's changes are used up, each earlier answer counts as one.
  change = @changes.pop() else :answered(review.answers[review.answers.size - 1])
  @earlier = proof_only(@earlier[..@changes.size])
  match change {
    :answered(_) => review.withdraw_latest(1)
    :joined(count) => review.withdraw_latest(count)
    :withdrew(index, answer) => review.put_back(index, answer)
    :replaced_speed(speed) => review.set_speed(speed) catch _ {
      panic("these answers held at that speed")
    }
  }

  change
}
