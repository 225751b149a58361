// An open review, and what the recorder can do to it. A change is saved before it takes effect, so
// the screen never shows an answer that a crash could lose.
import ./findings { Findings }
import ./history { Change, History }
import ./review { Answer, Review }
import ./review_file { ReviewFile }
import ./saved
import ./sighting { Settings, Speed }
import ./stays
import ./wording

// The findings are frozen because the screen copies its state for every key.
pub type Desk { pub readonly findings: Frozen<Findings>, history: History, file: ReviewFile }
  // What the screen is drawn from is what was last saved.
  claim saved.holds(@file.last_seen, @findings)
  // No change can be made that undo wouldn't know how to reverse.
  claim @history.ends_at(@findings.review)

// Each case has a sentence for the recorder.
pub type Outcome = done(Text) | refused(Text)

// This saves at once, so that a file that can't be written is noticed before any work is done.
pub fn Desk.open(take review: Review, take file: ReviewFile) -> Desk {
  claim if succeeds { identical(result.findings.review, old review) }
  claim if succeeds { result.history.earlier.is_empty() }

  findings = Findings.new(review)
  file.save(saved.encode(findings))
  Desk { findings: Frozen.of(findings), history: History.new(), file }
}

pub fn Desk.answer(edit self, answer: Answer) -> Outcome {
  spec was = (old @findings).review
  claim if result is :done(_) {
    @findings.review.answers == was.answers + [answer]
  } else {
    identical(@findings, old @findings)
  }

  claim identical(@findings.review.sightings, was.sightings)
    and @findings.review.settings == was.settings
  claim (result is :done(_)) == (ReviewFile.save returned _)
  claim if was.allows(answer) { ReviewFile.save called }
  claim @remembers(old self, result)

  var review = copy @findings.review
  review.record(answer) catch reason { return :refused(wording.refused_answer(review, reason)) }
  @make_change(:answered(answer), review)
}

pub fn Desk.join_stays(edit self) -> Outcome {
  spec was = (old @findings).review
  claim if result is :done(_) {
    not stays.has_open_stay(@findings.review, @findings.queue)
      and @findings.review.answers.size > was.answers.size
  } else {
    identical(@findings, old @findings)
  }

  claim stays.only_adds_stays(@findings.review, was) and stays.keeps_unknowns(@findings.review, was)
  claim stays.only_adds_short_steps(@findings.review, was)
  claim (result is :done(_)) == (ReviewFile.save returned _)
  claim ReviewFile.save.calls.size
    == if stays.has_open_stay(was, (old @findings).queue) { 1 } else { 0 }
  claim @remembers(old self, result)

  var review = copy @findings.review
  stays.join_all(edit review, @findings.queue)
  added = review.answers.size - @findings.review.answers.size
  if added == 0 { return :refused(wording.nothing_to_join) }
  outcome = @make_change(:joined(added), review)
  if outcome is :done(_) {
    proof stays.none_is_asked_about(@findings.review, @findings.queue, was, (old @findings).queue)
  }

  outcome
}

pub fn Desk.withdraw(edit self, index: Size) -> Outcome {
  require index < @findings.review.answers.size
  spec was = (old @findings).review
  claim if result is :done(_) {
    @findings.review.answers == was.answers.without(index)
  } else {
    identical(@findings, old @findings)
  }

  claim identical(@findings.review.sightings, was.sightings)
    and @findings.review.settings == was.settings
  claim ReviewFile.save called and (result is :done(_)) == (ReviewFile.save returned _)
  claim @remembers(old self, result)

  var review = copy @findings.review
  answer = review.answers[index]
  review.withdraw(index)
  @make_change(:withdrew(index, answer), review)
}

// Undoes the latest change of this run that's left, or else takes back the latest answer.
pub fn Desk.undo(edit self) -> Outcome {
  spec was = (old @findings).review
  spec earlier = (old @history).earlier
  claim if result is :done(_) {
    (old @history).undoes(was, @findings.review)
      and identical(@history.earlier, earlier[..max(earlier.size - 1, 0)])
  } else {
    identical(@findings, old @findings) and identical(@history, old @history)
  }

  claim (result is :done(_)) == (ReviewFile.save returned _)
  claim if earlier.size > 0 or was.answers.size > 0 { ReviewFile.save called }

  if @history.is_empty() and @findings.review.answers.is_empty() {
    return :refused(wording.nothing_to_undo)
  }

  var review = copy @findings.review, history = copy @history
  change = history.undo(edit review)
  @save_and_adopt(review, history, wording.undone(review, change))
}

pub fn Desk.set_speed(edit self, speed: Speed) -> Outcome {
  spec was = (old @findings).review
  claim if result is :done(_) {
    @findings.review.settings == Settings { ..was.settings, speed }
  } else {
    identical(@findings, old @findings)
  }

  claim identical(@findings.review.sightings, was.sightings)
    and @findings.review.answers == was.answers
  claim (result is :done(_)) == (ReviewFile.save returned _)
  claim if speed >= was.settings.speed or was.allows_speed(speed) { ReviewFile.save called }
  claim @remembers(old self, result)

  var review = copy @findings.review
  review.set_speed(speed) catch reason { return :refused(wording.refused_speed(review, reason)) }
  @make_change(:replaced_speed(@findings.review.settings.speed), review)
}

// Whether undo now goes back to the review as it was, or if nothing was done, wherever it did
// before.
spec fn Desk.remembers(self, was: Desk, outcome: Outcome) -> Bool {
  if outcome is :done(_) {
    identical(@history.earlier, was.history.earlier + [was.findings.review])
  } else {
    identical(@history, was.history)
  }
}

// Saves the changed review, and adds the change to the history. That's what undo will reverse.
fn Desk.make_change(edit self, change: Change, review: Review) -> Outcome {
  proved require change.is_difference(@findings.review, review)
  claim ReviewFile.save called and (result is :done(_)) == (ReviewFile.save returned _)
  claim @remembers(old self, result)
  claim if result is :done(_) {
    identical(@findings.review, review)
  } else {
    identical(@findings, old @findings)
  }

  @save_and_adopt(
    review,
    @history.followed_by(change, @findings.review),
    wording.made(review, change),
  )
}

// Saves the review, and only then makes it and this history the desk's own. Undo comes straight
// here, since it shortens the history and isn't a change.
fn Desk.save_and_adopt(edit self, review: Review, take history: History, message: Str) -> Outcome {
  proved require history.ends_at(review)
  claim ReviewFile.save called and (result is :done(_)) == (ReviewFile.save returned _)
  claim if result is :done(_) {
    identical(@findings.review, review) and identical(@history, old history)
  } else {
    identical(@findings, old @findings) and identical(@history, old @history)
  }

  findings = Findings.new(review)
  @file.save(saved.encode(findings)) catch e { return :refused(wording.not_saved("{e}")) }
  @findings = Frozen.of(findings)
  @history = history
  :done(message)
}
