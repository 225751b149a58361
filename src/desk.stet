// An open review, and what the recorder can do to it. A change is saved before it takes effect, so
// the screen never shows an answer that a crash could lose.
import ./findings { Findings }
import ./review { Answer, Review }
import ./review_file { ReviewFile }
import ./saved
import ./sighting { Settings, Speed }
import ./stays
import ./wording

// The findings are frozen because the screen copies its state for every key.
pub type Desk {
  pub readonly findings: Frozen<Findings>,
  // How many answers `join_stays` added, if that was the latest change to be saved, or else 0.
  pub readonly just_joined: Size = 0,
  file: ReviewFile,
}
  // What the screen is drawn from is what was last saved.
  claim saved.holds(@file.last_seen, @findings)
  claim @just_joined <= @findings.review.answers.size

// Each case has a sentence for the recorder.
pub type Outcome = done(Text) | refused(Text)

// This saves at once, so that a file that can't be written is noticed before any work is done.
pub fn Desk.open(take review: Review, take file: ReviewFile) -> Desk {
  claim if succeeds { identical(result.findings.review, old review) }

  findings = Findings.new(review)
  file.save(saved.encode(findings))
  Desk { findings: Frozen.of(findings), file }
}

pub fn Desk.answer(edit self, answer: Answer) -> Outcome {
  spec was = (old @findings).review
  claim if result is :done(_) {
    @findings.review.answers == was.answers + [answer]
  } else {
    identical(@findings, old @findings)
  }

  claim identical(@findings.review.sightings, was.sightings)
    and @findings.review.settings == was.settings
  claim (result is :done(_)) == (ReviewFile.save returned _)
  claim if was.allows(answer) { ReviewFile.save called }
  claim @just_joined == if result is :done(_) { 0 } else { old @just_joined }

  var review = copy @findings.review
  review.record(answer) catch reason {
    return :refused("Refused: {wording.refusal(review, reason)}.")
  }

  @commit(review, "Saved: {wording.answer(review, answer)}.")
}

pub fn Desk.join_stays(edit self) -> Outcome {
  spec was = (old @findings).review
  claim if result is :done(_) {
    not stays.has_open_stay(@findings.queue)
      and 0 < @just_joined == @findings.review.answers.size - was.answers.size
  } else {
    identical(@findings, old @findings) and @just_joined == old @just_joined
  }

  claim stays.only_adds_stays(@findings.review, was) and stays.keeps_unknowns(@findings.review, was)
  claim (result is :done(_)) == (ReviewFile.save returned _)
  claim ReviewFile.save.calls.size == if stays.has_open_stay((old @findings).queue) { 1 } else { 0 }

  var review = copy @findings.review
  stays.join_all(edit review, @findings.queue)
  added = review.answers.size - @findings.review.answers.size
  if added == 0 { return :refused("There's nothing to join.") }
  outcome = @commit(review, "Saved: joined {added.with_noun("link", "links")}.")
  if outcome is :done(_) {
    proof stays.none_is_asked_about(@findings.review, @findings.queue)
    @just_joined = added
  }

  outcome
}

pub fn Desk.withdraw(edit self, index: Size) -> Outcome {
  require index < @findings.review.answers.size
  spec was = (old @findings).review
  claim if result is :done(_) {
    @findings.review.answers == was.answers.without(index)
  } else {
    identical(@findings, old @findings)
  }

  claim identical(@findings.review.sightings, was.sightings)
    and @findings.review.settings == was.settings
  claim ReviewFile.save called and (result is :done(_)) == (ReviewFile.save returned _)
  claim @just_joined == if result is :done(_) { 0 } else { old @just_joined }

  var review = copy @findings.review
  message = "Withdrawn: {wording.answer(review, review.answers[index])}."
  review.withdraw(index)
  @commit(review, message)
}

// Takes back the latest answer, or all of the stays that were just joined.
pub fn Desk.undo(edit self) -> Outcome {
  spec was = (old @findings).review
  spec kept = was.answers.size - max(old @just_joined, 1)
  claim if result is :done(_) {
    kept >= 0 and @findings.review.answers == was.answers[..kept]
  } else {
    identical(@findings, old @findings)
  }

  claim identical(@findings.review.sightings, was.sightings)
    and @findings.review.settings == was.settings
  claim (result is :done(_)) == (ReviewFile.save returned _)
  claim if was.answers.size > 0 { ReviewFile.save called }
  claim @just_joined == if result is :done(_) { 0 } else { old @just_joined }

  if @just_joined > 0 {
    var review = copy @findings.review
    review.withdraw_latest(@just_joined)
    return @commit(review, "Withdrawn: {@just_joined.with_noun("answer", "answers")}.")
  }

  count = @findings.review.answers.size
  if count == 0 { :refused("There's no answer to undo.") } else { @withdraw(count - 1) }
}

pub fn Desk.set_speed(edit self, speed: Speed) -> Outcome {
  spec was = (old @findings).review
  claim if result is :done(_) {
    @findings.review.settings == Settings { ..was.settings, speed }
  } else {
    identical(@findings, old @findings)
  }

  claim identical(@findings.review.sightings, was.sightings)
    and @findings.review.answers == was.answers
  claim (result is :done(_)) == (ReviewFile.save returned _)
  claim if speed >= was.settings.speed or was.allows_speed(speed) { ReviewFile.save called }
  claim @just_joined == if result is :done(_) { 0 } else { old @just_joined }

  var review = copy @findings.review
  review.set_speed(speed) catch reason {
    return :refused("Refused: {wording.refusal(review, reason)}. Split that journey first.")
  }

  @commit(review, "Saved: the speed is {wording.speed(speed)}.")
}

fn Desk.commit(edit self, review: Review, message: Str) -> Outcome {
  claim ReviewFile.save called and (result is :done(_)) == (ReviewFile.save returned _)
  claim @just_joined == if result is :done(_) { 0 } else { old @just_joined }
  claim if result is :done(_) {
    identical(@findings.review, review)
  } else {
    identical(@findings, old @findings)
  }

  findings = Findings.new(review)
  @file.save(saved.encode(findings)) catch e { return :refused("Not saved: {e}.") }
  @findings = Frozen.of(findings)
  @just_joined = 0
  :done(message)
}
