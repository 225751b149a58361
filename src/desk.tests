import system { FakeDisk }
import ./disk { bytes_on_disk, desk_for, on_disk, with_full_disk }
import ./samples { different, kmh, same, seen }

with Fs, Disk, FileInfo, FileControl = FakeDisk.new()

fn open_desk() -> Desk {
  desk_for(Review.new([seen("a", 0, 0), seen("b", 60, 20), seen("c", 90, 20)], kmh(30)))
}

test "each change is saved as it's made" {
  var desk = open_desk()
  expect desk.answer(same(0, 1)) == :done("Saved: a and b are the same bird.")
  expect on_disk().journeys == [["a", "b"], ["c"]]
  expect desk.set_speed(10) is :refused(_)
  expect desk.undo() == :done("Withdrawn: a and b are the same bird.")
  expect desk.undo() is :refused(_)
  expect desk.set_speed(10) == :done("Saved: the speed is 10 km/h.")
  expect on_disk().journeys.size == 3 and on_disk().lower_bound_by_travel.birds == 2
}

test "an answer that the rules refuse is explained, and changes nothing" {
  var desk = open_desk()
  expect desk.answer(different(0, 1)) is :done(_)
  expect desk.answer(same(1, 2)) is :done(_)
  earlier = on_disk()
  expect desk.answer(same(0, 2)) == :refused("Refused: a and b are marked as different birds.")
  expect on_disk() == earlier and desk.findings.review.answers.size == 2
}

test "an answer that can't be saved isn't taken" {
  var desk = open_desk()
  outcome = with_full_disk(() => desk.answer(same(0, 1)))
  expect outcome is :refused(message) and message.starts_with("Not saved")
  expect desk.findings.review.answers.is_empty() and on_disk().answers.is_empty()
}

// If the failed save reached the file, its answer has to be given again before any other.
fn expect_work_goes_on(edit desk: Desk, failed: Answer) {
  if on_disk().answers.size > desk.findings.review.answers.size {
    expect desk.answer(same(1, 2)) is :refused(message) and message.contains("a failed save")
    expect desk.answer(failed) is :done(_)
    Disk.restart(each(0..4))
    expect on_disk().answers.size == 1
  }

  expect desk.answer(same(1, 2)) is :done(_)
  expect on_disk().answers.size == desk.findings.review.answers.size
}

test "work goes on after a save fails at any step" {
  var desk = open_desk()
  Fs.failing_changes = [each(0..20)]
  _ = desk.answer(same(0, 1))
  Fs.failing_changes = []
  expect_work_goes_on(edit desk, same(0, 1))
}

test "a second copy can't erase the first one's answers" {
  var first = open_desk(), second = open_desk()
  expect first.answer(same(0, 1)) is :done(_)
  expect second.answer(same(1, 2)) is :refused(message) and message.contains("another program")
  expect on_disk().journeys == [["a", "b"], ["c"]]
}

test "a copy that was refused can't erase the same answer from the other copy" {
  var first = open_desk(), second = open_desk()
  expect first.answer(same(0, 1)) is :done(_)
  expect second.answer(same(1, 2)) is :refused(_)
  expect first.undo() is :done(_) and first.answer(same(1, 2)) is :done(_)
  expect second.answer(same(0, 1)) is :refused(_)
  expect on_disk().journeys == [["a"], ["b", "c"]]
}

test "a copy whose save failed can't erase the other copy's answer" {
  var first = open_desk(), second = open_desk()
  expect with_full_disk(() => second.answer(same(1, 2))) is :refused(_)
  expect first.answer(same(1, 2)) is :done(_)
  expect second.answer(same(0, 1)) is :refused(_)
  expect on_disk().journeys == [["a"], ["b", "c"]]
}

test "a copy that failed to save the answer that's already there can't erase it" {
  var first = open_desk(), second = open_desk()
  expect first.answer(same(1, 2)) is :done(_)
  Fs.failing_syncs = 1
  expect second.answer(same(1, 2)) is :refused(_)
  expect second.answer(same(0, 1)) is :refused(_)
  expect on_disk().journeys == [["a"], ["b", "c"]]
}

test "a copy can't erase the other's answer, at whatever step its own save failed" {
  var first = open_desk(), second = open_desk()
  Fs.failing_changes = [each(0..20)]
  _ = second.answer(same(1, 2))
  Fs.failing_changes = []
  expect first.answer(same(1, 2)) is :done(_)
  _ = second.answer(same(0, 1))
  expect on_disk().answers.has(saved.SavedAnswer { a: "b", b: "c", verdict: :same })
}

test "work goes on after the disk stops reading and writing at any step of a save" {
  var desk = open_desk()

  // After this many calls have worked, every one fails.
  Fs.failing_calls = [each(0..40)]
  Fs.failing_calls.grow_by(100, 0)
  _ = desk.answer(same(0, 1))
  Fs.failing_calls = []
  expect_work_goes_on(edit desk, same(0, 1))
}

type Action = join_early | join_late | join_stays | undo
type Fault = sound | disk_full | step_fails
data Turn { is_second: Bool, action: Action, fault: Fault }

test "however two copies take turns, neither replaces answers that it hasn't seen" (
  turns: List<Turn>,
) {
  var desks = [open_desk(), open_desk()]
  failing_step = each(0..8)
  for turn in turns.first_items(12) {
    edit desk = desks[if turn.is_second { 1 } else { 0 }]
    earlier = bytes_on_disk()
    is_up_to_date = earlier == saved.encode(desk.findings)
    has_nothing_to_join = turn.action is :join_stays and desk.findings.review.is_joined(1, 2)
    if turn.fault is :step_fails { Fs.failing_changes = [failing_step] }
    outcome = with_full_disk(is_full: turn.fault is :disk_full, () => match turn.action {
      :join_early => desk.answer(same(0, 1))
      :join_late => desk.answer(same(1, 2))
      :join_stays => desk.join_stays()
      :undo => desk.undo()
    })

    Fs.failing_changes = []
    if outcome is :done(_) { expect bytes_on_disk() == saved.encode(desk.findings) }
    if has_nothing_to_join {
      expect outcome == :refused("There's nothing to join.")
    } else if is_up_to_date and turn.fault is :sound and turn.action is not :undo {
      expect outcome is :done(_)
    }

    // Only a save that fails partway can be refused and still reach the file.
    wrote_nothing = outcome is :refused(_) and turn.fault is not :step_fails
    if wrote_nothing or not is_up_to_date { expect bytes_on_disk() == earlier }
  }
}

fn desk_after_joining() -> Desk {
  sightings = List.filled_by(4, hour => seen("r{hour}", hour * 60, 0))
  var desk = desk_for(Review.new(sightings, kmh(30)))
  expect desk.join_stays() == :done("Saved: joined 3 links.")
  desk
}

test "undo counts the answers of a join of stays, even if there's just one" {
  var desk = open_desk()
  expect desk.join_stays() == :done("Saved: joined 1 link.")
  expect desk.undo() == :done("Withdrawn: 1 answer.")
  expect desk.undo() == :refused("There's no answer to undo.")
}

test "after any other saved change is undone, stays are still taken back together" {
  var desk = desk_after_joining()
  joined = on_disk()
  outcome = if each(false, true) { desk.withdraw(0) } else { desk.set_speed(each(30, 50)) }
  expect outcome is :done(_)
  expect desk.undo() is :done(message) and message.starts_with("Restored: ")
  expect on_disk() == joined
  expect desk.undo() == :done("Withdrawn: 3 answers.")
}

test "after changes that were refused or couldn't be saved, stays are still taken back together" {
  var desk = desk_after_joining()
  expect desk.answer(different(0, 1)) is :refused(_)
  with_full_disk(() => {
    expect desk.set_speed(50) is :refused(_) and desk.withdraw(0) is :refused(_)
    expect desk.undo() is :refused(_)
  })

  expect desk.undo() == :done("Withdrawn: 3 answers.")
  expect on_disk().answers.is_empty()
}

test "stays that couldn't be saved don't count for undo" {
  var desk = open_desk()
  expect desk.answer(same(0, 1)) is :done(_)
  outcome = with_full_disk(() => desk.join_stays())
  expect outcome is :refused(message) and message.starts_with("Not saved")
  expect desk.undo() == :done("Withdrawn: a and b are the same bird.")
}
