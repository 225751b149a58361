// Saves that meet a crash, a failing disk or a second copy of the program.
import sim
import server/scenarios
import ../main { open, press, saved_answers, saved_journeys, screen, with_new_review, with_reports }
import ../screens { leave_full_screen }
import ./sheets { stay_and_flight, three_reports }

test "an accepted answer survives a kill, a power cut or a failing disk" with scenarios {
  with_reports(three_reports, () => {
    app = open("--speed 30")
    press(app, "s", "Saved: a and b")
    simulate(() => {
      app.type_text("s")
      scenarios.wait(2s)
    })

    was_accepted = screen(app).contains("Saved: b and c")
    scenarios.power_loss()
    journeys = saved_journeys()
    expect journeys == [["a", "b", "c"]] or (not was_accepted and journeys == [["a", "b"], ["c"]])
  })
}

test "when two copies answer at once, one is saved and the other is told" with scenarios {
  with_reports(three_reports, () => {
    first = open("--speed 30")
    press(first, "", "Queue")
    second = open()
    press(second, "", "Queue")

    // A copy that's held up for seconds gives up on its turn instead, as the next test shows.
    sim.set_max_delay(20ms)
    simulate(only: [], () => {
      first.type_text("s")
      second.type_text("d")
      scenarios.wait(10s)
    })

    (winner, loser) = if saved_journeys().size == 2 { (first, second) } else { (second, first) }
    expect screen(winner).contains("Saved: a and b")
    expect screen(loser).contains("another program has changed the review")
  })
}

test "a copy that waits too long for its turn gives up, and erases nothing" with scenarios {
  with_reports(three_reports, () => {
    first = open("--speed 30")
    press(first, "", "Queue")
    second = open()
    press(second, "", "Queue")
    simulate(replay: "slow(Disk.sync_yielding, 1, 8s)", () => {
      first.type_text("s")
      scenarios.wait(1s)
      second.type_text("d")
      scenarios.wait(10s)
    })

    expect screen(first).contains("Saved: a and b are the same bird.")
    expect screen(second).contains(`Not saved: "out.json": it's busy.`)
    expect saved_journeys() == [["a", "b"], ["c"]]
  })
}

// test/run.py checks that it's the signal that ends the built program, and not an exit code.
test "SIGTERM leaves the full screen, and the answer before it is saved" with scenarios {
  with_new_review(stay_and_flight, app => {
    press(app, "s", "Saved: A and B are the same bird.")
    app.signal(:term)
    expect app.wait_for_exit(5s) == 128 + 15
    expect app.terminal_output().contains(leave_full_screen)
    expect saved_answers() == "A and B (same)"
  })
}
