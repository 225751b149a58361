import ./questions { open_questions }
import ./review { Verdict }
import ./samples { Age, Roughness, kmh, lasting, seen }
import ./sighting { Sighting }

// Returns the links that were answered, oldest first.
fn join(edit review: Review) -> List<(Int, Int)> {
  count = review.answers.size
  queue = open_questions(review)
  join_all(edit review, queue)
  review.answers[count..].map(answer => (Int(answer.link.a), Int(answer.link.b)))
}

fn at_one_pond(minutes: [Int]) -> Review {
  Review.new(minutes.map(minute => seen("r{minute}", minute, 0)), kmh(40))
}

test "the shortest gap is joined first, and no answer is spent within a journey" {
  var review = at_one_pond([0, 240, 300, 420])
  expect join(edit review) == [(1, 2), (2, 3), (0, 1)]
  expect join(edit review).is_empty()
}

test "a stay has gaps of up to 24 hours, however long it lasts" {
  var review = at_one_pond([0, 1440, 2880, 4321])
  expect join(edit review) == [(0, 1), (1, 2)]
}

test "reports marked unknown or different aren't joined, even through a third" {
  var review = at_one_pond([0, 100, 160])
  review.record(Answer { link: Link { a: 0, b: 2 }, verdict: each(:unknown, :different) })
  expect join(edit review) == [(1, 2)]
}

test "a report between two birds goes to the nearer in time, or to the earlier in a tie" {
  (minute, link) = each((59, (0, 1)), (60, (0, 1)), (61, (1, 2)))
  var review = Review.new(
    [seen("a", 0, 0, "adult"), seen("b", minute, 0), seen("c", 120, 0, "juvenile")],
    kmh(40),
  )
  expect join(edit review) == [link]
}

test "a wide margin doesn't join two sites that are out of reach, and later stays are still joined" {
  vague = Sighting { ..seen("b", 4, 15), accuracy: 20_000 }
  var review = Review.new([seen("a", 0, 0), vague, seen("c", 10, 30), seen("d", 30, 30)], kmh(40))
  expect join(edit review) == [(0, 1), (2, 3)]
}

test "a stay isn't joined if that would leave a span no moment" {
  var review =
    Review.new([seen("a", 0, 0), lasting(seen("b", 0, 30), 60), seen("c", 60, 0)], kmh(40))
  review.record(Answer { link: Link { a: 0, b: 1 }, verdict: :same })
  expect join(edit review).is_empty()
}

// A report at one of three sites on one of three days, so that stays, ties and refusals are common.
data Visit { day: u8, quarter: u8, site: u8, age: Age, roughness: Roughness }

fn Visit.report(self) -> Sighting {
  minute = Int(@day % 3) * 1440 + Int(@quarter % 4) * 15
  report = lasting(seen("r", minute, Int(@site % 3) * 12, @age.text), @roughness.watch.minutes)
  Sighting { ..report, accuracy: @roughness.margin.accuracy }
}

// A slow model, which works out the queue afresh. Returns the links that could be answered next.
fn shortest_stays(review: Review) -> List<Question> {
  open = open_questions(review).filter(question => {
    not question.is_unknown and question.metres == 0 and question.gap <= 24h
  })

  open.filter(question => open.all(other => question.gap <= other.gap))
}

test "it's the same as answering the shortest stay by hand until there's none" (
  visits: List<Visit>,
  answers: List<(u8, u8, Verdict)>,
) {
  var model = Review.new(visits.first_items(12).map(visit => visit.report()), kmh(40))
  count = model.sightings.size
  for (a, b, verdict) in answers.first_items(count / 2) {
    // A refused answer changes nothing.
    model.record(Answer { link: Link { a: a % count, b: b % count }, verdict }) catch _ {}
  }

  var review = copy model
  join_all(edit review, open_questions(model))
  added = copy review.answers[model.answers.size..]
  for answer in added {
    expect shortest_stays(model).any(question => model.is_parallel(question.link, answer.link))
    model.record(Answer { link: answer.link, verdict: :same })
  }

  expect shortest_stays(model).is_empty() and review.answers == model.answers
}
