import ./questions { open_questions }
import ./review { Verdict }
import ./samples { Age, answered, kmh, lasting, same, seen }
import ./sighting { Accuracy }

// Returns the links that were answered, oldest first.
fn join(edit review: Review) -> List<(Int, Int)> {
  count = review.answers.size
  queue = open_questions(review)
  join_all(edit review, queue)
  review.answers[count..].map(answer => (Int(answer.link.a), Int(answer.link.b)))
}

fn at_one_pond(minutes: [Int]) -> Review {
  Review.new(minutes.map(minute => seen("r{minute}", minute, 0)), kmh(40))
}

test "the shortest gap is joined first, and no answer is spent within a journey" {
  var review = at_one_pond([0, 240, 300, 420])
  expect join(edit review) == [(1, 2), (2, 3), (0, 1)]
  expect join(edit review).is_empty()
}

test "a stay has gaps of up to 24 hours, however long it lasts" {
  var review = at_one_pond([0, 1440, 2880, 4321])
  expect join(edit review) == [(0, 1), (1, 2)]
}

test "reports marked unknown or different aren't joined, even through a third" {
  var review = at_one_pond([0, 100, 160])
  review.record(answered(0, 2, each(:unknown, :different)))
  expect join(edit review) == [(1, 2)]
}

test "a report between two birds goes to the nearer in time, or to the earlier in a tie" {
  (minute, link) = each((59, (0, 1)), (60, (0, 1)), (61, (1, 2)))
  var review = Review.new(
    [seen("a", 0, 0, "adult"), seen("b", minute, 0), seen("c", 120, 0, "juvenile")],
    kmh(40),
  )
  expect join(edit review) == [link]
}

test "the reports that are already joined count, so one may not go to the nearer bird" {
  var review = Review.new(
    [seen("a", 0, 0, "adult"), seen("b", 60, 0), seen("c", 110, 0), seen("d", 160, 0, "juvenile")],
    kmh(40),
  )
  expect join(edit review) == [(1, 2), (2, 3)]
}

test "a margin doesn't join two sites that are out of reach, and later stays are still joined" {
  between = Sighting { ..seen("b", 1, 1), accuracy: 1000 }
  var review = Review.new([seen("a", 0, 0), between, seen("c", 2, 2), seen("d", 30, 2)], kmh(40))
  expect join(edit review) == [(0, 1), (2, 3)]
}

test "a vague report is passed over, and later stays are still joined" {
  vague = Sighting { ..seen("b", 4, 15), accuracy: 20_000 }
  var review = Review.new([seen("a", 0, 0), vague, seen("c", 10, 30), seen("d", 30, 30)], kmh(40))
  expect join(edit review) == [(2, 3)]
}

test "a report's own margin decides whether it's vague, and not a wide default" {
  sightings = [0, 60].map(minute => Sighting { ..seen("r", minute, 0), accuracy: 0 })
  var review = Review.new(sightings, Settings { speed: 40, default_accuracy: 5000 })
  expect join(edit review) == [(0, 1)]
}

test "a journey with a vague report is joined only by a link that didn't name it at the press" {
  vague = Sighting { ..seen("c", 100, 0), accuracy: 1001 }
  var review = Review.new([seen("a", 0, 0), seen("b", 60, 0), vague, seen("d", 150, 0)], kmh(40))
  review.record(same(1, 2))
  expect join(edit review) == [(0, 1), (0, 3)]
}

test "a vague link that ties with a stay keeps its place as the journeys grow" {
  vague = Sighting { ..seen("b", 1320, 9), accuracy: 1001 }
  var review = Review.new(
    [seen("a", 0, 0), vague, seen("c", 1380, 0), seen("d", 1440, 9), seen("e", 1500, 0)],
    kmh(40),
  )
  review.record(same(1, 4))
  review.record(same(2, 3))
  expect join(edit review) == [(0, 2)]
  expect open_questions(review).map(question => question.link) == [Link { a: 1, b: 3 }]
}

test "a stay isn't joined if that would leave a span no moment" {
  var review =
    Review.new([seen("a", 0, 0), lasting(seen("b", 0, 30), 60), seen("c", 60, 0)], kmh(40))
  review.record(same(0, 1))
  expect join(edit review).is_empty()
}

// A report at one of a few sites on one of three days, so that stays, ties and refusals are common.
data Visit { day: u8, quarter: u8, site: u8, age: Age, margin: u8, watch: u8 }

const sites = [0, 1, 2, 12, 24]
const margins: [Accuracy?] = [none, 0, 500, 1000, 1001, 3000, 12_000]
const watches = [0, 15, 60, 100, 1440, 1441]

fn Visit.report(self) -> Sighting {
  minute = Int(@day % 3) * 1440 + Int(@quarter % 4) * 15
  report = seen("r", minute, sites[@site % sites.size], @age.text)
  Sighting {
    ..lasting(report, watches[@watch % watches.size]),
    accuracy: margins[@margin % margins.size],
  }
}

// A slow model, which works out the queue afresh.
fn open_stays(review: Review) -> List<Question> {
  open_questions(review).filter(question => {
    names_vague = [question.link.a, question.link.b].any(index => {
      report = review.sightings[index]
      (report.accuracy else review.settings.default_accuracy) > 1000
        or report.time.end - report.time.start > 24h
    })

    not question.is_unknown and question.metres == 0 and question.gap <= 24h and not names_vague
  })
}

test "joining all stays is the same as answering them by hand, shortest first, and leaves none" (
  visits: List<Visit>,
  answers: List<(u8, u8, Verdict)>,
) {
  var model = Review.new(visits.first_items(12).map(visit => visit.report()), Settings {
    speed: 40,
    default_accuracy: each(0, 1001),
  })

  count = model.sightings.size
  for (a, b, verdict) in answers.first_items(count / 2) {
    // A refused answer changes nothing.
    model.record(answered(a % count, b % count, verdict)) catch _ {}
  }

  var review = copy model
  join_all(edit review, open_questions(model))
  for stay in open_stays(model).sorted_by(question => question.gap) {
    is_open = open_questions(model).any(question => {
      not question.is_unknown and model.is_parallel(question.link, stay.link)
    })

    if is_open { model.record(Answer { link: stay.link, verdict: :same }) }
  }

  expect open_stays(model).is_empty() and review.answers == model.answers
}
