import ./samples { Sample, kmh, same, seen }

test "the file has the journeys, both bounds, the answers and the reports" {
  var review =
    Review.new([seen("a", 0, 0, "adult"), seen("b", 5, 0), seen("c", 9, 0, "young")], kmh(12.5))
  review.record(same(0, 1))
  expect encode(Findings.new(review)).words().list().join("")
    == `{"speed_kmh":12.500,"default_accuracy_metres":0,`
      + `"lower_bound_by_travel":{"birds":1,"witnesses":["c"]},`
      + `"lower_bound_overall":{"birds":2,"witnesses":["a","c"]},"journeys":[["a","b"],["c"]],`
      + `"answers":[{"a":"a","b":"b","verdict":"same"}],"reports":[`
      + `{"id":"a","time_micros":0,"span_micros":0,"written_time":"",`
      + `"position":{"latitude":0.000000,"longitude":0.000000},"definite":{"age":"adult"}},`
      + `{"id":"b","time_micros":300000000,"span_micros":0,"written_time":"",`
      + `"position":{"latitude":0.000000,"longitude":0.000000},"definite":{}},`
      + `{"id":"c","time_micros":540000000,"span_micros":0,"written_time":"",`
      + `"position":{"latitude":0.000000,"longitude":0.000000},"definite":{"age":"young"}}]}`
}

test "a review reads back as it was" (sample: Sample) {
  review = sample.review()
  saved = decode(encode(Findings.new(review)))
  restored = restore(saved.answers, review.sightings, saved.settings())
  expect restored.stale.is_empty() and restored.review == review
}

test "after the reports or the speed change, each answer is kept or listed" (
  sample: Sample,
  removed: u8,
  is_reversed: Bool,
) {
  review = sample.review()
  answers = decode(encode(Findings.new(review))).answers
  var sightings = review.sightings.filter(report => report.id != "r{removed % 12}")
  if is_reversed { sightings.reverse() }
  restored = restore(answers, sightings, Settings { ..review.settings, speed: each(10, 40, 90) })

  found = decode(encode(Findings.new(restored.review)))
  listed = restored.stale.map(stale => copy stale.answer)
  for answer in answers {
    copies = [found.answers, listed].sum(part => part.count(other => other == answer))
    expect copies == answers.count(other => other == answer)

    are_joined = found.journeys.any(journey => journey.has(answer.a) and journey.has(answer.b))
    if answer.verdict is :different { expect not are_joined }
    if answer.verdict is :same and not listed.has(answer) { expect are_joined }
  }

  if sightings.size == review.sightings.size and found.speed_kmh >= review.settings.speed {
    expect found.answers == answers
  }
}

test "answers follow their ids, and those that no longer hold are listed" {
  answers = ["b", "c", "d", "gone"].map(id => SavedAnswer { a: "a", b: id, verdict: :same })
  sightings: List<Sighting> = [
    seen("new", 0, 0),
    seen("a", 1, 0, "adult"),
    seen("b", 2, 0),
    seen("c", 3, 0, "young"),
    seen("d", 4, 50),
  ]
  restored = restore(answers, sightings, kmh(30))
  expect restored.review.journeys() == [[0], [1, 2], [3], [4]]
  expect restored.stale.map(stale => stale.text()) == [
    "a and c (same): a and c differ in age",
    "a and d (same): the flight between a and d would be too fast",
    "a and gone (same): there's no report gone",
  ]
}
