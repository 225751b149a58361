import ./findings { Findings }
import ./reports
import ./review { Answer, Link, Review }
import ./samples { kmh }

fn with_report_a(cells: Str) -> List<Sighting> {
  reports.parse("id,time,latitude,longitude,markings,place\nb,2026-10-17 08:00,0,0,,\na,{cells}")
}

// Saves an answer about a report that has the first cells, and lists its edits given the second.
fn listing(was: Str, now: Str) -> List<Text> {
  var review = Review.new(with_report_a(was), kmh(40))
  review.record(Answer { link: Link { a: 0, b: 1 }, verdict: :unknown })
  earlier = saved.decode(saved.encode(Findings.new(review)))
  find(earlier, with_report_a(now)).map(report => report.text())
}

test "an odd time isn't edited by being saved" {
  time = each("0000-01-01 00:00", "9999-12-31 24:00", "2026-10-17 08:00:60.123456789")
  expect listing("{time},0,0,,", "{time},0,0,,").is_empty()
}

test "another way to write the same place is no edit" {
  (was, now) = each(("0,180,,", "0,-180,,"), ("90,1,,", "90,2,,"), ("52,1,,Cley", "52,1,,Cley NWT"))
  expect listing("2026-10-17 09:00,{was}", "2026-10-17 09:00,{now}").is_empty()
}

test "putting a definite marking in doubt is an edit" {
  report = "2026-10-17 09:00,0,0,ring=red; age=adult"
  expect listing("{report},", "{report}?,")
    == ["report a: the definite markings were (age=adult; ring=red) and are (ring=red)"]
}
