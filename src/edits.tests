import ./findings { Findings }
import ./reports
import ./review { Review }
import ./samples { kmh, unknown }

fn with_report_a(cells: Str, last_column: Str) -> List<Sighting> {
  headings = "id,time,latitude,longitude,markings,{last_column}"
  reports.parse("{headings}\nb,2026-10-17 08:00,0,0,,\na,{cells}")
}

// Saves an answer about a report that has the first cells, and lists its edits given the second.
fn listing(was: Str, now: Str, last_column: Str = "place") -> List<Text> {
  var review = Review.new(with_report_a(was, last_column), kmh(40))
  review.record(unknown(0, 1))
  earlier = saved.decode(saved.encode(Findings.new(review)))
  find(earlier, with_report_a(now, last_column)).map(report => report.text())
}

test "an odd time isn't edited by being saved" {
  time = each(
    "0000-01-01 00:00",
    "9999-12-31 24:00",
    "0000-01-01 to 9999-12-31",
    "2026-10-17 08:00:60.123456789",
  )
  expect listing("{time},0,0,,", "{time},0,0,,").is_empty()
}

test "another way to write the same place is no edit" {
  (was, now) = each(("0,180,,", "0,-180,,"), ("90,1,,", "90,2,,"), ("52,1,,Cley", "52,1,,Cley NWT"))
  expect listing("2026-10-17 09:00,{was}", "2026-10-17 09:00,{now}").is_empty()
}

test "putting a definite marking in doubt is an edit" {
  report = "2026-10-17 09:00,0,0,ring=red; age=adult"
  expect listing("{report},", "{report}?,")
    == ["report a: the definite markings were (age=adult; ring=red) and are (ring=red)"]
}

test "changing an accuracy is an edit, and a blank one differs from any number" {
  report = "2026-10-17 09:00,0,0,"
  expect listing("{report},", "{report},0", "accuracy")
    == ["report a: the accuracy was blank and is 0 m"]
  expect listing("{report},100", "{report},", "accuracy")
    == ["report a: the accuracy was 100 m and is blank"]
  expect listing("{report},1001", "{report},1002", "accuracy")
    == ["report a: the accuracy was 1001 m and is 1002 m"]
  expect listing("{report},100", "{report},0100", "accuracy").is_empty()
}
