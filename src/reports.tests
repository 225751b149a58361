import ./cells { Typing, invisibles }

pub const header = "id,time,latitude,longitude,markings\n"

// Why a file with these rows is refused, or "none" if it loads.
pub fn problem_with(rows: Str) -> Text {
  _ = parse(header + rows) catch e { return e.message }
  "none"
}

test "columns are found by name, and reports are sorted by time" {
  sightings = parse("""
    \u{feff}Notes, ID ,Place,Time,Longitude,Latitude,Markings,Observer
    "flew west, calling",late,Cley,2026-10-17 09:30,1.04312345,52.96,,Ann
    ,early,,2026-10-17T08:00:00,-0.5,-3,Age=Adult,Bo
    ,,,,,,,
    """)
  expect sightings.map(report => report.id) == ["early", "late"]
  expect sightings[1].time.start - sightings[0].time.start == 90m
  expect sightings[1].position == Position { latitude: 52.96, longitude: 1.043123 }
  expect sightings[1].place == "Cley" and sightings[1].notes == "flew west, calling"
  expect sightings[0].written_markings == "Age=Adult"
}

test "reports are sorted by start, and then by end" {
  rows = "c,2026-10-17 08:00,0,0,\nb,2026-10-17,0,0,\na,2026-10-17 00:00 to 12:00,0,0,"
  expect parse(header + rows).map(report => report.id) == ["a", "b", "c"]
}

test "a mistake is reported with its line" {
  expect problem_with(",2026-10-17 08:00,0,0,") == "line 2: the id is blank"
  expect problem_with("a,2026-10-17 08:00,0,0,\na,2026-10-17 09:00,0,0,")
    == "line 3: the id a is used twice"
  expect problem_with("a,2026-10-17 08:00,0,0,\nb,2026-10-17 09:00Z,0,0,")
    == "line 3: give a UTC offset for every time, or for none"
  expect problem_with("a,2026-10-17 08:00,0,0,age=adult;age=juvenile")
    == "line 2: the markings give age two values"
  expect problem_with("a,b").starts_with("line 2")
  expect parse("id,time,latitude,longitude,marks\n") fails BadReports {
    message: "there's no column named markings",
  }
}

test "a row with several mistakes is refused for the first, in the order of these columns" {
  cells = [(" ", "a"), ("noon", "2026-10-17"), ("91", "0"), ("181", "0"), ("-1", ""), ("adult", "")]
  (first_bad, subject) = each(
    (0, "id"),
    (1, "time"),
    (2, "latitude"),
    (3, "longitude"),
    (4, "accuracy"),
    (5, "markings"),
  )
  row = List.filled_by(cells.size, at => "{if at < first_bad { cells[at].1 } else { cells[at].0 }}")
  expect parse("id,time,latitude,longitude,accuracy,markings\n{row.join(",")}") fails BadReports {
    message,
  } and message.contains("the {subject} ")
}

test "a damaged file is read or refused without a panic" (at: u8, inserted: Text) {
  var text = header
    + "a,2026-10-17 08:00+01:00,52.9,1.1,age=adult; sex=male?\n"
    + each("", "b,2026-10-17 08:00+01:00 to 09:00+01:00,52.9,1.1,\n")
  text.insert(at % text.size, inserted)
  _ = parse(text) catch _ { return }
}

test "cells can be separated by semicolons or tabs" {
  rows = (header + `a,2026-10-17 08:00,52.5,1,"age=adult; sex=male"`).replace(",", each(";", "\t"))
  [report] = parse(rows) else panic("there's one row")
  expect report.definite.size == 2 and report.position.latitude == 52.5
}

test "semicolons in markings and notes aren't taken for the separator" {
  sightings = parse("""
    id,time,latitude,longitude,markings,notes
    a,2026-10-17 08:00,52,1,age=adult; tail=full,"On a lawn
    Seen well; flew west
    Back at noon; calling"
    """)
  expect sightings.size == 1 and sightings[0].definite.size == 2
}

table Remark | text: Str {
  plain      | "On a lawn"
  comma      | "buff, barred"
  semicolon  | "Seen well; flew west"
  tab        | "left\tright"
  bar        | "red|white"
  quote      | `called "hoop"`
}

test "each row of a good file is one report, whatever its notes and its separator" (
  remarks: List<List<Remark>>,
) {
  notes = remarks.map(lines => lines.map(line => line.text).join("\n"))
  var file = csv.Writer.for_programs(each(',', ';', '\t', '|'))
  file.write_row(["id", "time", "latitude", "longitude", "markings", "notes"])
  for row, note in notes {
    file.write_row(["r{row}", "2026-10-17 08:00", "52", "1", "age=adult; tail=full", note])
  }

  expect parse(file.take_text()).map(report => report.notes) == notes
}

test "a no-break space in a heading doesn't hide the notes" {
  rows = "id,time,latitude,longitude,markings,Notes\u{a0}\na,2026-10-17 08:00,0,0,,buff"
  expect parse(rows)[0].notes == "buff"
}

test "a column is found however its heading is typed" (typing: Typing) {
  headings = ["id", "time", "latitude", "longitude", "markings", "place", "notes"]
  row = "\na,2026-10-17 08:00,52,1,age=adult,Cley,buff"
  expect parse(headings.map(heading => typing.apply(heading)).join(",") + row)
    == parse(headings.join(",") + row)
}

test "a missing column is named, whatever the separator" {
  expect parse(
    `"id","time","lat","longitude","markings"`.replace(",", each(",", ";", "\t", "|"))
  ) fails BadReports { message: "there's no column named latitude" }
}

table Affix | text: Str {
  absent    | ""
  unit      | " (m)"
  joined    | "_m"
  source    | "gps "
  run_on    | "position"
}

data AccuracyHeading { before: Affix, after: Affix, typing: Typing }

fn AccuracyHeading.words(self) -> Text { "{@before.text}accuracy{@after.text}".trim() }

test "a file that mentions accuracy in a heading never loads without its accuracies" (
  drawn: List<AccuracyHeading>,
) {
  headings = drawn.first_items(3)
  words = Set.of(headings.map(heading => heading.words()))
  if headings.is_empty() or words.size < headings.size { return }  // No two may be the same.
  typed = headings.map(heading => heading.typing.apply(heading.words()))
  file = "{typed.join(",")},{header}{"100,".repeat(typed.size)}a,2026-10-17 08:00,0,0,"
  if words.has("accuracy") {
    expect parse(file)[0].accuracy == 100
  } else {
    expect parse(file) fails BadReports { message }
      and typed.all(heading => message.contains(unicode.trim(heading)))
  }
}

test "a position has to be on the Earth" {
  number = each("", "180.1", "-181", "nan", "inf", "1e300", "52N")
  expect problem_with("a,2026-10-17 08:00,{number},0,").contains("latitude")
  expect problem_with("a,2026-10-17 08:00,0,{number},").contains("longitude")
}

test "any place on the Earth is read exactly, but no latitude past a pole" (position: Position) {
  row = "a,2026-10-17 08:00,{position.latitude},{position.longitude},"
  expect parse(header + row)[0].position == position
  expect problem_with("a,2026-10-17 08:00,{each("90.1", "-90.1")},0,").contains("latitude")
}

fn with_accuracy(accuracy: Str) -> Text {
  "id,time,latitude,longitude,markings,Accuracy\na,2026-10-17 08:00,0,0,,{accuracy}"
}

test "an accuracy is whole metres up to 100 km, and may be blank or absent" {
  metres = each(0, 56, 100_000)
  expect parse(with_accuracy(" {metres} "))[0].accuracy == metres
  expect parse(with_accuracy(" "))[0].accuracy is none
  expect parse("{header}a,2026-10-17 08:00,0,0,")[0].accuracy is none
}

test "an accuracy that isn't whole metres up to 100 km is refused with its line" {
  accuracy = each("-1", "12.5", "100m", "100001", "+5", "1e3", "99999999999999999999999")
  expect parse(with_accuracy(accuracy)) fails BadReports {
    message: "line 2: the accuracy must be a whole number of metres from 0 to 100000",
  }
}

test "an accuracy or a row that looks empty is empty" {
  nothing = " {each(invisibles.char_list())} "
  expect parse(with_accuracy(nothing))[0].accuracy is none
  expect parse(header + "{nothing},".repeat(4) + nothing).is_empty()
}
