// How the scenes write their CSV, and the reports that several of them use.
import server/scenarios { write_file }

// Cley is 29.9 km from Titchwell, and the hide is 112 m from it.
pub const titchwell = "52.963,0.604"
pub const cley = "52.955,1.050"
pub const hide = "52.964,0.604"

// One line of the CSV. The site is a latitude and a longitude.
pub fn row(
  id: Str,
  time: Str,
  site: Str,
  markings: Str = "",
  accuracy: Str = "",
  notes: Str = "",
) -> Text {
  "{id},{time},{site},{markings},{accuracy},{notes}"
}

pub const usual_last_headings = "accuracy,notes"

pub fn write_reports(rows: [Text], last_headings: Str = usual_last_headings) {
  write_file("in.csv", "id,time,latitude,longitude,markings,{last_headings}\n" + rows.join("\n"))
}

pub const three_reports: List<Text> = [
  row("a", "2026-10-17 08:00", "52,1", "age=adult"),
  row("b", "2026-10-17 09:00", "52,1"),
  row("c", "2026-10-17 10:00", "52.1,1"),
]

pub fn replace_b(new_row: Str) { write_reports([three_reports[0], new_row, three_reports[2]]) }

// Two reports at one time, 112 m apart, with these accuracies.
pub fn two_watchers(first: Str = "", second: Str = "") -> List<Text> {
  [
    row("A", "2026-10-17 08:00", titchwell, accuracy: first),
    row("B", "2026-10-17 08:00", hide, accuracy: second),
  ]
}

// The time and the accuracy are those of the report at Cley.
pub fn titchwell_and_cley(time: Str, accuracy: Str = "") -> List<Text> {
  [row("A", "2026-10-17 08:00", titchwell), row("B", time, cley, accuracy: accuracy)]
}

pub const stay_and_flight: List<Text> = [
  row("A", "2026-10-17 08:00", titchwell),
  row("B", "2026-10-17 09:00", titchwell),
  row("C", "2026-10-17 11:00", titchwell),
  row("D", "2026-10-17 15:00", titchwell),
  row("E", "2026-10-17 18:00", cley),
]
