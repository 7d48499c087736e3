// Reads back a report or a sheet that the command printed.

// The lines above the table, which begin with the verdict and the counts.
pub fn top_of(page: Str) -> Text { page.trim_end().cut_text("\n\n").0 }

pub data Row { headings: List<Text>, values: List<Text> }

// A line with no Note ends early, so its last value is missing.
pub fn Row.under(self, heading: Str) -> Text {
  column = @headings.find(heading) else panic("the table has no such heading")
  if heading == "Note" and column == @values.size { "" } else { @values[column] }
}

// An Area in square meters, or a height in centimeters. It's none for "-" and "?".
pub fn Row.number_under(self, heading: Str) -> Int? {
  @under(heading).replace(",", "").replace(".", "").to_int()
}

fn values_in(line: Str) -> List<Text> {
  line.split_text("  ").filter(value => value != "").map(value => Text(value.trim()))
}

// The rows below the headings. It's empty if the page has no table.
pub fn table_of(page: Str) -> List<Row> {
  lines = (page.split_text("\n\n").get(1) else return []).lines()
  lines[1..].map(line => Row { headings: values_in(lines[0]), values: values_in(line) })
}
