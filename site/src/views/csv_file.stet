// Downloading a table, for a spreadsheet to open.
import browser
import csv
import ../store

pub fn download_csv(name: Str, headings: [Text], rows: [List<Text>]) {
  var writer = csv.Writer.for_people(',')
  writer.write_row(headings)
  for row in rows { writer.write_row(row) }

  // Excel reads the file as UTF-8 only if it starts with a byte-order mark.
  Files.download(File(["\u{feff}" + writer.take_text()], "{name}-{store.today()}.csv"))
}
