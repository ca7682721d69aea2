// Reads the rows of the crew's CSV files as records.
import csv

// The message says where in the file the problem is.
pub data InvalidFile { message: Text }

// Passes each row to `handle`, with the reader that's at its line. Headings may be in any case,
// spaces around a cell are dropped, and columns that T doesn't name are ignored.
pub fn read_each<T: csv.Csv + Owned>(text: Str, handle: fn(T, csv.Reader) fails InvalidFile) {
  {
    var reader = csv.named_reader(text, ',')
    reader.rename_columns(name => name.trim().lower_ascii())
    while reader.next() {
      handle(reader.decode<T>(csv.RecordOptions { trim_cells: true }), reader)
    }
  } catch e {
    match e {
      csv.ParseError(problem) => fail InvalidFile { message: "{problem}" }
      csv.RecordError(problem) => fail InvalidFile { message: "{problem}" }
      InvalidFile(problem) => fail problem
    }
  }
}

// Returns a cell that's blank if the file lacks its column. As a field of the record, it would slow
// down every row, even where nothing needs it.
pub fn optional_cell(reader: csv.Reader, column: Str) -> Str { (reader.get(column) else "").trim() }

// The name of a band, a signal, a port or an antenna. The report prints it as it is.
pub type Name = Text
  where not it.is_empty(), "can't be blank", is_printable(it), "can't contain control characters"

fn is_printable(text: Str) -> Bool { text.char_list().all(c => not c.is_unsafe_to_print()) }
