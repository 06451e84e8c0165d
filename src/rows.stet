// Reads the rows of any CSV sheet, as a clerk or a spreadsheet might have written it.
import csv
import ./names { looks_blank, name_key }

// The message names the line, if one row is at fault.
pub data BadSheet { message: Text }

pub data BadRow { message: Text }
type BadHeader { message: Text }

// `means_blank` is given a heading's name key and a cell below it. A cell that it accepts is read
// as blank, so a row with nothing else in it is empty.
//
// The header is read here, since `csv.named_reader` would refuse some empty rows and extra columns.
pub fn for_each_row<Row: csv.Csv + Owned>(
  text: Str,
  means_blank: fn(Str, Str) -> Bool = no_placeholders,
  handle: fn(Row) fails BadRow,
) {
  var reader = csv.reader(text, ',')
  {
    header = next_filled_row(edit reader, [], means_blank) else []
    headings = header.map(heading => name_key(heading))
    columns = csv.column_names<Row>().map(name => find_column(headings, name))
    while next_filled_row(edit reader, headings, means_blank) is some(cells) {
      if cells.size != header.size {
        fail csv.ParseError { line: reader.line, kind: :wrong_cell_count }
      }

      handle(decode<Row>(columns.map(column => cells[column])))
    }
  } catch e {
    message = match e {
      BadHeader(error) => error.message
      BadRow(row) => "{row.message}, on line {reader.line}"
      csv.ParseError(error) => "{error}"
      csv.RecordError(error) => "{csv.RecordError { ..error, line: reader.line }}"
    }

    fail BadSheet { message }
  }
}

pub fn no_placeholders(_heading: Str, _cell: Str) -> Bool { false }

fn next_filled_row(
  edit reader: csv.Reader,
  headings: [Text],
  means_blank: fn(Str, Str) -> Bool,
) -> List<Text>? {
  while reader.next() {
    var cells = reader.row
    for at, edit cell in cells {
      if headings.get(at) is some(heading) and means_blank(heading, cell) { cell = "" }
    }

    if not cells.all(cell => looks_blank(cell)) { return cells }
  }

  none
}

fn find_column(headings: [Text], name: Str) -> Size {
  if headings.count(heading => heading == name) > 1 {
    fail BadHeader { message: "there's more than one column named {name}" }
  }

  headings.find(name) else fail BadHeader { message: "there's no column named {name}" }
}

// Takes a cell for each of the row's fields, in order. The library only decodes from CSV text.
fn decode<Row: csv.Csv + Owned>(cells: [Text]) -> Row {
  var writer = csv.Writer.for_programs(',')
  writer.write_header<Row>()
  writer.write_row(cells)
  text = writer.take_text()
  var reader = csv.named_reader(text, ',')
  _ = reader.next()
  reader.decode<Row>(csv.RecordOptions { trim_cells: true })
}
