// Cuts a statement's text into rows, and finds each row's cells by the heading.
import csv
import unicode

pub const max_rows = 5000

pub type Column =
  | type
  | company
  | country
  | date
  | shares
  | settled
  | ratio
  | slip
  | paid
  | gross
  | withheld
  | account

const columns_of_every_row: List<Column> = [:type, :company, :country, :date]

// `ignored` has the columns that aren't read, but have a value in some row.
pub data Sheet { rows: List<SheetRow>, ignored: List<Heading> }

// One cell of the heading. Its `number` counts from 1, and `column` is none if it isn't read.
pub data Heading { key number: Int, text: Text, column: Column? }

// A row's `number` is the one that a spreadsheet shows beside it.
pub data SheetRow { number: Int, content: Content }
pub type Content = cells(Map<Column, Text>) | unreadable(reason: Text)

pub data BadRow { key number: Int, reason: Text }

// Why a whole file is refused.
pub type Unusable = not_text | empty | too_long | bad_rows(List<BadRow>)

// Blank rows are left out, and so are blank cells.
pub fn read_sheet(text: Str) -> Sheet {
  claim if succeeds { 1 <= result.rows.size <= 5000 }

  var reader = csv.line_reader(',')
  reader.max_row_bytes = Size.largest()
  var headings = List<Heading>(), filled = Set<Int>(), rows = List<SheetRow>(), number = 0
  lines = csv.repair(text, ',', csv.Leniency { trim_around_quotes: true }).split('\n').list()
  for at, line in lines {
    if not reader.is_mid_row() { number += 1 }
    var outcome = reader.add_line(line)
    if at == lines.size - 1 and reader.is_mid_row() { outcome = reader.end() }
    if outcome is :need_input { continue }
    if outcome is :row and reader.row.all(is_blank) { continue }
    if headings.is_empty() {
      if outcome is :invalid(kind) { fail bad_heading(number, describe(kind)) }
      headings = headings_in(reader.row, number)
      continue
    }

    content = if outcome is :invalid(kind) {
      Content.unreadable(describe(kind))
    } else {
      for place, cell in reader.row {
        if not is_blank(cell) { filled.add(place + 1) }
      }

      content_of(reader.row, headings)
    }

    // A bank may name the account on every line, even one that has no entry.
    if content is :cells(cells) and cells.all((column, _) => column == :account) { continue }
    if rows.size == max_rows { fail Unusable.too_long }
    rows.push(SheetRow { number, content })
  }

  if rows.is_empty() { fail Unusable.empty }
  Sheet { rows, ignored: headings.filter(it => it.column is none and filled.has(it.number)) }
}

fn is_blank(cell: Str) -> Bool { unicode.trim(cell).is_empty() }

fn describe(kind: csv.ErrorKind) -> Str {
  match kind {
    :unclosed_quote => "It has a quotation mark that's never closed."
    :bare_quote | :text_after_quote => "It has a quotation mark in the middle of a cell."
    else => "It can't be read as comma-separated values."
  }
}

fn bad_heading(number: Int, reason: Str) -> Unusable { :bad_rows([BadRow { number, reason }]) }

// These columns also go by the forms' own words.
table other_name(column: Column) -> Str? {
  :settled => "settlement date"
  :account => "custody account"
  else     => none
}

fn headings_in(row: [Text], number: Int) -> List<Heading> {
  names = row.map(cell => unicode.trim(cell).lower_ascii())
  columns =
    names.map(name => Column.all.first_where(it => it.name == name or other_name(it) == name))
  if Column.all.first_where(column => columns.count(it => it == column) > 1) is some(repeated) {
    why: Text = if other_name(repeated) is some(other) and names.has(other) {
      ", since “{other}” is the same column"
    } else {
      ""
    }

    fail bad_heading(number, "The heading has “{repeated.name}” more than once{why}.")
  }

  missing = columns_of_every_row.filter(column => not columns.has(column))
  if not missing.is_empty() {
    lacking = missing.map(column => "“{column.name}”").join(", ")
    fail bad_heading(number, "The heading lacks {lacking}. Are its columns separated by commas?")
  }

  List.filled_by(row.size, at => Heading {
    number: at + 1,
    text: unicode.trim(row[at]),
    column: columns[at],
  })
}

fn content_of(row: [Text], headings: [Heading]) -> Content {
  var cells = Map<Column, Text>()
  for at, cell in row {
    if is_blank(cell) { continue }

    // A comma in a last cell such as 1,008.00 would otherwise leave a 1 that looks right.
    if at >= headings.size { return :unreadable("It has more cells than the heading.") }
    if headings[at].column is some(column) { cells[column] = unicode.trim(cell) }
  }

  :cells(cells)
}
