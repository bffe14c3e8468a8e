const heading = "type,company,country,date"

fn summary(text: Str) -> List<Text> {
  read_sheet(text).rows.map(row => match row.content {
    :cells(cells) => "{row.number}: {cells.map((column, cell) => "{column.name}={cell}").join(" ")}"
    :unreadable(reason) => "{row.number}: {reason}"
  })
}

test "columns are found in any order and case, and other columns and spaces are ignored" {
  (start, end) = (each("", "\u{feff}"), each("\n", "\r\n", "\r"))
  lines = [
    `"Date", Note ,COUNTRY,note, company ,,Type`,
    ` 1 ,a,2,b, "Norn ""Mills"", Ltd" ,c,` + "\u{a0}3",
  ]
  text = start + lines.join(end) + each("", end)
  expect summary(text) == [`2: date=1 country=2 company=Norn "Mills", Ltd type=3`]
}

test "rows are numbered as in a spreadsheet, and blank ones are ignored" {
  end = each("\n", "\r\n")
  lines = ["", ",,", "{heading},note", `a,,,,"two`, "", `lines"`, "", " , ,,,,,", ",,,,total", "b"]
  expect summary(lines.join(end)) == ["4: type=a", "8: type=b"]
}

test "a row with only an account is ignored" {
  expect summary("{heading},Account\n,,,,North 1\na,,,, North 1") == ["3: type=a account=North 1"]
}

test "a row that can't be read doesn't hide those after it" {
  lines = [heading, `a,5" pipe`, "b,,,,,", `"c"d`, "e,,,1,000", "f", `g,"open`, "h"]
  expect summary(lines.join("\n") + each("", "\n")) == [
    "2: It has a quotation mark in the middle of a cell.",
    "3: type=b",
    "4: It has a quotation mark in the middle of a cell.",
    "5: It has more cells than the heading.",
    "6: type=f",
    "7: It has a quotation mark that's never closed.",
  ]
}

test "a file with no rows is refused" {
  expect read_sheet(
    each("", "\u{feff}", " \n,,\n", heading, "{heading}\r\n,,,\r\n")
  ) fails Unusable.empty
}

test "a heading is refused if it repeats a column, lacks one or can't be read" {
  (first, reason) = each(
    ("{heading},Gross, gross", "The heading has “gross” more than once."),
    ("{heading},account,Account", "The heading has “account” more than once."),
    (
      "type,company,shares",
      "The heading lacks “country”, “date”. Are its columns separated by commas?",
    ),
    (`"type,company,country,date`, "It has a quotation mark that's never closed."),
  )
  _ = read_sheet("\n{first}\na,b,c") catch refusal {
    expect refusal == :bad_rows([BadRow { number: 2, reason }])
    return
  }

  panic("the file was accepted")
}

test "5,000 rows are read, however many blank ones there are, and 5,001 are refused" {
  text = heading + "\na\n,,,".repeat(5000)
  expect read_sheet(text).rows.size == 5000
  expect read_sheet("{text}\nb") fails Unusable.too_long
}
