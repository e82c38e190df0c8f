// Numbers as cells of a CSV file.
import csv { Csv, DecimalMark, RecordOptions, Separator }
import doubledouble { DoubleDouble, SavedNumber, one }
import format
import random
import ../samples { is_same, largest, number }
import ./records { DefaultStar, Finite, One, Star }

fn written<T: Csv>(take sheet: csv.Writer, record: T) -> Text {
  sheet.write_header<T>()
  sheet.write_record(record)
  sheet.take_text()
}

fn sun<T: Owned>(take mass: T) -> Star<T> { Star { name: "Sun", mass } }

fn mass_from<T: Csv + Owned + Copy>(cell: Str) -> T {
  csv.decode<Star<T>>("name,mass\nSun,{cell}\n", ',')[0].mass
}

test "the Sun's mass is read back from CSV, in either kind of field" {
  mass = DoubleDouble.parse("1.989e30")
  text = written(csv.Writer.for_programs(','), sun(mass))
  expect text == "name,mass\r\nSun,1.989e+30\r\n"
  expect csv.decode<Star<DoubleDouble>>(text, ',') == [sun(mass)]

  expect written(csv.Writer.for_programs(','), sun(SavedNumber { number: mass })) == text
  expect "{csv.decode<Star<SavedNumber>>(text, ',')[0].mass}" == "1.989e+30"
}

test "a large SavedNumber is read back as itself" {
  texts = ["1.989e30", "1e21", "-1e300", "1.2345678901234567890123456789e25"]
  for x in texts.map(text => DoubleDouble.parse(text)) + [largest] {
    text = written(csv.Writer.for_programs(','), sun(SavedNumber { number: x }))
    expect is_same(csv.decode<Star<SavedNumber>>(text, ',')[0].mass.number, x)
  }
}

// Sheets for people.

fn sheet_for_people(x: DoubleDouble) -> Text { written(csv.Writer.for_people(','), One { x }) }

test "a third that's written for people is marked, and is read back by removing the mark" {
  third = one.div(number(3.0))
  text = sheet_for_people(third)
  expect text == "x\r\n\"'0.333333333333333333333333333333332\"\r\n"
  expect is_same(
    csv.decode<One<DoubleDouble>>(text, ',', RecordOptions { unescape_formulas: true })[0].x,
    third,
  )
  expect csv.decode<One<DoubleDouble>>(text, ',') fails csv.RecordError { column: "x", .. }
}

test "a number is marked for people if it has over 15 significant digits" {
  expect not sheet_for_people(DoubleDouble.parse("0.123456789012345")).has('\'')
  expect sheet_for_people(DoubleDouble.parse("0.1234567890123456")).has('\'')
}

test "a large SavedNumber is read back from a sheet for people that has a decimal comma" {
  (given, cell, printed) = each(
    ("6.02214076e23", "6,02214076e+23", "6.02214076e+23"),
    (
      "1.2345678901234567890123456789e25",
      "'1,2345678901234567890123456789e+25",
      "1.2345678901234567890123456789e+25",
    ),
  )

  var sheet = csv.Writer.for_people(';')
  sheet.use_decimal_mark(:comma)
  text = written(sheet, sun(SavedNumber { number: DoubleDouble.parse(given) }))
  expect csv.rows(text, ';')[1] == ["Sun", cell]

  options = RecordOptions { decimal_mark: :comma, unescape_formulas: true }
  expect "{csv.decode<Star<SavedNumber>>(text, ';', options)[0].mass}" == printed
}

// Which cells are read.

test "a spreadsheet's exponent is read in every kind of SavedNumber column" {
  (cell, printed) = each(("6.02E+23", "6.02e+23"), ("1E5", "100000"))
  expect "{mass_from<SavedNumber>(cell)}" == printed
  expect mass_from<SavedNumber?>(cell) is some(mass) and "{mass}" == printed
  expect "{mass_from<Finite>(cell)}" == printed
  expect "{csv.decode<DefaultStar>("name,mass\nSun,{cell}\n", ',')[0].mass}" == printed
}

test "a cell that isn't a number, or that overflows, is refused" {
  expect mass_from<SavedNumber>(each("ten", "1e999")) fails csv.RecordError { column: "mass", .. }
}

test "either kind of field says why a cell is refused" {
  (cell, why) = each(
    ("ten", "mass: must be a number, on line 2"),
    ("", "mass: is empty, but must be a number, on line 2"),
  )

  expect ("{mass_from<DoubleDouble>(cell)}" catch problem { "{problem}" }) == why
  expect ("{mass_from<SavedNumber>(cell)}" catch problem { "{problem}" }) == why
}

test "an empty cell is none in an optional column" { expect mass_from<SavedNumber?>("") is none }

test "NaN and the infinities are read, unless the column has to be finite" {
  cell = each("NaN", "Infinity", "-Infinity")
  expect "{mass_from<SavedNumber>(cell)}" == cell
  expect mass_from<Finite>(cell) fails csv.RecordError { column: "mass", .. }
}

test "a cell of -0 keeps its sign" {
  expect "{mass_from<SavedNumber>("-0")}" == "-0"
  expect "{mass_from<Finite>("-0")}" == "-0"
}

const cells: List<Text> = [
  "", "ten", " 1.5\t", "1,5", "1.500", "1,500", "1.500,5", "1,500.5", "+.5", "007", "-INF",
  "1e-999", "1e999", "1.5e-5", "1e5", "6.02E+23", "6,02e23", "-0", "-0,0", "-1e-999",
]

test "a CSV cell is read or refused as it is for a float" {
  separator: Separator = each(',', ';')
  mark: DecimalMark? = each(none, DecimalMark.point, DecimalMark.comma)
  options = RecordOptions { decimal_mark: mark }
  text = "name{Char(separator)}mass\nSun{Char(separator)}\"{each(cells)}\"\n"
  floats = csv.decode<Star<F64>>(text, separator, options) catch csv.RecordError(_) {
    expect csv.decode<Star<DoubleDouble>>(text, separator, options) fails csv.RecordError {
      column: "mass",
      ..,
    }

    return
  }

  expect csv.decode<Star<DoubleDouble>>(text, separator, options)[0].mass.high.bits()
    == floats[0].mass.bits()
}

// A record that takes the columns that it doesn't name, and reads their cells as a T.
data Others<T: Owned> { name: Text, others: format.Flat<Map<Text, T>> }

Others<T: Csv> is Csv

// Returns what each kind of column makes of a sheet, which is the text of its numbers, or
// "refused".
fn readings<T: Csv + Shown + Owned + Copy>(
  text: Str,
  separator: Separator,
  options: RecordOptions,
) -> List<Text> {
  [
    "{csv.decode<Star<T>>(text, separator, options).map(row => row.mass)}" catch _ { "refused" },
    "{csv.decode<Star<T?>>(text, separator, options)}" catch _ { "refused" },
    "{csv.decode<Others<T>>(text, separator, options)}" catch _ { "refused" },
  ]
}

// Tries each cell under every setting.
fn expect_same_readings(some_cells: [Text]) {
  separator: Separator = each(',', ';')
  options = RecordOptions {
    decimal_mark: each(none, DecimalMark.point, DecimalMark.comma),
    trim_cells: each(false, true),
    unescape_formulas: each(false, true),
  }

  for cell in some_cells {
    text = "name{Char(separator)}mass\nSun{Char(separator)}\"{cell}\"\n"
    expect readings<SavedNumber>(text, separator, options)
      == readings<DoubleDouble>(text, separator, options)
  }
}

test "a SavedNumber reads or refuses an odd cell as a double-double does" {
  expect_same_readings(cells)
}

// A cell is drawn by taking one part from each of these lists.
const parts_of_a_cell: List<List<Text>> = [
  ["", "", "", "", " ", "'"],
  ["", "", "-", "+"],
  ["", "0", "1", "007", "602", "12345678901234567890123", "NaN", "inf", "Infinity"],
  ["", "", ".", ",", ".5", ",5", ".500", ",500", ".500,5", ".3333333333333333333333333333333"],
  ["", "", "", "e5", "E+23", "e+308", "e-7", "E-320", "e999", "e-999", "e"],
  ["", "", "", "", "\t", "x"],
]

test "a SavedNumber reads or refuses any cell as a double-double does" (seed: u64) {
  var rng = random.new(seed)
  expect_same_readings(List.filled_by(20, _ => {
    parts_of_a_cell.map(parts => parts[rng.below(parts.size)]).join("")
  }))
}
