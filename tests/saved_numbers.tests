// Fields that are a SavedNumber.
import csv { Csv, RecordOptions }
import doubledouble { DoubleDouble, SavedNumber, zero }
import json { Json }
import ./samples { is_same, largest }

type Finite = SavedNumber where it.number.is_finite()

data Star is Csv, Json { name: Text, mass: SavedNumber }
data OptionalStar is Csv { name: Text, mass: SavedNumber? }
data DefaultStar is Csv { name: Text, mass: SavedNumber = SavedNumber { number: zero } }
data FiniteStar is Csv { name: Text, mass: Finite }

DefaultStar is Json { omits_defaults = true }

fn sun_in(take sheet: csv.Writer, number: DoubleDouble) -> Text {
  sheet.write_header<Star>()
  sheet.write_record(Star { name: "Sun", mass: SavedNumber { number } })
  sheet.take_text()
}

fn sun_from<T: Csv + Owned + Copy>(cell: Str) -> T {
  csv.decode<T>("name,mass\nSun,{cell}\n", ',')[0]
}

test "the Sun's mass is read back from CSV" {
  text = sun_in(csv.Writer.for_programs(','), DoubleDouble.parse("1.989e30"))
  expect text == "name,mass\r\nSun,1.989e+30\r\n"
  expect "{csv.decode<Star>(text, ',')[0].mass}" == "1.989e+30"
}

test "a large number is read back from CSV as itself" {
  texts = ["1.989e30", "1e21", "-1e300", "1.2345678901234567890123456789e25"]
  for x in texts.map(text => DoubleDouble.parse(text)) + [largest] {
    text = sun_in(csv.Writer.for_programs(','), x)
    expect is_same(csv.decode<Star>(text, ',')[0].mass.number, x)
  }
}

test "a large number is read back from a sheet for people that has a decimal comma" {
  (given, cell, printed) = each(
    ("6.02214076e23", "6,02214076e+23", "6.02214076e+23"),
    (
      "1.2345678901234567890123456789e25",
      "'1,2345678901234567890123456789e+25",
      "1.2345678901234567890123456789e+25",
    ),
  )

  var sheet = csv.Writer.for_people(';')
  sheet.use_decimal_mark(:comma)
  text = sun_in(sheet, DoubleDouble.parse(given))
  expect csv.rows(text, ';')[1] == ["Sun", cell]

  options = RecordOptions { decimal_mark: :comma, unescape_formulas: true }
  expect "{csv.decode<Star>(text, ';', options)[0].mass}" == printed
}

test "a spreadsheet's exponent is read in every kind of column" {
  (cell, printed) = each(("6.02E+23", "6.02e+23"), ("1E5", "100000"))
  expect "{sun_from<Star>(cell).mass}" == printed
  expect sun_from<OptionalStar>(cell).mass is some(mass) and "{mass}" == printed
  expect "{sun_from<DefaultStar>(cell).mass}" == printed
  expect "{sun_from<FiniteStar>(cell).mass}" == printed
}

test "a cell that isn't a number, or that overflows, is refused" {
  expect sun_from<Star>(each("ten", "1e999")) fails csv.RecordError { column: "mass", .. }
}

test "an empty cell is none in an optional column" {
  expect sun_from<OptionalStar>("").mass is none
}

test "NaN and the infinities are read from CSV, unless the column has to be finite" {
  cell = each("NaN", "Infinity", "-Infinity")
  expect "{sun_from<Star>(cell).mass}" == cell
  expect sun_from<FiniteStar>(cell) fails csv.RecordError { column: "mass", .. }
}

test "a cell of -0 keeps its sign" {
  expect "{sun_from<Star>("-0").mass}" == "-0"
  expect "{sun_from<FiniteStar>("-0").mass}" == "-0"
}

type Gain = exact(Finite) | automatic(Bool)

Gain is Json { tag = :untagged }

test "an untagged variant can hold one" { expect "{json.decode<Gain>(`"0.1"`)}" == "exact(0.1)" }

test "JSON can leave out a default one" {
  expect json.encode(DefaultStar { name: "Sun" }) == `{"name":"Sun"}`
}

data PlainStar is Json { name: Text, mass: DoubleDouble }

test "an untrusted message can hold NaN as a SavedNumber, but not as a double-double" {
  message = `{"name":"Sun","mass":"NaN"}`
  expect json.decode<Star>(message, accepts_non_finite: false).mass.number.is_nan()
  expect json.decode<PlainStar>(message, accepts_non_finite: false) fails json.Error {
    path: "mass",
    ..,
  }
}
