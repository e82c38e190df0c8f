// Saving numbers and reading them back.
import bytes { Bytes }
import csv { Csv, DecimalMark, RecordOptions, Separator }
import doubledouble { DoubleDouble, one, zero }
import format
import json { Json }
import random
import ./samples { draw_any, is_same, landmarks, largest, number }

data Star { name: Text, mass: DoubleDouble }

Star is Csv

test "the Sun's mass is read back from CSV" {
  sun = Star { name: "Sun", mass: DoubleDouble.parse("1.989e30") }
  var sheet = csv.Writer.for_programs(',')
  sheet.write_header<Star>()
  sheet.write_record(sun)
  text = sheet.take_text()
  expect text == "name,mass\r\nSun,1.989e+30\r\n"
  expect csv.decode<Star>(text, ',') == [sun]
}

data Row { first: DoubleDouble, absent: DoubleDouble?, last: DoubleDouble? }

Row is Json, Bytes, Csv

fn through_csv<T: Csv + Owned + Copy>(record: T, take sheet: csv.Writer, mark: DecimalMark) -> T {
  sheet.use_decimal_mark(mark)
  sheet.write_header<T>()
  sheet.write_record(record)
  options = RecordOptions { decimal_mark: mark, unescape_formulas: true }
  csv.decode<T>(sheet.take_text(), separator_for(mark), options)[0]
}

fn separator_for(mark: DecimalMark) -> Separator {
  if mark is :comma { ';' } else { ',' }
}

// Returns a copy from JSON, one from bytes, and one from each CSV writer with each decimal mark.
fn saved_and_loaded<T: Json + Bytes<bytes.Anywhere> + Csv + Owned + Copy>(record: T) -> List<T> {
  var copies: List<T> = [
    json.decode<T>(json.encode(record)),
    bytes.try_decode<T>(bytes.encode(record)) else panic("the bytes were refused"),
  ]

  for mark in DecimalMark.all {
    copies.push(through_csv(record, csv.Writer.for_programs(separator_for(mark)), mark))
    copies.push(through_csv(record, csv.Writer.for_people(separator_for(mark)), mark))
  }

  copies
}

fn expect_read_back(x: DoubleDouble) {
  row = Row { first: x, absent: none, last: x.neg() }
  for copied in saved_and_loaded(row) {
    expect is_same(copied.first, x) and copied.absent is none
    expect copied.last is some(last) and is_same(last, x.neg())
  }
}

test "each format reads back a number of any size" (seed: u64) {
  var rng = random.new(seed)
  for _ in 0..5 { expect_read_back(draw_any(edit rng)) }
}

test "each format reads back zeros, infinities, NaN and the ends of the range" {
  for x in landmarks.map(number) + [largest, number(5e-324)] { expect_read_back(x) }
}

data Point { name: Text, y: DoubleDouble }

Point is Json, Bytes, Csv

// Two answers that tell the zeros apart.
fn angle_and_reciprocal(point: Point) -> Text {
  "{point.y.atan2(one.neg()).to_fixed(5)} {one.div(point.y)}"
}

test "a saved zero keeps its sign" {
  for point in saved_and_loaded(Point { name: "a", y: zero.mul_float(-9.81) }) {
    expect angle_and_reciprocal(point) == "-3.14159 -Infinity"
  }

  for point in saved_and_loaded(Point { name: "a", y: zero }) {
    expect angle_and_reciprocal(point) == "3.14159 Infinity"
  }
}

test "a 0 that an earlier version saved, for either zero, loads as a positive zero" {
  points = [
    json.decode<Point>(`{"name":"a","y":"0"}`),
    bytes.try_decode<Point>([130, 223, 48, 248, 178, 65, 97, 65, 48]) else panic("refused"),
    csv.decode<Point>("name,y\r\na,0\r\n", ',')[0],
  ]

  for point in points { expect angle_and_reciprocal(point) == "3.14159 Infinity" }
}

data FloatStar { name: Text, mass: F64 }

FloatStar is Csv

const cells: List<Text> = [
  "", "ten", " 1.5\t", "1,5", "1.500", "1,500", "1.500,5", "1,500.5", "+.5", "007", "-INF",
  "1e-999", "1e999", "1.5e-5", "1e5", "6.02E+23", "6,02e23", "-0", "-0,0", "-1e-999",
]

test "a CSV cell is read or refused as it is for a float" {
  separator: Separator = each(',', ';')
  mark: DecimalMark? = each(none, DecimalMark.point, DecimalMark.comma)
  options = RecordOptions { decimal_mark: mark }
  text = "name{Char(separator)}mass\nSun{Char(separator)}\"{each(cells)}\"\n"
  floats = csv.decode<FloatStar>(text, separator, options) catch csv.RecordError(_) {
    expect csv.decode<Star>(text, separator, options) fails csv.RecordError { column: "mass", .. }
    return
  }

  expect csv.decode<Star>(text, separator, options)[0].mass.high.bits() == floats[0].mass.bits()
}

data Single is Json { x: DoubleDouble }

test "JSON holds NaN and the infinities as a float's words" {
  text = "\{\"x\":\"{each("NaN", "Infinity", "-Infinity")}\"}"
  expect json.encode(json.decode<Single>(text)) == text
}

type Tagged = single(Single) | nothing

Tagged is Json { tag = :member("kind") }

data Nested is Json {
  tagged: Tagged,
  pair: (DoubleDouble, DoubleDouble),
  rest: format.Flat<Single>,
}

test "JSON goes on from the right place after NaN or an infinity" {
  nested = json.decode<Nested>(
    `{"tagged":{"x":"NaN","kind":"single"},"x":"Infinity","pair":["-Infinity",0.1]}`
  )
  expect json.encode(nested)
    == `{"tagged":{"kind":"single","x":"NaN"},"pair":["-Infinity","0.1"],"x":"Infinity"}`
}

test "JSON says why a value isn't a number" {
  (value, reason) = each(
    (`"ten"`, "must be a decimal number"),
    (`1e999`, "must be a decimal number"),
    (`true`, "must be a string"),
  )

  _ = json.decode<Single>("\{\"x\":{value}}") catch problem {
    expect "{problem}" == "\"x\": {reason}"
    return
  }

  panic("{value} was read")
}

test "bytes hold a number as its text, as every earlier version's did" (seed: u64) {
  var rng = random.new(seed)
  for x in landmarks.map(number) + [draw_any(edit rng)] {
    expect bytes.encode(x) == bytes.encode("{x}")
  }
}

data Cell is Csv { x: DoubleDouble }

fn sheet_for_people(x: DoubleDouble) -> Text {
  var sheet = csv.Writer.for_people(',')
  sheet.write_header<Cell>()
  sheet.write_record(Cell { x })
  sheet.take_text()
}

test "a third that's written for people is marked, and is read back by removing the mark" {
  third = one.div(number(3.0))
  text = sheet_for_people(third)
  expect text == "x\r\n\"'0.333333333333333333333333333333332\"\r\n"
  expect is_same(csv.decode<Cell>(text, ',', RecordOptions { unescape_formulas: true })[0].x, third)
  expect csv.decode<Cell>(text, ',') fails csv.RecordError { column: "x", .. }
}

test "a number is marked for people if it has over 15 significant digits" {
  expect not sheet_for_people(DoubleDouble.parse("0.123456789012345")).has('\'')
  expect sheet_for_people(DoubleDouble.parse("0.1234567890123456")).has('\'')
}
