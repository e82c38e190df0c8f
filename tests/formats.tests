// Saving numbers and reading them back.
import bytes { Bytes }
import csv { Csv, DecimalMark, RecordOptions, Separator }
import doubledouble { DoubleDouble }
import json { Json }
import random
import ./samples { draw_any, landmarks, largest, number }

data Star { name: Text, mass: DoubleDouble }

Star is Csv

test "the Sun's mass is read back from CSV" {
  sun = Star { name: "Sun", mass: DoubleDouble.parse("1.989e30") }
  var sheet = csv.Writer.for_programs(',')
  sheet.write_header<Star>()
  sheet.write_record(sun)
  text = sheet.take_text()
  expect text == "name,mass\r\nSun,1.989e+30\r\n"
  expect csv.decode<Star>(text, ',') == [sun]
}

data Row { first: DoubleDouble, absent: DoubleDouble?, last: DoubleDouble? }

Row is Json, Bytes, Csv

fn through_csv(row: Row, take sheet: csv.Writer, separator: Separator, mark: DecimalMark) -> Row {
  sheet.use_decimal_mark(mark)
  sheet.write_header<Row>()
  sheet.write_record(row)
  options = RecordOptions { decimal_mark: mark, unescape_formulas: true }
  csv.decode<Row>(sheet.take_text(), separator, options)[0]
}

fn expect_read_back(x: DoubleDouble) {
  row = Row { first: x, absent: none, last: x.neg() }
  copies = [
    json.decode<Row>(json.encode(row)),
    bytes.try_decode<Row>(bytes.encode(row)) else panic("the bytes of {x} were refused"),
    through_csv(row, csv.Writer.for_programs(','), ',', :point),
    through_csv(row, csv.Writer.for_programs(';'), ';', :comma),
    through_csv(row, csv.Writer.for_people(','), ',', :point),
    through_csv(row, csv.Writer.for_people(';'), ';', :comma),
  ]

  for copied in copies {
    expect if x.is_nan() { "{copied}" == "{row}" } else { copied == row }
  }
}

test "each format reads back a number of any size" (seed: u64) {
  var rng = random.new(seed)
  for _ in 0..5 { expect_read_back(draw_any(edit rng)) }
}

test "each format reads back zeros, infinities, NaN and the ends of the range" {
  for x in landmarks.map(number) + [largest, number(5e-324)] { expect_read_back(x) }
}

data FloatStar { name: Text, mass: F64 }

FloatStar is Csv

const cells: List<Text> = [
  "", "ten", " 1.5\t", "1,5", "1.500", "1,500", "1.500,5", "1,500.5", "+.5", "007", "-INF",
  "1e-999", "1e999", "1.5e-5", "1e5", "6.02E+23", "6,02e23",
]

test "a CSV cell is read or refused as it is for a float" {
  separator: Separator = each(',', ';')
  mark: DecimalMark? = each(none, DecimalMark.point, DecimalMark.comma)
  options = RecordOptions { decimal_mark: mark }
  text = "name{Char(separator)}mass\nSun{Char(separator)}\"{each(cells)}\"\n"
  floats = csv.decode<FloatStar>(text, separator, options) catch csv.RecordError(_) {
    expect csv.decode<Star>(text, separator, options) fails csv.RecordError { column: "mass", .. }
    return
  }

  expect csv.decode<Star>(text, separator, options)[0].mass.to_float() == floats[0].mass
}
