// Saving numbers and reading them back.
import bytes { Bytes }
import csv { Csv, DecimalMark, RecordOptions, Separator }
import doubledouble { DoubleDouble, SavedNumber, one, zero }
import format
import json { Json }
import random
import ./samples { draw_any, is_same, landmarks, largest, number }

data Row { first: DoubleDouble, absent: DoubleDouble?, last: DoubleDouble? }
data SavedRow { first: SavedNumber, absent: SavedNumber?, last: SavedNumber? }

Row is Json, Bytes, Csv
SavedRow is Json, Bytes, Csv

// JSON, bytes, and each CSV writer with each decimal mark.
type Way = json | bytes | csv(DecimalMark) | csv_for_people(DecimalMark)

const ways: List<Way> = [
  :json,
  :bytes,
  :csv(:point),
  :csv(:comma),
  :csv_for_people(:point),
  :csv_for_people(:comma),
]

fn Way.save<T: Json + Bytes<bytes.Anywhere> + Csv>(self, record: T) -> List<u8> {
  match self {
    :json => json.encode(record).into_bytes()
    :bytes => bytes.encode(record)
    :csv(mark) => as_csv(record, csv.Writer.for_programs(separator_for(mark)), mark)
    :csv_for_people(mark) => as_csv(record, csv.Writer.for_people(separator_for(mark)), mark)
  }
}

fn Way.load<T: Json + Bytes<bytes.Anywhere> + Csv + Owned + Copy>(self, file: [u8]) -> T {
  match self {
    :json => json.decode<T>(file)
    :bytes => bytes.try_decode<T>(file) else panic("the bytes were refused")
    :csv(mark) | :csv_for_people(mark) => {
      options = RecordOptions { decimal_mark: mark, unescape_formulas: true }
      csv.decode<T>(file.utf8_lossy(), separator_for(mark), options)[0]
    }
  }
}

fn as_csv<T: Csv>(record: T, take sheet: csv.Writer, mark: DecimalMark) -> List<u8> {
  sheet.use_decimal_mark(mark)
  sheet.write_header<T>()
  sheet.write_record(record)
  sheet.take_text().into_bytes()
}

fn separator_for(mark: DecimalMark) -> Separator {
  if mark is :comma { ';' } else { ',' }
}

fn saved_and_loaded<T: Json + Bytes<bytes.Anywhere> + Csv + Owned + Copy>(record: T) -> List<T> {
  ways.map(way => way.load<T>(way.save(record)))
}

// Both kinds of field write the same file, and both read it back. So a field can be changed from
// one to the other.
fn expect_read_back(x: DoubleDouble) {
  for way in ways {
    file = way.save(Row { first: x, absent: none, last: x.neg() })
    expect file == way.save(SavedRow {
      first: SavedNumber { number: x },
      absent: none,
      last: SavedNumber { number: x.neg() },
    })

    row = way.load<Row>(file)
    expect is_same(row.first, x) and row.absent is none
    expect row.last is some(last) and is_same(last, x.neg())

    saved = way.load<SavedRow>(file)
    expect is_same(saved.first.number, x) and saved.absent is none
    expect saved.last is some(last) and is_same(last.number, x.neg())
  }
}

test "each format reads back a number of any size" (seed: u64) {
  var rng = random.new(seed)
  for _ in 0..5 { expect_read_back(draw_any(edit rng)) }
}

test "each format reads back zeros, infinities, NaN and the ends of the range" {
  for x in landmarks.map(number) + [largest, number(5e-324)] { expect_read_back(x) }
}

data Point { name: Text, y: DoubleDouble }

Point is Json, Bytes, Csv

// Two answers that tell the zeros apart.
fn angle_and_reciprocal(point: Point) -> Text {
  "{point.y.atan2(one.neg()).to_fixed(5)} {one.div(point.y)}"
}

test "a saved zero keeps its sign" {
  for point in saved_and_loaded(Point { name: "a", y: zero.mul_float(-9.81) }) {
    expect angle_and_reciprocal(point) == "-3.14159 -Infinity"
  }

  for point in saved_and_loaded(Point { name: "a", y: zero }) {
    expect angle_and_reciprocal(point) == "3.14159 Infinity"
  }
}

test "a 0 that an earlier version saved, for either zero, loads as a positive zero" {
  points = [
    json.decode<Point>(`{"name":"a","y":"0"}`),
    bytes.try_decode<Point>([130, 223, 48, 248, 178, 65, 97, 65, 48]) else panic("refused"),
    csv.decode<Point>("name,y\r\na,0\r\n", ',')[0],
  ]

  for point in points { expect angle_and_reciprocal(point) == "3.14159 Infinity" }
}

test "bytes hold a number as its text, as every earlier version's did" (seed: u64) {
  var rng = random.new(seed)
  for x in landmarks.map(number) + [draw_any(edit rng)] {
    expect bytes.encode(x) == bytes.encode("{x}")
  }
}
