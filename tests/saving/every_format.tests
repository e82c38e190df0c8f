// What JSON, bytes and CSV all promise: a number that's saved reads back as the same number.
import bytes { Bytes }
import csv { Csv, DecimalMark, RecordOptions, Separator }
import doubledouble { DoubleDouble, SavedNumber, one, zero }
import json { Json }
import random
import ../samples { draw_any, is_same, landmarks, largest, number }

data Row<T: Owned> { first: T, absent: T?, last: T? }

Row<T: Json> is Json
Row<T: Bytes<For>> is Bytes
Row<T: Csv> is Csv

// JSON, bytes, and each CSV writer with each decimal mark.
type Way = json | bytes | csv(DecimalMark) | csv_for_people(DecimalMark)

const ways: List<Way> = [
  :json,
  :bytes,
  :csv(:point),
  :csv(:comma),
  :csv_for_people(:point),
  :csv_for_people(:comma),
]

fn Way.save<T: Json + Bytes<bytes.Anywhere> + Csv>(self, record: T) -> List<u8> {
  match self {
    :json => json.encode(record).into_bytes()
    :bytes => bytes.encode(record)
    :csv(mark) => as_csv(record, csv.Writer.for_programs(separator_for(mark)), mark)
    :csv_for_people(mark) => as_csv(record, csv.Writer.for_people(separator_for(mark)), mark)
  }
}

fn Way.load<T: Json + Bytes<bytes.Anywhere> + Csv + Owned + Copy>(self, file: [u8]) -> T {
  match self {
    :json => json.decode<T>(file)
    :bytes => bytes.try_decode<T>(file) else panic("the bytes were refused")
    :csv(mark) | :csv_for_people(mark) => {
      options = RecordOptions { decimal_mark: mark, unescape_formulas: true }
      csv.decode<T>(file.utf8_lossy(), separator_for(mark), options)[0]
    }
  }
}

fn as_csv<T: Csv>(record: T, take sheet: csv.Writer, mark: DecimalMark) -> List<u8> {
  sheet.use_decimal_mark(mark)
  sheet.write_header<T>()
  sheet.write_record(record)
  sheet.take_text().into_bytes()
}

fn separator_for(mark: DecimalMark) -> Separator {
  if mark is :comma { ';' } else { ',' }
}

// Both kinds of field write the same file, and both read it back. So a field can be changed from
// one to the other.
fn expect_read_back(x: DoubleDouble) {
  for way in ways {
    file = way.save(Row { first: x, absent: none, last: x.neg() })
    expect file == way.save(Row {
      first: SavedNumber { number: x },
      absent: none,
      last: SavedNumber { number: x.neg() },
    })

    row = way.load<Row<DoubleDouble>>(file)
    expect is_same(row.first, x) and row.absent is none
    expect row.last is some(last) and is_same(last, x.neg())

    saved = way.load<Row<SavedNumber>>(file)
    expect is_same(saved.first.number, x) and saved.absent is none
    expect saved.last is some(last) and is_same(last.number, x.neg())
  }
}

test "each format reads back a number of any size" (seed: u64) {
  var rng = random.new(seed)
  for _ in 0..5 { expect_read_back(draw_any(edit rng)) }
}

test "each format reads back zeros, infinities, NaN and the ends of the range" {
  for x in landmarks.map(number) + [largest, number(5e-324)] { expect_read_back(x) }
}

// The old bytes below were saved with these names.
data Point { name: Text, y: DoubleDouble }

Point is Json, Bytes, Csv

// Two answers that tell the zeros apart.
fn angle_and_reciprocal(point: Point) -> Text {
  "{point.y.atan2(one.neg()).to_fixed(5)} {one.div(point.y)}"
}

test "a saved zero keeps its sign" {
  (y, answers) = each((zero.mul_float(-9.81), "-3.14159 -Infinity"), (zero, "3.14159 Infinity"))
  for way in ways {
    expect angle_and_reciprocal(way.load<Point>(way.save(Point { name: "a", y }))) == answers
  }
}

test "a 0 that an earlier version saved, for either zero, loads as a positive zero" {
  points = [
    json.decode<Point>(`{"name":"a","y":"0"}`),
    bytes.try_decode<Point>([130, 223, 48, 248, 178, 65, 97, 65, 48]) else panic("refused"),
    csv.decode<Point>("name,y\r\na,0\r\n", ',')[0],
  ]

  for point in points { expect angle_and_reciprocal(point) == "3.14159 Infinity" }
}
