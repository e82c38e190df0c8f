// Numbers that were saved in an SQL row.
import doubledouble { DoubleDouble, SavedNumber, pi }
import sql { Row }
import ../samples { is_same, landmarks, largest, number }
import ./records { One }

// A row of one text column.
type TextRow { column: Text }

TextRow is sql.RowReader {
  fn text(edit self) -> Text? { @column }
  fn has_more_columns(self) -> Bool { false }
  fn begin_field(edit self) -> Bool { true }
  fn end_field(edit self) {}
  fn is_null(edit self) -> Bool { false }
  fn bool(edit self) -> Bool? { none }
  fn int(edit self) -> Int? { none }
  fn float(edit self) -> F64? { none }
  fn f32(edit self) -> F32? { none }
  fn units(edit self, _places: Int) -> Int? { none }
  fn time(edit self) -> Int? { none }
  fn duration(edit self) -> Int? { none }
  fn bytes(edit self) -> List<u8>? { none }
  fn case(edit self, _names: [Str]) -> Int? { none }
  fn begin_list(edit self) -> Int? { none }
  fn end_list(edit self) {}
  fn item_is_repeated(edit self) {}
}

test "a row reads back zeros, infinities, NaN and large numbers, into either kind of field" {
  for x in landmarks.map(number) + [pi, largest] {
    var row = TextRow { column: "{x}" }
    expect One<DoubleDouble>.from_row(edit row) is some(reading) and is_same(reading.x, x)
    expect One<SavedNumber>.from_row(edit row) is some(saved) and is_same(saved.x.number, x)
  }
}
