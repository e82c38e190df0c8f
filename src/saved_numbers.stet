// Numbers as bytes, and in a store.

part of doubledouble

// A number that every reader takes as its text, even if that's NaN or an infinity.
pub data SavedNumber { number: DoubleDouble }

pub SavedNumber is Shown, FromText {
  is_number = true
  misfit = DoubleDouble.misfit

  fn text(self) -> Text { "{@number}" }

  fn read(text: Str) -> SavedNumber? { SavedNumber { number: try DoubleDouble.read_saved(text) } }
}

// Bytes would be just the same without this line, and would be read by `read_saved`. But Stet
// compares a user's saved types by `read`. That took NaN in earlier versions, so it would report
// that their data is lost, with no way for them to vouch for it.
pub DoubleDouble is StandIn {
  fn stand_in(self) -> SavedNumber { SavedNumber { number: self } }

  fn from_stand_in(take saved: SavedNumber) -> DoubleDouble? { saved.number }
}
