// Numbers as cells of a CSV file.

part of doubledouble

// A cell holds the text of "{x}", and may be spelled in any way that an F64's cell may.
//
// Left to FromText, csv would refuse 1.989e+30, as an exact number that a spreadsheet has rounded.
pub DoubleDouble is csv.Csv {
  fn put_to(self, edit out: csv.Out, _: format.Levels) { out.put_digits("{self}") }

  fn get_from<I: Reader of csv.In>(edit input: I, _: format.Levels) -> DoubleDouble? {
    // This checks the cell against the file's decimal mark, so a comma can only be that mark.
    _ = try input.float()
    cell = try input.text()
    input.read_or_unfit(DoubleDouble.read_saved(cell.trim().replace(",", ".")), "must be a number")
  }
}

// A SavedNumber's cell is a DoubleDouble's, for the same reason.
pub SavedNumber is csv.Csv {
  fn put_to(self, edit out: csv.Out, _: format.Levels) { out.put_digits("{self}") }

  fn get_from<I: Reader of csv.In>(edit input: I, depth: format.Levels) -> SavedNumber? {
    SavedNumber { number: try csv.Csv.get_from<DoubleDouble, I>(edit input, depth) }
  }
}
