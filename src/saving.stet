// Saving numbers, and reading them from files, messages and options. Every format holds the text
// of "{x}", so the formats only differ in how they're read. Totals are saved in totals.stet.
//
// **Why there are two types.** A DoubleDouble takes or refuses NaN and the infinities as an F64
// does, which in JSON depends on the reader's settings. That takes a reader that's written by hand,
// and Stet then can't put the type in an untagged variant, or leave it out as a default. A
// SavedNumber is read as plain text, so it can do those, but it takes NaN under every setting.
//
// **Which format goes by which reader.** `read` refuses NaN and the infinities, and `read_saved`
// takes them.
//
//     Format                               A DoubleDouble                 A SavedNumber
//     Option, query, form, header or path  read                           read_saved
//     Bytes or a store                     read_saved, as a SavedNumber   read_saved
//     SQL row                              read_saved                     read_saved
//     JSON                                 from_json                      read_saved
//     CSV                                  as a float, then read_saved    as a DoubleDouble
//
// **Before you edit this.** A user's saved/ has a copy of this code, and of all that it calls. A
// comment can change, and a declaration can move to another part of this module. But any other
// edit may make them run `stet accept`, and then needs a step in UPGRADING.md.

part of doubledouble

// Text

// "{x}" has as many digits as it takes for `parse` to give x back, in the style of an F64. That's
// usually 31 to 34, but a number that's exactly a float, or has a very small correction, can take
// hundreds. For a fixed number of digits, use `to_scientific` or `to_fixed`.
//
// JSON and other formats hold the same text. So a negative zero is written as -0, though an F64
// prints it as 0.
pub DoubleDouble is Shown, FromText {
  is_number = true
  misfit = "must be a decimal number"

  // This belongs in printing.stet, but parting Shown from FromText makes users run `stet accept`.
  fn text(self) -> Text {
    if not @is_finite() { return "{@high}" }
    if @high == 0.0 {
      return if @has_minus_sign() { "-0" } else { "0" }
    }

    (digits, exponent) = digits_that_read_back(self)
    @sign_text() + in_float_style(digits, exponent)
  }

  // Options, queries, forms, headers and paths are read by this. They refuse NaN and the infinities
  // for a float, so it does too.
  fn read(text: Str) -> DoubleDouble? {
    DoubleDouble.parse(text) catch _ { return none }
  }

  // Reads back all that `text` writes, including "NaN", "Infinity" and "-Infinity".
  fn read_saved(text: Str) -> DoubleDouble? {
    if text.to_inf_or_nan() is some(x) { return DoubleDouble.from_float(x) }
    DoubleDouble.read(text)
  }
}

// A number that every reader takes as its text, even if that's NaN or an infinity.
pub data SavedNumber { number: DoubleDouble }

pub SavedNumber is Shown, FromText {
  is_number = true
  misfit = DoubleDouble.misfit

  fn text(self) -> Text { "{@number}" }

  fn read(text: Str) -> SavedNumber? { SavedNumber { number: try DoubleDouble.read_saved(text) } }
}

// Bytes and stores

// Bytes would be just the same without this line, and would be read by `read_saved`. But Stet
// compares a user's saved types by `read`. That took NaN in earlier versions, so it would report
// that their data is lost, with no way for them to vouch for it.
pub DoubleDouble is StandIn {
  fn stand_in(self) -> SavedNumber { SavedNumber { number: self } }

  fn from_stand_in(take saved: SavedNumber) -> DoubleDouble? { saved.number }
}

// JSON

// A value is the text of "{x}" in quotes, and a finite one is read without them too.
//
// Left to FromText, NaN and the infinities would be read under every setting, or under none.
pub DoubleDouble is Json {
  // With `out.put_digits`, Stet can't compile its copy of this line in a user's saved/.
  fn put_to(self, edit out: json.Out, _: format.Levels) { Writer.put_digits(edit out, "{self}") }

  fn get_from<I: Reader of json.In>(edit input: I, _: format.Levels) -> DoubleDouble? {
    input.own(from_json)
  }
}

fn from_json(edit input: json.In) -> DoubleDouble? {
  // This copies any unknown names that the reader is tracking. But it has no other way to look
  // ahead, and trying `float` first would round "0.1" wherever a float may be in quotes.
  start = input
  text = try input.digits()
  if text.to_inf_or_nan() is none {
    return input.read_or_unfit(DoubleDouble.read(text), DoubleDouble.misfit)
  }

  // A reader doesn't tell its settings, so it goes back, and takes or refuses this as a float.
  input = start
  DoubleDouble.from_float(try input.float())
}

// CSV

// A cell holds the text of "{x}", and may be spelled in any way that an F64's cell may.
//
// Left to FromText, csv would refuse 1.989e+30, as an exact number that a spreadsheet has rounded.
pub DoubleDouble is csv.Csv {
  fn put_to(self, edit out: csv.Out, _: format.Levels) { out.put_digits("{self}") }

  fn get_from<I: Reader of csv.In>(edit input: I, _: format.Levels) -> DoubleDouble? {
    // csv stays on a cell until the record asks for its next field, so both calls read the same
    // one. The first checks it against the file's decimal mark, so a comma can only be that mark.
    // The second has the digits that the float lost.
    _ = try input.float()
    cell = try input.text()
    input.read_or_unfit(DoubleDouble.read_saved(cell.trim().replace(",", ".")), "must be a number")
  }
}

// A SavedNumber's cell is a DoubleDouble's, for the same reason.
pub SavedNumber is csv.Csv {
  fn put_to(self, edit out: csv.Out, _: format.Levels) { out.put_digits("{self}") }

  fn get_from<I: Reader of csv.In>(edit input: I, depth: format.Levels) -> SavedNumber? {
    SavedNumber { number: try csv.Csv.get_from<DoubleDouble, I>(edit input, depth) }
  }
}
