// Numbers as values in JSON.

part of doubledouble

// A value is the text of "{x}" in quotes, and a finite one is read without them too.
//
// Left to FromText, NaN and the infinities would be read under every setting, or under none.
pub DoubleDouble is Json {
  // With `out.put_digits`, Stet can't compile its copy of this line in a user's saved/.
  fn put_to(self, edit out: json.Out, _: format.Levels) { Writer.put_digits(edit out, "{self}") }

  fn get_from<I: Reader of json.In>(edit input: I, _: format.Levels) -> DoubleDouble? {
    input.own(from_json)
  }
}

fn from_json(edit input: json.In) -> DoubleDouble? {
  // This copies any unknown names that the reader is tracking. But it has no other way to look
  // ahead, and trying `float` first would round "0.1" wherever a float may be in quotes.
  start = input
  text = try input.digits()
  if text.to_inf_or_nan() is none {
    return input.read_or_unfit(DoubleDouble.read(text), DoubleDouble.misfit)
  }

  // A reader doesn't tell its settings, so it goes back, and takes or refuses this as a float.
  input = start
  DoubleDouble.from_float(try input.float())
}
