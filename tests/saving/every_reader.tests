// What every reader promises, under each of its settings. Each is given the same text for a float
// and for a double-double.
import cli { Cli }
import csv { Csv }
import doubledouble { DoubleDouble }
import json { Json }
import random
import ../samples { draw_any, is_same, number }
import ./records { One }

type Reader =
  | json
  | untrusted_json
  | strict_json
  | untrusted_strict_json
  | parsed_json
  | untrusted_parsed_json
  | untrusted_tree
  | saved_json
  | command
  | csv

fn Reader.read<T: Json + Cli + Csv + Owned + Copy>(self, text: Str) -> T? {
  message = json.object().put("x", text).finish()
  some(match self {
    :json => json.decode<T>(message)
    :untrusted_json => json.decode<T>(message, accepts_non_finite: false)
    :strict_json => json.decode_strict<T>(message)
    :untrusted_strict_json => json.decode_strict<T>(message, accepts_non_finite: false)
    :parsed_json => json.parse(message).root().decode<T>()
    :untrusted_parsed_json => json.parse(message).root().decode<T>(accepts_non_finite: false)
    :untrusted_tree => json.parse(message).tree().root().decode<T>(accepts_non_finite: false)
    :saved_json => json.decode_saved<T>(message)
    :command => cli.parse<T>("tool", ["--x={text}"])
    :csv => csv.decode<T>("x\n{text}\n", ',')[0]
  }) catch _ {
    none
  }
}

// Returns the word with every mix of capitals and small letters.
fn in_any_case(word: Str) -> List<Text> {
  if word.is_empty() { return [""] }
  in_any_case(word[1..]).flat_map(rest => [word[..1] + rest, word[..1].upper_ascii() + rest].list())
}

test "each reader takes or refuses NaN and the infinities as it does for a float" {
  reader = each(Reader.all)
  for word in ["nan", "inf", "infinity"].flat_map(in_any_case) {
    for text in ["{word}", "+{word}", "-{word}", " {word}", "{word} "] {
      match (reader.read<One<F64>>(text), reader.read<One<DoubleDouble>>(text)) {
        (some(float), some(one)) => expect is_same(one.x, number(float.x))
        (float, one) => expect float is none and one is none
      }
    }
  }
}

test "each reader keeps all the digits of a finite number, and the sign of a zero" (seed: u64) {
  var rng = random.new(seed)
  for x in [draw_any(edit rng), number(0.0), number(-0.0)] {
    for reader in Reader.all {
      expect reader.read<One<DoubleDouble>>("{x}") is some(one) and is_same(one.x, x)
    }

    unquoted = "\{\"x\":{x}}"
    expect is_same(json.decode<One<DoubleDouble>>(unquoted, accepts_non_finite: false).x, x)
  }
}
