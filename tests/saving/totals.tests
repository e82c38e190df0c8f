// Saving totals and loading them.
import bytes { Bytes }
import doubledouble { Total, max_terms }
import json { Json }
import random
import ../exact_sums { draw_factors, draw_terms }
import ../samples { infinity, is_same, landmarks, largest, number }

data Checkpoint { step: Int, total: Total }

Checkpoint is Json, Bytes

type Format = as_json | as_bytes

fn saved_and_loaded(total: Total, format: Format) -> Total {
  saved = Checkpoint { step: 1, total }
  loaded = match format {
    :as_json => json.try_decode<Checkpoint>(json.encode(saved))
    :as_bytes => bytes.try_decode<Checkpoint>(bytes.encode(saved))
  }

  loaded?.total else panic("the total was refused")
}

test "a total that's too large is saved, and comes back into range" {
  var total = Total.new(), second = Total.new()
  for x in [1e308, 1e308, 1e20, 1.0, 1e-20] { total.add(x) }
  expect total.value() == infinity
  total = saved_and_loaded(total, each(Format.all))
  total.add_product(-2.0, 1e308)
  expect "{total.value()}" == "100000000000000000001"
  second.add(-1e20)
  second.add(-1.0)
  total.add_total(second)
  expect total.value() == number(1e-20)
}

test "saving after each term changes no answer" (seed: u64, format: Format) {
  var rng = random.new(seed), kept = Total.new(), saved = Total.new()
  for (x, y) in draw_factors(edit rng) {
    saved = saved_and_loaded(saved, format)
    kept.add_product(x, y)
    saved.add_product(x, y)
    expect is_same(saved.value(), kept.value())
  }
}

test "a saved total remembers whether it's empty, -0, infinite or NaN" {
  format = each(Format.all)
  for later in landmarks {
    var empty = saved_and_loaded(Total.new(), format)
    empty.add(later)
    expect is_same(empty.value(), number(later))
    for first in landmarks {
      var total = Total.new()
      total.add(first)
      total = saved_and_loaded(total, format)
      total.add(later)
      expect is_same(total.value(), number(first + later))
    }
  }
}

test "a total of the largest products is saved at any count, and past the limit" {
  format = each(Format.all)
  var total = Total.new()
  total.add_product(largest, largest)
  for doublings in 0..62 {
    total = saved_and_loaded(total, format)
    expect if 1 << doublings <= max_terms {
      total.value() == infinity
    } else {
      total.value().is_nan()
    }

    total.add_total(total)
  }
}

// Returns the JSON of a total whose limb 33 is `limb`. That one counts units of 2^-36.
fn written(terms: Str, kind: Str, limb: Str, limb_count: Int = 66) -> Text {
  limbs = List.filled_by(limb_count, i => if i == 33 { "\"{limb}\"" } else { "\"0\"" })
  "\{\"terms\":{terms},\"kind\":\"{kind}\",\"finite_sum\":\{\"limbs\":[{limbs.join(",")}]}}"
}

test "a total's JSON stays as it is" {
  var total = Total.new()
  total.add(2.0)
  total.add(-0.5)
  text = written("2", "finite", "103079215104")
  expect json.encode(total) == text and json.decode<Total>(text).value() == number(1.5)
}

const malformed: List<Text> = [
  "",
  "null",
  "\{}",
  "[]",
  "1.5",
  `{"terms":1,"kind":"finite"}`,
  written("-1", "finite", "0"),
  written("1.5", "finite", "0"),
  written("{max_terms + 1}", "finite", "0"),
  written("1", "huge", "0"),
  written("0", "finite", "0"),
  written("0", "empty", "1"),
  written("1", "empty", "0"),
  written("1", "negative_zero", "1"),
  written("1", "finite", "ten"),
  written("1", "finite", "{(i128(1) << 67) + 1}"),
  written("{max_terms}", "finite", "{i128.min_value()}"),
  written("{max_terms}", "nan", "{i128.max_value()}"),
  written("1", "finite", "9".repeat(5000)),
  written("1", "finite", "1", 65),
  written("1", "finite", "1", 67),
]

test "malformed JSON is refused" { expect json.try_decode<Total>(each(malformed)) is none }

test "the fullest total that loads carries on without overflowing" {
  limb = (i128(max_terms - 1) << 67) * each(1, -1)
  var total = json.decode<Total>(written("{max_terms - 1}", "finite", "{limb}"))
  total.add_product(1.0, -0.5)
  expect saved_and_loaded(total, each(Format.all)).value().high == F64(limb).ldexp(-36)
  total.add_total(total)
  expect total.value().is_nan()
}

test "bytes that are cut short are refused, and damaged ones do no harm" (seed: u64) {
  var rng = random.new(seed), total = Total.new()
  for x in draw_terms(edit rng) { total.add(x) }
  saved = bytes.encode(total)
  expect bytes.try_decode<Total>(saved[..rng.below(saved.size)]) is none
  for _ in 0..20 {
    var damaged = copy saved
    damaged[rng.below(saved.size)] = u8(rng.below(256))
    var loaded = bytes.try_decode<Total>(damaged) else continue
    loaded.add_total(loaded)
    expect is_same(saved_and_loaded(loaded, :as_bytes).value(), loaded.value())
  }
}
