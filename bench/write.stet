// Writes one of the three files that bench/load.stet is timed on.

import io
import parallel
import random { Rng }

const block_rows = 10_000

const words: List<Text> = """
  the a and it is was to of for with this that very not but I my we you great good bad order item
  arrived late early box quality price would again never always product works broke after two days
  weeks delivery please leave at door customer service recommend excellent disappointed size color
  """.words()
  .map(word => word)

const first_names: List<Text> = ["Ann", "Robert", "Mei", "Oliver", "Priya", "Tom", "Elizabeth"]
const last_names: List<Text> = ["Smith", "Okafor", "Lee", "Johnson", "Nakamura", "Rossi", "Brown"]
const accented_names: List<Text> = ["Müller", "García", "Lefèvre", "Sørensen", "Dvořák"]
const countries: List<Text> = ["US", "GB", "DE", "FR", "JP", "BR", "IN", "CA"]

table Sample   | rows: Size {
  orders       | 37_000_000
  reviews      | 4_400_000
  measurements | 13_000_000
}

fn pick(edit rng: Rng, items: [Text]) -> Str { items[rng.below(items.size)] }

fn add_quoted_words(edit out: Text, edit rng: Rng, count: Int) {
  out.add("\"{pick(edit rng, words)}")
  for _ in 1..count {
    word = pick(edit rng, words)
    match rng.below(100) {
      0..=7 => out.add(", {word}")
      8..=9 => out.add(" \"\"{word}\"\"")
      10..=11 => out.add(".\n{word}")
      else => out.add(" {word}")
    }
  }

  out.add("\"")
}

fn add_order(edit out: Text, edit rng: Rng, row: Size, rows: Size) {
  out.add("{10_000_000 + row},")
  out.add(if row == rows - 500 { "C1047X," } else { "{1 + rng.below(5_000_000)}," })
  out.add("{2015 + rng.below(12)}-{(1 + rng.below(12)).zero_pad(2)}-")
  out.add("{(1 + rng.below(28)).zero_pad(2)},")
  first = pick(edit rng, first_names)
  last = if rng.chance(0.1) { pick(edit rng, accented_names) } else { pick(edit rng, last_names) }
  out.add(if rng.chance(0.5) { "\"{last}, {first}\"," } else { "{first} {last}," })
  out.add("{rng.below(100_000).zero_pad(5)},{pick(edit rng, countries)},")
  out.add(if row == rows - 1000 { "2.5," } else { "{1 + rng.below(20)}," })
  out.add("{(rng.float() * 500.0).to_fixed(2)},")
  if rng.chance(0.4) { out.add((rng.float() * 0.5).to_fixed(2)) }
  out.add(",{rng.chance(0.5)},{(rng.float() * 180.0 - 90.0).to_fixed(6)},")
  if rng.chance(0.3) { add_quoted_words(edit out, edit rng, 1 + rng.below(30)) }
  if rng.below(10_000) == 0 { out.add(pick(edit rng, [",extra", "5\" disk"])) }
  out.add("\r\n")
}

fn add_review(edit out: Text, edit rng: Rng, row: Size) {
  out.add("{row + 1},{1 + rng.below(5)},")
  add_quoted_words(edit out, edit rng, 20 + rng.below(281))
  out.add("\n")
}

fn add_measurement(edit out: Text, edit rng: Rng, row: Size) {
  out.add("{row + 1}")
  for column in 0..20 {
    value = rng.normal() * 10.0.powi(column / 2 % 4)
    out.add(if column % 2 == 0 { ",{value.to_fixed(6)}" } else { ",{value}" })
  }

  out.add("\n")
}

fn header_of(sample: Sample) -> Text {
  match sample {
    :orders =>
      "id,customer,date,name,postal,country,quantity,price,discount,gift,latitude,comment\r\n"
    :reviews => "id,rating,text\n"
    :measurements => "id,{List.filled_by(20, k => "m{k}").join(",")}\n"
  }
}

fn block_of(sample: Sample, first: Size) -> Text {
  var out = "", rng = random.new(first)
  for row in first..min(first + block_rows, sample.rows) {
    match sample {
      :orders => add_order(edit out, edit rng, row, sample.rows)
      :reviews => add_review(edit out, edit rng, row)
      :measurements => add_measurement(edit out, edit rng, row)
    }
  }

  out
}

fn main() {
  [name, path] = Env.args() else panic("usage: write orders|reviews|measurements FILE")
  sample = Sample.from_name("{name}") else panic("there's no such sample")
  io.save_or_print("{path}", add => {
    add(header_of(sample))
    for first in 0..sample.rows by 16 * block_rows {
      for block in parallel.filled_by(16, k => block_of(sample, first + k * block_rows)) {
        add(block)
      }
    }
  })
}
