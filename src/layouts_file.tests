import random { Rng }
import ./wide_worlds

const example: Str = embed "../examples/station.layouts"
const costs = "switch cost 1\ngap cost 2 per-byte 3\n"

// The mistake in these lines, which follow two lines of costs.
fn mistake_in(lines: [Str]) -> Text {
  _ = parse(costs + lines.join("\n")) catch e { return "{e.line else 0}: {e.message}" }
  "none"
}

fn mistake_in_rule(rule: Str) -> Text { mistake_in(["reading t decimals 1", rule]) }
fn mistake_in_part(part: Str) -> Text { mistake_in(["reading t", "layout a big-endian", part]) }

test "the example's costs, rules and fields are read as they're written" {
  parsed = parse(example)
  expect (parsed.switch_cost, parsed.gap_cost, parsed.gap_byte_cost) == (60, 40, 2)
  expect parsed.date_reading == 0
  expect parsed.layouts.map(layout => "{layout.name} {layout.size}") == ["v1 12", "v2 12", "v3 14"]
  expect parsed.readings[1].rules
    == [Rule { kind: :rises, limits: Limits { low: 1, high: 3 }, cost: 15, line: 9 }]
  expect parsed.readings[2] == Reading {
    name: "temperature",
    decimals: 2,
    rules: [
      Rule { kind: :usually, limits: Limits { low: -2500, high: 5000 }, cost: 8, line: 11 },
      Rule { kind: :drifts, limits: Limits { low: -200, high: 200 }, cost: 6, line: 12 },
    ],
  }

  hard = Limits { low: 0, high: 220 }
  stored = Field { first_bit: 64, width: 8, is_signed: false, order: :big, hard }
  expect parsed.layouts[1].sources[2]
    == Source { field: stored, scale: 50, offset: -4000, wraps: false }
  expect parsed.layouts[2].limited_fields.map(each => each.first_bit) == [0, 72, 88]
}

test "rules keep their order, their lines and their kinds, even if their limits are the same" {
  rules = "drifts 0 cost 1\n\nusually 0 cost 1\ndate by t\nrises 0 cost 1"
  parsed = parse(costs + "reading t\n{rules}\nlayout a big-endian\nfield t u8")
  expect parsed.readings[0].rules.map(rule => "{rule.line} {rule.kind.name}")
    == ["4 drifts", "6 usually", "8 rises"]
}

test "a field with no scale counts whole units" {
  parsed = parse(costs + "reading t decimals 3\nlayout a little-endian\nfield t i8 wraps")
  expect parsed.layouts[0].sources[0] is some(Source { scale: 1000, offset: 0, wraps: true, .. })
}

test "a cost or a count may be written in hex" {
  parsed = parse("switch cost 0x10\ngap cost 2 per-byte 3\nlayout a big-endian\nskip 0x200 bytes")
  expect parsed.switch_cost == 16 and parsed.layouts[0].size == 512
}

test "mistakes in the whole file" {
  expect parse("") fails Mistake { line: none, message: "there's no `switch` line" }
  expect parse("switch cost 0") fails Mistake { line: none, message: "there's no `gap` line" }
  expect parse("switch cost 1000001") fails Mistake { line: 1, .. }
  expect mistake_in([]) == "0: there's no `layout` line"
  expect mistake_in(["switch cost 1"]) == "3: there's already a `switch` line"
  expect mistake_in(["gap cost 1 per-byte 1"]) == "3: there's already a `gap` line"
  expect mistake_in(["reading t", "date by t", "date by t"]) == "5: there's already a `date` line"
  expect mistake_in(["", "skip 1 byte"])
    == "4: expected `switch`, `gap`, `reading` or `layout`, but found `skip`"
}

test "mistakes in a reading" {
  expect mistake_in(["reading a,b"]).starts_with("3: expected a name")
  expect mistake_in(["reading start"]) == "3: the name `start` is taken"
  expect mistake_in_rule("reading t") == "4: the name `t` is taken"
  expect mistake_in_rule("falls 1 cost 1")
    == "4: expected `usually`, `rises` or `drifts`, but found `falls`"
  expect mistake_in_rule("usually 2..1 cost 1") == "4: the range's low end is above its high end"
  expect mistake_in_rule("usually 1..2") == "4: expected `cost`, but the line ends"
  expect mistake_in_rule("rises -1..2 cost 1") == "4: a rise can't be negative"
  expect mistake_in_rule("drifts -1 cost 1") == "4: a drift can't be negative"
  expect mistake_in_rule("drifts 0.25 cost 1")
    == "4: expected a number of up to 30 digits, with 1 decimal, but found `0.25`"
}

test "a rule below another reading's `date by` is told where rules go, whatever lies between" {
  above = "reading t\nreading u\ndate by t"
  between = each("", "# t", "layout a big-endian")
  expect mistake_in([above, between, each("usually 1 cost 1", "rises 1 cost 1", "drifts 0.5")])
    == "7: rules go under their reading, but this one follows `date by t`"
  expect mistake_in([above, "falls 1 cost 1"])
    == "6: expected `usually`, `rises` or `drifts`, but found `falls`"
}

test "a rule above every reading, or below a layout, is told what could stand there" {
  expect mistake_in(["rises 1 cost 1"])
    == "3: expected `switch`, `gap`, `reading` or `layout`, but found `rises`"
  expect mistake_in_part("rises 1 cost 1")
    == "5: expected `field`, `check` or `skip`, but found `rises`"
}

test "mistakes in a layout" {
  expect mistake_in_part("field t u8") == "none"
  expect mistake_in_part("") == "4: `a` has 0 bits, but needs 1 or more whole bytes"
  expect mistake_in_part("field t u12") == "4: `a` has 12 bits, but needs 1 or more whole bytes"
  expect mistake_in_part("layout a big-endian") == "5: the name `a` is taken"
  expect mistake_in_part("reading u") == "5: readings go before the first layout"
  expect mistake_in_part("field u u8")
    == "5: expected a reading that's declared above, but found `u`"
  expect mistake_in_part("field t u8\nfield t u8") == "6: this layout already has `t`"
  expect mistake_in_part("check {each("u0", "u65", "f32", "8")}").starts_with("5: expected a type")
  expect mistake_in_part("check i8 hard 0..128") == "5: this type only holds -128..127"
  expect mistake_in_part("skip 1 bit\ncheck u64")
    == "6: a field can't spread over more than 8 bytes"
  expect mistake_in_part("skip {Int.max_value()} bytes") == "5: the record is too long"
  expect mistake_in_part("field t u8 scale 0") == "5: a scale can't be 0, or have over 18 digits"
  expect mistake_in_part("field t u8 wraps hard 1")
    == "5: expected the end of the line, but found `hard`"
}

test "a check of any type needs its hard limit, and the message says so" {
  check = "check {each("u", "i")}{each(1..65)}"
  expect mistake_in_part(check + each("", " # hard 0")) == "5: expected `hard`, but the line ends"
  expect mistake_in_part("{check} 0") == "5: expected `hard`, but found `0`"
}

test "a hard limit that's past either end of its type is refused" {
  expect mistake_in_part("check i8 hard -129..0") == "5: this type only holds -128..127"
  expect mistake_in_part("check u8 hard {each("-1..0", "0..256")}")
    == "5: this type only holds 0..255"
}

test "no reading or layout can have one of the report's own words as its name" {
  name = each("start", "bytes", "layout", "ambiguous", "gap")
  expect mistake_in(["reading {name}"]) == "3: the name `{name}` is taken"
  expect mistake_in(["layout {name} big-endian"]) == "3: the name `{name}` is taken"
}

test "a damaged file is read or refused, and never panics" (position: u16, new_byte: u8?) {
  var damaged = copy example.bytes
  index = Int(position) % damaged.size
  if new_byte is some(byte) { damaged[index] = byte } else { damaged.truncate(index) }
  _ = parse(damaged) catch _ { return }
}

test "any catalog reads back as it was written" {
  for seed in 0..2000 {
    var rng = random.new(seed)
    written = wide_worlds.random_catalog(edit rng, 1 + rng.below(100_000))
    expect parse(wide_worlds.layouts_text(written)) == written
  }
}

// If the word is a whole number, it's written again in one of the ways that README.md allows.
fn respelled(edit rng: Rng, word: Str) -> Text {
  unsigned = word.trim_prefix("-")
  size = unsigned.parse_digits(10) else return word
  sign = if word.starts_with("-") { "-" } else { "" }
  sign + ["{size}", "0{size}", "{size}.00", "0x{size.hex(1)}"][rng.below(4)]
}

test "a number means the same however it's spelled, wherever it is" {
  for seed in 0..300 {
    var rng = random.new(seed)
    written = wide_worlds.random_catalog(edit rng, 1 + rng.below(100_000))
    lines = wide_worlds.layouts_text(written).lines().map(line => {
      line.words()
        .map(word => word.split_text("..").map(end => respelled(edit rng, end)).join(".."))
    })

    expect parse(lines.map(words => words.join(" ")).join("\n")) == written
  }
}

test "a cost or a count that's negative, too large or not whole is refused" {
  bad = each("-1", "-0x1", "1.5", "1".repeat(31))
  expect parse("switch cost {each(bad, "0xF4241")}") fails Mistake { line: 1, .. }
  expect mistake_in(["reading t decimals {each(bad, "0x13")}"]).starts_with("3: expected a count")
  expect mistake_in_part("skip {bad} bytes") == "5: expected a count, but found `{bad}`"
}

test "a comment that ends in a lone CR doesn't swallow the next line" {
  expect mistake_in_part("field t u8 # heat\rcheck u8 hard 0xA5")
    == "5: this line has a break in it that isn't LF or CR LF"
}

fn refused_line(text: Str) -> Int? {
  _ = parse(text) catch e { return e.line }
  none
}

// Whether README.md lets a line stop before this word, which it puts in brackets.
table begins_option(keyword: Str, word: Str) -> Bool {
  "reading" | "decimals"                               => true
  "field"   | "hard" or "scale" or "offset" or "wraps" => true
  _         | _                                        => false
}

test "a line that stops early is refused with its line, unless the rest is optional" {
  for seed in 0..100 {
    var rng = random.new(seed)
    lines = wide_worlds.layouts_text(wide_worlds.random_catalog(edit rng, 1)).lines()
    for index, line in lines {
      words = line.words().list()
      for kept in 1..words.size {
        cut = (lines[..index] + [words[..kept].join(" ")[..]] + lines[index + 1..]).join("\n")
        expect (refused_line(cut) == index + 1) == not begins_option(words[0], words[kept])
      }
    }
  }
}

// The catalog's lines, of which about half end in a comment.
fn commented_lines(edit rng: Rng, catalog: Catalog) -> List<Text> {
  comments: List<Text> = ["", "", " # 20 °C", "#check u8 hard 0"]
  wide_worlds.layouts_text(catalog).lines().map(line => line + comments[rng.below(comments.size)])
}

// The catalog as it would be if each of its lines took up this many.
fn spread_out(take catalog: Catalog, spacing: Int) -> Catalog {
  for edit reading in catalog.readings {
    for edit rule in reading.rules { rule.line = 1 + (rule.line - 1) * spacing }
  }

  catalog
}

test "comments, blank space and the usual line endings change nothing but the rules' lines" {
  for seed in 0..200 {
    var rng = random.new(seed)
    written = wide_worlds.random_catalog(edit rng, 1)
    lines = commented_lines(edit rng, written)
    for ending in ["\n", "\r\n", "\r\r\n", " \n\t", "\n\u{c}\n", "\n# a note\n"] {
      expect parse(lines.join(ending) + ending) == spread_out(written, ending.count("\n"))
    }
  }
}

test "no line is lost to any other kind of line break, wherever it is" {
  for seed in 0..200 {
    var rng = random.new(seed)
    lines = commented_lines(edit rng, wide_worlds.random_catalog(edit rng, 1))
    number = 1 + rng.below(lines.size - 1)

    // These are all the others that Unicode says must end a line.
    for ending in ["\r", "\u{b}", "\u{c}", "\u{85}", "\u{2028}", "\u{2029}"] {
      text = lines[..number].join("\n") + ending + lines[number..].join("\n")
      expect refused_line(text) == number
    }
  }
}

// Three readings and a layout, with rules and every other kind of line put anywhere among them.
fn scattered_lines(edit rng: Rng) -> List<Text> {
  var lines: List<Text> = [
    "reading r0",
    "reading r1",
    "reading r2",
    "layout a big-endian",
    "skip 1 byte",
  ]
  dated = rng.below(3)
  lines.insert(dated + 1 + rng.below(lines.size - dated), "date by r{dated}")

  var rules: List<Text> = ["usually 1..2 cost 1", "rises 1..2 cost 1", "drifts 2 cost 1"]
  rng.shuffle(edit rules)
  rules.truncate(1 + rng.below(3))
  for line in rules + ["switch cost 1", "gap cost 2 per-byte 3", "# reading r0", ""] {
    lines.insert(rng.below(lines.size + 1), line)
  }

  lines
}

// The reading that someone who looks up from the end of these lines would take a rule to be for.
// It's none if they'd be in doubt, or if there's no such reading.
fn reading_above(lines: [Text]) -> Text? {
  heading = try lines.find_last_where(line => line.starts_with("reading "))
  name = lines[heading].trim_prefix("reading ")
  is_interrupted = lines[heading..].any(line => {
    line.starts_with("layout ") or (line.starts_with("date ") and line != "date by {name}")
  })

  if is_interrupted { none } else { "{name}" }
}

test "in any order of lines, a rule goes to the reading that it stands under, or else is refused" {
  var accepted = 0
  for seed in 0..3000 {
    var rng = random.new(seed)
    lines = scattered_lines(edit rng)
    rule_lines = List.filled_by(lines.size, index => index + 1).filter(number => {
      lines[number - 1].cut(' ').0 is "usually" | "rises" | "drifts"
    })

    misplaced = rule_lines.first_where(number => reading_above(lines[..number]) is none)
    expect refused_line(lines.join("\n")) == misplaced
    if misplaced is not none { continue }
    accepted += 1
    for reading in parse(lines.join("\n")).readings {
      expect reading.rules.map(rule => rule.line)
        == rule_lines.filter(number => reading_above(lines[..number]) == reading.name)
    }
  }

  expect 500 <= accepted <= 2500
}
