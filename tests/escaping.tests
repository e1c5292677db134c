// No name or text can hide a character, forge a line or pass for another when it's printed.
import json
import matchmaker { AmountError, Demand, Explanation, Finding, Party, ToValue }
import matchmaker { all_of, any_of, explain, is_match, my, place, their }
import unicode
import ./cluster { job, machine, machine_for }

// Unicode counts these as printable, but they're drawn as nothing.
const blank_symbols = "\u{2800}\u{16fe4}\u{1d159}\u{13441}\u{13442}".char_list()

// Whether a reader can see the character, and can tell it from a plain space.
fn can_be_seen(c: Char) -> Bool {
  unicode.is_printable(c)
    and not unicode.is_default_ignorable(c)
    and not c.is_unsafe_to_print()
    and not blank_symbols.has(c)
}

// Text that's made of these is hard to see, or looks like the wording around it.
const pieces: List<Text> = [
  "",
  "x",
  " ",
  "\n",
  "\u{a0}",
  "\u{200e}",
  "\u{feff}",
  "\u{e0001}",
  "\u{2800}",
  `"`,
  `\n`,
  `\u200e`,
  ")",
  ", x is present",
  " == its own x",
  " is present",
]

fn every_character() -> Text {
  var text = ""
  for code in 0..=0x10ffff {
    if Char.of(u32(code)) is some(c) { text.push_char(c) }
  }

  text
}

// Names and text in a condition.

test "a name is quoted only if it has to be" {
  name = each("kubernetes.io/arch", "c++", "mémoire", "内存")
  expect "{their(name).is_present()}" == "{name} is present"
  expect "{their("memory gb").at_least(my(""))}" == `"memory gb" >= its own ""`
}

test "text with every character in it can be seen, and read back exactly" {
  text = every_character()
  printed = "{text.to_value()}"
  expect printed.chars.all(can_be_seen)
  is_read_back = json.decode<Text>(printed) == text
  expect is_read_back
}

expect "{their("team").equals("ads\u{16fe4}")}" == `team == "ads\ud81b\udfe4"`

test "text that only looks alike is different, and is printed as it was written" {
  var request = Party("job")
  request.set("team", "caf\u{e9}")
  offer = machine_for("cafe\u{301}", 8)
  expect not is_match(request, offer)

  findings = explain(request, [offer]).findings
  expect findings.map(finding => (finding.removed, finding.gain)) == [(1, 1)]
  expect "{findings[0].demand}" == "candidate's condition: team == \"cafe\u{301}\""
}

// Demands and explanations.

test "a mark can't add a line to an explanation" {
  var offer = machine(8)
  offer.mark("x\n  9  forged")
  expect "{explain(Party("job"), [offer])}".lines().size == 4
}

test "a condition can't add a line to an explanation, by its attribute or its operand" {
  forged = "x\n  9  forged"
  var offer = machine(8)
  offer.need(
    each(their(forged).is_present(), their("x").equals(forged), their("x").equals(my(forged)))
  )
  expect "{explain(Party("job"), [offer])}".lines().size == 4
}

test "a suggestion that's printed by itself can't forge a line or clear the screen" {
  var offer = machine(8)
  offer.mark("x\noak scores 9\u{1b}[2J")
  expect "{explain(Party("job"), [offer]).suggestions()[0].demand}"
    == `candidate's mark, not tolerated: "x\noak scores 9\u001b[2J"`
}

test "a job isn't told that it fails a condition which it appears to meet" {
  printed = "{explain(job("vision", 8), [machine_for("vision\u{200e}", 8)])}"
  expect printed.lines()[1] == `  1  candidate's condition: team == "vision\u200e"`
}

test "a job isn't told that it doesn't tolerate a mark which it appears to tolerate" {
  var request = Party("job"), offer = machine(8)
  request.tolerate("spot")
  offer.mark("spot ")
  expect "{explain(request, [offer])}".lines()[3] == `  1  candidate's mark, not tolerated: "spot "`
}

// How a job that tolerates "spot" is told of this mark.
fn printed_mark(mark: Str) -> Text {
  var request = Party("job"), offer = Party("oak")
  request.tolerate("spot")
  offer.mark(mark)
  "{explain(request, [offer]).findings[0].demand}"
}

test "a blank symbol is escaped, and one that has a dot isn't" {
  (mark, expected) = each(
    ("spot\u{2800}", `"spot\u2800"`),
    ("\u{2800}", `"\u2800"`),
    ("spot\u{1d159}", `"spot\ud834\udd59"`),
    ("spot\u{13442}", `"spot\ud80d\udc42"`),
    ("spot\u{2801}", "spot\u{2801}"),
  )
  expect printed_mark(mark) == "candidate's mark, not tolerated: {expected}"
}

// One demand for each place where a party's own text can be.
fn demands_that_name(text: Str) -> List<Demand> {
  conditions = [
    their(text).is_present(),
    their(text).is_absent(),
    their(text).equals(1),
    their("x").equals(text),
    their("x").equals(my(text)),
    their("x").is_one_of([text]),
    any_of([their("x").equals(my(text))]),
    all_of([their("x").equals(my(text)), their("x").is_present()]),
  ]
  conditions.flat_map(condition => [Demand.my_condition(condition), :their_condition(condition)])
    + [Demand.my_mark(text), :their_mark(text), :my_use(text), :their_use(text)]
}

fn confirm_legible(demand: Demand) {
  printed = "{demand}"
  expect printed.chars.all(can_be_seen) and printed == printed.trim()

  findings: List<Finding> = [Finding { demand, removed: 1, gain: 1 }]
  lines = "{Explanation { candidate_count: 1, findings }}"
  expect lines.lines()[1..]
    == ["  1  {printed}", "Partners gained by dropping one demand:", "  1  {printed}"]
}

test "all of a printed demand can be seen, and it reads the same in an explanation" (
  text: Text,
  c: Char,
) {
  for demand in demands_that_name("{text}{c}") + demands_that_name("{c}") {
    confirm_legible(demand)
  }
}

test "no two demands print alike, however they're named" {
  var printed = Map<Text, Demand>()
  for first in pieces {
    for second in pieces {
      for demand in demands_that_name(first + second) {
        expect printed.get_or_insert("{demand}", demand) == demand
        confirm_legible(demand)
      }
    }
  }
}

// Stocks.

test "a printed stock doesn't hide characters in names" {
  var offers = [Party("oak")], queue = [Party("job"), Party("job\u{202e}")]
  offers[0].set_stock("gpus", 3)
  offers[0].set_stock("gpus\u{200b}", 4)
  queue[1].use("gpus\u{200b}", 1)
  _ = place(queue, edit offers)
  expect "{offers[0].stock}"
    == `Stock { totals: Map { "gpus": 3, "gpus\u200b": 4 }, `
      + `holdings: Map { "job": Map {}, "job\u202e": Map { "gpus\u200b": 1 } } }`
}

fn printed_stock(resource: Str, holder: Str) -> Text {
  var offers = [Party("oak")], request = Party(holder)
  offers[0].set_stock(resource, 4)
  request.use(resource, 1)
  _ = place([request], edit offers)
  "{offers[0].stock}"
}

test "a stock quotes its names just as text values are quoted" (resource: Text, holder: Text) {
  piece = each(pieces)
  (first, second) = ((resource + piece).to_value(), (piece + holder).to_value())
  expect printed_stock(resource + piece, piece + holder)
    == "Stock \{ totals: Map \{ {first}: 4 }, holdings: Map \{ {second}: Map \{ {first}: 1 } } }"
}

test "a stock escapes spaces, controls, separators and blanks, and leaves plain names as they are" {
  (name, escaped) = each(
    ("\u{a0}", `\u00a0`),
    ("\u{9b}", `\u009b`),
    ("\u{2028}", `\u2028`),
    ("\u{2800}", `\u2800`),
    ("gb", "gb"),
  )
  expect printed_stock(name, name)
    == `Stock { totals: Map { "?": 4 }, holdings: Map { "?": Map { "?": 1 } } }`.replace(
      "?",
      escaped,
    )
}

// Everything that the package prints.

// One of each type that a caller can print, and that can hold a name or text.
type Printable = value | operand | condition | demand | explanation | negative | below_held | stock

fn Printable.naming(self, text: Str) -> Text {
  match self {
    :value => "{[text].to_value()}"
    :operand => "{my(text)}"
    :condition => "{their(text).is_present()}"
    :demand => "{Demand.their_mark(text)}"
    :explanation => "{explain(Party("job"), [machine_for(text, 8)])}"
    :negative => "{AmountError.negative(text)}"
    :below_held => "{AmountError.below_held(text, 1)}"
    :stock => printed_stock(text, text)
  }
}

test "whatever the package prints, no character in a name is hidden" {
  printable = each(Printable.all)
  lines = printable.naming(every_character()).split('\n').list()
  is_all_seen = lines.all(line => line.chars.all(can_be_seen))
  expect is_all_seen and lines.size == printable.naming("x").lines().size
}

// Nothing else in this name would have it quoted.
test "a blank symbol is hidden nowhere, even in a name that's otherwise plain" {
  (printable, blank) = (each(Printable.all), each(blank_symbols))
  expect not printable.naming("spot{blank}").chars.any(c => c == blank)
}
