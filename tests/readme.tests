// Every check on README.md: that its examples run as shown, and that it doesn't mislead in two ways
// that it once did. Those two look for a few key words, so the page can be reworded freely.
import system { FakeLog, FakeStdout }
import wrappoly { Polynomial }
import ../demo/basics
import ../demo/cubic { cubic }
import ../demo/workers

const readme: [u8] = embed "../README.md"
const notes: [u8] = embed "../NOTES.md"
const basics_source: [u8] = embed "../demo/basics.stet"
const cubic_source: [u8] = embed "../demo/cubic.stet"
const workers_source: [u8] = embed "../demo/workers.stet"

// The examples

// What README.md shows between each pair of fences for this language.
fn blocks(language: Str) -> List<Text> {
  parts = readme.utf8_lossy().split_text("```{language}\n")
  parts[1..].map(part => part.cut_text("```").0)
}

// A demo as a user would write it: without its opening comment, or the `pub` that lets these tests
// call it, and with the name that `stet add` gives the package.
fn as_shown(source: [u8]) -> Text {
  code = source.cut('\n').1 else panic("a demo opens with a line of comment")
  code.utf8_lossy().replace("import wrappoly", "import local/wrappoly").replace("pub fn", "fn")
}

test "README.md's examples are the demos that these tests run" {
  expect blocks("stet")
    == [as_shown(basics_source), as_shown(cubic_source), as_shown(workers_source)]
}

test "README.md shows what its programs print" {
  var first = FakeStdout.new(), second = FakeStdout.new()
  with Console = edit first, Log = FakeLog.new() { basics.main() }
  with Console = edit second, Log = FakeLog.new() { workers.main() }
  expect blocks("text") == [first.out.utf8_lossy(), second.out.utf8_lossy()]
}

test "the formula that's written out as code computes x^3 - x" (x: u32) {
  p = Polynomial.from_signed(32, [0, -1, 0, 1])
  expect p.signed_text() == "x^3 - x"
  expect cubic(2) == 6 and u64(cubic(x)) == p.evaluate(x)
}

// The words

// Each paragraph or item of a list, on one line.
fn passages(page: [u8]) -> List<Text> {
  items = page.utf8_lossy().replace("\n- ", "\n\n").split_text("\n\n")
  items.map(item => item.words().list().join(" "))
}

fn mentions(passage: Str, any_of: [Str]) -> Bool {
  any_of.any(words => passage.lower_ascii().contains(words))
}

fn warns_of_caret(passage: Str) -> Bool {
  mentions(passage, ["exclusive or", "exclusive-or", "xor"])
}

// Someone who pasted `x^3 - x` into a program would get a wrong answer, and no error.
fn invites_pasting(passage: Str) -> Bool {
  mentions(passage.replace("native code", ""), [" code"])
    and mentions(passage, ["print", "form", "text", "notation", "paste", "minus"])
    and not warns_of_caret(passage)
}

test invites_pasting {
  "For a report or for code, `signed_text` gives a formula with minus signs." => true
  "Don't paste it into code, where `^` is XOR." => false
  "Add this line to your code."                 => false
}

test "README.md never offers a printed form for code without a warning about ^" {
  for passage in passages(readme) { expect not invites_pasting(passage) }
}

test "the section that offers minus signs has the warning, and the formula written out" {
  sections = readme.utf8_lossy().split_text("\n#")
  section = try sections.first_where(text => text.contains(as_shown(cubic_source)))
  expect section.contains("signed_text") and section.contains("`x^3 - x`")
  expect mentions(section, ["notation"]) and passages(section).any(text => warns_of_caret(text))
}

// JavaScript is many times slower, so a time misleads unless it says which build it's for.
fn gives_a_time(passage: Str) -> Bool {
  mentions(passage, ["a second", "millisecond", "microsecond", " ms"])
}

test "wherever a time is given, so is its build" {
  for passage in passages(each(readme, notes)) {
    if gives_a_time(passage) { expect mentions(passage, ["native", "wasm", "javascript"]) }
  }
}

test "the hundredth of a second is promised for native code and Wasm" {
  promises = passages(each(readme, notes)).filter(text => mentions(text, ["hundredth", " 10 ms"]))

  // Saying how it's tested isn't enough.
  expect promises.any(text => not mentions(text, [" test"]))
  for promise in promises {
    expect mentions(promise, ["native"]) and mentions(promise, ["wasm"])
  }
}

test "README.md gives a time for JavaScript, which has no such promise" {
  expect passages(readme).any(text => gives_a_time(text) and mentions(text, ["javascript"]))
}
