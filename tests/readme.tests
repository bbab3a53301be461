// What README.md tells a user to do, and what it promises.
import wrappoly { Polynomial }

const readme: [u8] = embed "../README.md"
const notes: [u8] = embed "../NOTES.md"
const source: [u8] = embed "readme.tests"

fn section(title: Str) -> Text {
  readme.utf8_lossy().split_text("\n## ").first_where(part => part.starts_with(title))
    else panic("README.md has no such section")
}

fn cubic(x: u32) -> u32 { x *% x *% x -% x }

test "README.md writes out a formula with minus signs as code" {
  text = source.utf8_lossy()
  code = try text.lines().first_where(line => line.starts_with("fn cubic"))
  minus_signs = section("Minus signs")
  expect minus_signs.contains("mathematical notation")
  expect minus_signs.contains("`x^3 - x`") and minus_signs.contains("```stet\n{code}\n```")
}

test "that code computes the formula" (x: u32) {
  p = Polynomial.from_signed(32, [0, -1, 0, 1])
  expect p.signed_text() == "x^3 - x"
  expect cubic(2) == 6 and u64(cubic(x)) == p.evaluate(x)
}

fn paragraphs(page: [u8]) -> List<Text> {
  page.utf8_lossy().split_text("\n\n").map(paragraph => paragraph.replace("\n", " "))
}

test "wherever README.md speaks of the user's code, it warns of what ^ means there" {
  for paragraph in paragraphs(readme) {
    if paragraph.replace("native code", "").contains(" code") {
      expect paragraph.contains("exclusive or")
    }
  }
}

test "the hundredth of a second is promised for native code and Wasm" {
  expect notes.utf8_lossy().contains("In native code and Wasm, each answers")
  expect section("Streams").contains("In native code and Wasm, each")
  expect section("Streams").contains("JavaScript")
}

test "wherever a time is given, so is its build" {
  page = each(readme, notes)
  for paragraph in paragraphs(page) {
    // Each item of a list stands alone.
    for item in paragraph.split_text(" - ") {
      if ["a second", "millisecond", "microsecond", " ms"].any(unit => item.contains(unit)) {
        expect ["native code", "Wasm", "JavaScript"].any(build => item.contains(build))
      }
    }
  }
}
