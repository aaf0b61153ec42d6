// Lays out text for a terminal of 80 columns. Every result ends with a line break.
import unicode
import unicode/wrapping

const width = 78

// Stands for a space that a line mustn't break at.
const glue = "~"
const stops = ascii_set(".,")

fn is_number(word: Str) -> Bool { word.to_u64() is not none }

fn is_small_change(word: Str) -> Bool {
  bare = word.trim_chars(stops)
  (bare.ends_with("s") or bare.ends_with("d")) and is_number(bare[..bare.size - 1])
}

// Keeps "£40 2s 6d", "8 Sep" and "No. 4" in one piece.
fn glued(text: Str) -> Text {
  words = text.split(' ').list()
  var joined = ""
  for at, word in words {
    if at > 0 {
      before = words[at - 1]
      is_glued = is_small_change(word) or is_number(before) or before.ends_with("No.")
      joined.add(if is_glued { glue } else { " " })
    }

    joined.add(word)
  }

  joined
}

fn wrap(text: Str, first_indent: Str, indent: Str) -> Text {
  rows = wrapping.at_spaces(glued(text), F64(width - indent.size), word => F64(word.char_count()))
  var page = ""
  for at, row in rows {
    page.add("{if at == 0 { first_indent } else { indent }}{row.replace(glue, " ")}\n")
  }

  page
}

pub fn paragraph(text: Str) -> Text { wrap(text, "", "") }

// Puts a label in the margin, with the text hanging beside it.
pub fn labeled(label: Str, text: Str) -> Text {
  wrap(text, "{label.pad_start(6)}  ", " ".repeat(8))
}

pub fn heading(title: Str, mark: Str) -> Text {
  "\n{mark}{mark} {title} {mark.repeat(width - 4 - title.char_count())}\n"
}

pub fn rule(mark: Str) -> Text { "{mark.repeat(width)}\n" }

// `alignments` has an l or an r for each column.
pub fn columns(rows: [List<Text>], alignments: Str) -> Text {
  sides: List<unicode.Align> =
    alignments.bytes.map(side => if side == 'r' { :right } else { :left })
  laid_out = unicode.format_table(rows, sides)
  lines = laid_out.lines()

  // A table that would overflow the terminal gives up its margin.
  margin = if lines.any(line => line.char_count() > width) { "" } else { "  " }
  var page = ""
  for line in lines { page.add("{margin}{line}\n") }
  page
}

// Joins items as in "storm, fire and leak".
pub fn series(items: [Text]) -> Text {
  if items.size <= 1 { return items.join("") }
  "{items[..items.size - 1].join(", ")} and {items[items.size - 1]}"
}

// Lists ships in order, as in "Nos. 1, 2 and 3".
pub fn ship_numbers(numbers: [Int]) -> Text {
  title = if numbers.size == 1 { "No." } else { "Nos." }
  "{title} {series(numbers.sorted().map(number => "{number}"))}"
}

expect ship_numbers([4]) == "No. 4" and ship_numbers([10, 2, 9]) == "Nos. 2, 9 and 10"
expect series(["a"]) == "a" and series(["a", "b", "c"]) == "a, b and c"
expect labeled("7", "word ".repeat(15)) == "     7  {"word ".repeat(13)}word\n        word\n"
expect columns([["a", "£1"], ["bb", "£20"]], "lr") == "  a    £1\n  bb  £20\n"
expect paragraph("{"x".repeat(70)} £40 2s 6d.") == "{"x".repeat(70)}\n£40 2s 6d.\n"

test "the widest book there can be fits the terminal" {
  row: List<Text> = [
    "No.", "Charming Molly", "Newfoundland", "rotten", "19 Jul", "Grand Banks", "At risk",
    "£10,000",
  ]
  expect columns([row], "rlllrlrr").trim_suffix("\n").char_count() == 80
}
