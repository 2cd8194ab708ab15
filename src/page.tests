import ./diagrams { any_issue }
import ./lettering { text_width }
import ./reading { attribute, between, float, words }

type Printable = u8 where 32 <= it <= 126

// Checks that the title ends before the ferry. Returns what it says, and its size.
fn printed_title(title: Str) -> (Text, F64) {
  svg = sheet(title, "Easy", any_issue(1, Sea { width: 7, height: 7 }), "", "")
  element = "<text{between(svg, "<text", "</text>")}<"
  size = float(attribute(element, "font-size"))
  right = float(attribute(element, "x")) + text_width(words(element), size, is_bold: true)
  expect size > 0.0 and right < float(between(svg, `<g transform="translate(`, " "))

  (words(element), size)
}

test "a title of ordinary length is set at full size" {
  expect printed_title(each("", "Bridges", "Island Hopping in May", "SUMMER CROSSINGS")).1 == 9.0
}

test "a long title is set smaller, but no smaller than half of what would fit" {
  title = each(
    "WWWWWWWW MMMMMMMM WWWWWWW MMMMMM",
    "Bridges Between Numbered Islands: Our Great Summer Puzzle",
  )
  (shown, size) = printed_title(title)
  expect shown == title and size < 9.0 and text_width(title, size, is_bold: true) > 75.0
}

test "a title of any one character stays clear of the ferry" {
  length = each(12, 20, 30, 3000)
  for code in 32..=126 { _ = printed_title("{Char(u8(code))}".repeat(length)) }
  for character in "Æ—島Ю⛴😀\n\u{1}".chars { _ = printed_title("{character}".repeat(length)) }
}

test "a title is never cut short" (letters: List<Printable>, times: u8) {
  title = letters.map(letter => "{Char(letter)}").join("").repeat(times)
  expect printed_title(title).0 == title
}
