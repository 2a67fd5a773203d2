// Reads a list of bibs and ranges, such as "1-40, 52".
import calls
import unicode

pub type BibRange = lone(bib: Int) | range(first: Int, last: Int)

pub fn BibRange.has(self, bib: Int) -> Bool {
  match self {
    :lone(only) => bib == only
    :range(first, last) => first <= bib <= last
  }
}

// A phone may turn a typed hyphen into a dash.
pub fn parse(text: Str) -> List<BibRange> {
  text.replace("–", "-").split(',').list().map(part => parse_range(part))
}

fn parse_range(part: Str) -> BibRange {
  (start, rest) = part.cut('-')
  first = parse_bib(start)
  last = parse_bib(rest else return :lone(first))
  if last < first {
    fail calls.invalid("The range {first}-{last} is backwards.", field: "bibs")
  }

  :range(first, last)
}

fn parse_bib(text: Str) -> Int {
  unicode.trim(text).parse_digits(10)
    else fail calls.invalid("Enter bibs and ranges, such as 1-40, 52.", field: "bibs")
}

expect parse("1-40, 52") == [:range(1, 40), :lone(52)]
expect parse(" 007 ,3 – 3,0-100000") == [:lone(7), :range(3, 3), :range(0, 100_000)]
expect parse("5, 2-1") fails e and e.message == "The range 2-1 is backwards."

test "any other text is refused" {
  text =
    each("", " ", "one", "1,", "1 2", "1-", "-1", "+1", "1-2-3", "1.5", "1-99999999999999999999")
  expect parse(text) fails e and e.message == "Enter bibs and ranges, such as 1-40, 52."
}
