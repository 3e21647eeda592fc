// Finds a paged document's table of contents, once its running lines are set aside.
import unicode
import ./outline { Line, Unreadable }

// The lines from `start` up to `end`. It's empty, and at the top, if there are no contents.
pub data Span { start: Size = 0, end: Size = 0 }

pub fn find(lines: [Line]) -> Span {
  for start in 0..lines.size - 1 {
    if not is_title(lines[start].text) or not is_entry(lines[start + 1].text) { continue }

    size = size_of(lines[start..])
      else fail Unreadable { line: lines[start].number, fault: :bad_contents }
    if lines[start..start + size].any(line => outline.states_obligation(line.text)) {
      fail Unreadable { line: lines[start].number, fault: :bad_contents }
    }

    return Span { start, end: start + size }
  }

  Span {}
}

// The contents end with the last entry before the first number that they list begins a line again.
fn size_of(lines: [Line]) -> Size? {
  first = try lines.find_where(line => outline.number_of(line.text) is not none)
  (number, later) = (outline.number_of(lines[first].text), lines[first + 1..])
  again = first + 1 + try later.find_where(line => outline.number_of(line.text) == number)

  // If no entry has that number or follows it, it's the body's, and they list none.
  first + 1 + try lines[first..again].find_last_where(line => is_entry(line.text))
}

fn is_title(line: Str) -> Bool {
  unicode.words(line).join(" ").lower_ascii() is "contents" | "table of contents"
}

fn is_entry(line: Str) -> Bool {
  trimmed = unicode.split_suffix_where(line, c => c.is_space()).0
  (rest, page) = unicode.split_suffix_where(trimmed, c => c.is_digit())
  gap = unicode.split_suffix_where(rest, c => c.is_space()).1
  leader = unicode.split_suffix_where(rest, c => c.is_space() or c is '.' | '…').1
  not page.is_empty() and (gap.has('\t') or leader.count(".") >= 3 or leader.contains("…"))
}

test is_entry {
  "1 Fuel ..... 3"     => true
  "Fuel...12 "         => true
  "Fuel . . . 3"       => true
  "Fuel……3"            => true
  "1\tFuel\t 3"        => true
  "Fuel .. 3"          => false
  "Fuel     3"         => false
  "1\tFuel 3"          => false
  "Gain\t2.5"          => false
  "Idle ..... 300 rpm" => false
  "Fuel ....."         => false
}
