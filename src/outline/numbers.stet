// Paragraphs' numbers: how they're written, and how they follow one another.
part of outline

// The parts of a paragraph's number, such as [3, 2, 1].
type Parts = List<Int>

// An appendix's letter is a part too, which comes after all numbers.
fn part_for(letter: u8) -> Int { Int(u32.max_value()) + Int(letter) }

// A line that starts with what could be a paragraph's number. `words` are those after it. An
// indented whole number may be an item of a list.
type Numbered { number: Str, parts: Parts, has_point: Bool, words: List<Str>, may_be_item: Bool }

// Within an appendix, a number may begin with its `letter`.
fn numbered(line: Str, letter: u8? = none) -> Numbered? {
  words = unicode.words(unicode.split_prefix_where(line, c => c == '#').1)
  label = try words.first()
  number = label.trim_suffix(")").trim_suffix(".")
  parts = try parts_of(number, letter)
  may_be_item = parts.size == 1 and line.chars.first() is some(c) and c.is_space()
  Numbered { number, parts, has_point: label.ends_with("."), words: copy words[1..], may_be_item }
}

// The number that a line starts with, whether or not it would begin a paragraph.
pub fn number_of(line: Str) -> List<Int>? {
  if appendix_named(line) is some(name) { [part_for(name.letter)] } else { numbered(line)?.parts }
}

fn parts_of(number: Str, letter: u8?) -> Parts? {
  if number.size > 40 { return none }

  var parts = Parts(), digits = number
  if letter is some(own) and after_letter(number, own) is some(rest) {
    parts.push(part_for(own))
    digits = rest
  }

  for part in digits.split('.') { parts.push(Int(try u32.of(try part.to_u64()))) }
  parts
}

// What follows the "A." of a number in appendix A.
fn after_letter(number: Str, letter: u8?) -> Str? {
  if number.get(0) == try letter and number.get(1) == '.' { number[2..] } else { none }
}

// After 3.2, that's 3.2.1, 3.3, 4, 4.0 or 4.1.
fn is_next(previous: Parts, parts: Parts) -> Bool {
  for at, part in parts {
    if at == previous.size { return parts[at..].all(rest => rest <= 1) }
    if part != previous[at] {
      return part == previous[at] + 1 and parts[at + 1..].all(rest => rest <= 1)
    }
  }

  false
}

fn is_beneath(parts: [Int], above: [Int]) -> Bool {
  parts.size > above.size and parts[..above.size] == above
}
