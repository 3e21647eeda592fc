// Finds the headers and footers of a paged document. The work is in proportion to its size, however
// many pages, running lines or numbers in a line it has.
import unicode
import ./outline { Line }

// A running line, with # for its page number, and the numbers of the lines that are its copies.
pub data Running { text: Text, lines: List<Int> }

pub data Separated { running: List<Running>, rest: List<Line> }

pub fn separate(lines: [Line]) -> Separated {
  found = find(lines)
  var running = Map<Text, Running>(), rest = List<Line>()
  for at, line in lines {
    if found[at] is some(pattern) {
      // One line may be both a header and a footer.
      text = shown(line, pattern.counter)
      edit item = running.get_or_insert(without_spaces(text), Running { text, lines: [] })
      item.lines.push(line.number)
    } else {
      rest.push(line)
    }
  }

  Separated { running: running.values(), rest }
}

// A line without its spacing. Equal shapes stand for equal texts around the whole numbers.
data Form { shape: Size, numbers: List<Int> }

// What a running line's copies have in common. `counter` says which of the numbers rises with the
// pages, and `form` has the value that it would have on page 0.
data Pattern { form: Form, counter: Size? }

fn Pattern.on(self, page: Int) -> Form {
  var form = copy @form
  if @counter is some(at) { form.numbers[at] += page }
  form
}

// A page with text. Its lines from `start` up to `end` aren't known to be running.
type Page { number: Int, start: Size, end: Size }

// The position of a page's first or last line.
type Edge { page: Int, at: Size }

// A copy of a running line.
type Found { counter: Size? }

fn find(lines: [Line]) -> List<Found?> {
  var shapes = Map<Text, Size>()
  forms = lines.map(line => form_of(line.text, edit shapes))
  var pages = pages_of(lines), found = List<Found?>.filled(lines.size, none)
  judge = Judge { forms, quorum: max(pages.size / 2 + 1, 3), tripled: tripled_in(pages, forms) }

  // An edge that has no running line uncovers nothing, so it's never judged again.
  var has_headers = true, has_footers = true
  while has_headers or has_footers {
    open = pages.filter(page => page.start < page.end)
    if has_headers {
      has_headers =
        judge.mark(open.map(it => Edge { page: it.number, at: it.start }), pages, edit found)
    }

    if has_footers {
      has_footers =
        judge.mark(open.map(it => Edge { page: it.number, at: it.end - 1 }), pages, edit found)
    }

    for edit page in pages {
      if page.start < page.end and found[page.start] is not none { page.start += 1 }
      if page.start < page.end and found[page.end - 1] is not none { page.end -= 1 }
    }
  }

  found
}

fn pages_of(lines: [Line]) -> List<Page> {
  var pages = List<Page>()
  for at, line in lines {
    number = line.page else panic("a paged document's lines have pages")
    if edit pages.last() is some(page) and page.number == number {
      page.end = at + 1
    } else {
      pages.push(Page { number, start: at, end: at + 1 })
    }
  }

  pages
}

// The lines that a page has three times or more, with that page's number.
fn tripled_in(pages: [Page], forms: [Form]) -> Set<(Int, Form)> {
  var tripled = Set<(Int, Form)>()
  for page in pages {
    var counts = Map<Form, Int>()
    for form in forms[page.start..page.end] { counts.increment(form) }
    for form, count in counts {
      if count >= 3 { tripled.add((page.number, form)) }
    }
  }

  tripled
}

// `quorum` is how many pages have to have a line at one edge.
type Judge { forms: [Form], quorum: Int, tripled: Set<(Int, Form)> }

// Marks the lines at these edges that are running, and returns whether there were any.
fn Judge.mark(self, edges: [Edge], pages: [Page], edit found: [Found?]) -> Bool {
  if edges.size < @quorum { return false }
  shape = median(edges.map(edge => @forms[edge.at].shape))
  alike = edges.filter(edge => @forms[edge.at].shape == shape)
  if alike.size < @quorum { return false }

  var has_any = false
  for pattern in @candidates(alike) {
    copies = alike.filter(edge => @forms[edge.at] == pattern.on(edge.page))
    if copies.size < @quorum { continue }
    if pages.any(page => @tripled.has((page.number, pattern.on(page.number)))) { continue }

    for edge in copies { found[edge.at] = Found { counter: pattern.counter } }
    has_any = true
  }

  has_any
}

// The few patterns that most of these lines could fit, given that they have one shape. Each number
// but the page's has its usual value, and at most one copy has the usual value of that one too.
fn Judge.candidates(self, alike: [Edge]) -> List<Pattern> {
  first = @forms[alike[0].at]
  numbers =
    List.filled_by(first.numbers.size, i => median(alike.map(it => @forms[it.at].numbers[i])))
  usual = Form { shape: first.shape, numbers }

  var votes = Map<(Size, Int), Int>()
  for edge in alike {
    own = @forms[edge.at].numbers
    var unusual = List<Size>()
    for at, number in own {
      if number != usual.numbers[at] { unusual.push(at) }
    }

    if unusual is [at] { votes.increment((at, own[at] - edge.page)) }
  }

  var patterns: List<Pattern> = [Pattern { form: usual, counter: none }]
  for (at, on_page_zero), count in votes {
    if count + 1 < @quorum { continue }
    var form = copy usual
    form.numbers[at] = on_page_zero
    patterns.push(Pattern { form, counter: at })
  }

  patterns
}

// If more than half of the values are the same, this is that value.
fn median<T: Ordered + Copy + Owned>(take values: List<T>) -> T {
  values.sort()
  values[values.size / 2]
}

// In a shape, the only spaces are where the whole numbers were.
fn form_of(line: Str, edit shapes: Map<Text, Size>) -> Form {
  var shape = "", numbers = List<Int>(), done: Size = 0
  for number in whole_numbers(line) {
    shape.add("{without_spaces(line[done..number.start])} ")
    numbers.push(number.value)
    done = number.end
  }

  shape.add(without_spaces(line[done..]))
  Form { shape: shapes.get_or_insert(shape, shapes.size), numbers }
}

fn without_spaces(text: Str) -> Text { unicode.words(text).join("") }

fn shown(line: Line, counter: Size?) -> Text {
  text = outline.text_of([line])
  number = whole_numbers(text)[counter else return text]
  "{text[..number.start]}#{text[number.end..]}"
}

type WholeNumber { start: Size, end: Size, value: Int }

// A part of 1.2, A.2 or 1,200 isn't one, or else three paragraphs that are numbered in turn could
// pass as a header. The 2 in "p.2" is.
fn whole_numbers(line: Str) -> List<WholeNumber> {
  var found = List<WholeNumber>(), end: Size = 0
  while line.bytes[end..].find_where(b => b.is_digit()) is some(offset) {
    start = end + offset
    end = start + 1
    while is_digit_at(line, end)
        or (line.get(end) is some('.' | ',') and is_digit_at(line, end + 1)) {
      end += 1
    }

    is_after_point = line.get(start - 1) == '.' and line.get(start - 2) is not some('a'..='z' | '.')

    // With 18 digits, there's room to count the pages on from it.
    if not is_after_point and end - start <= 18 and line[start..end].to_int() is some(value) {
      found.push(WholeNumber { start, end, value })
    }
  }

  found
}

fn is_digit_at(line: Str, at: Int) -> Bool { line.get(at) is some(b) and b.is_digit() }
