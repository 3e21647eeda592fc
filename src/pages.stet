// Reads a document as it's exported, with form feeds between its pages. Each line that has text is
// either in a paragraph or set aside.
import ./contents
import ./outline { Line, Outline }
import ./running
import ./set_aside { Block, SetAside }

pub data Paged { outline: Outline, set_aside: SetAside }

pub fn read(document: Str) -> Paged {
  text = document.replace("\r\n", "\n").replace("\r", "\n")
  separated = running.separate(lines_of(text))
  lines = separated.rest
  listed = contents.find(lines)
  body = outline.body_of(lines[listed.end..])
  front = lines[..listed.start] + lines[listed.end..listed.end + body.start]
  Paged {
    outline: Outline { front_text: outline.text_of(front), paragraphs: body.paragraphs },
    set_aside: SetAside {
      running: separated.running,
      front: Block.of(front),
      contents: Block.of(lines[listed.start..listed.end]),
    },
  }
}

// The lines are numbered as they'd be without pages, so a page break that's next to a line's end
// doesn't add one.
fn lines_of(document: Str) -> List<Line> {
  var lines = List<Line>(), first_number = 1
  pages = document.split('\u{c}').list()
  for page, sheet in pages {
    if page > 0 and not pages[page - 1].ends_with("\n") and not sheet.starts_with("\n") {
      first_number += 1
    }

    for index, text in sheet.lines() {
      if outline.has_text(text) {
        lines.push(Line { number: first_number + index, text, page })
      }
    }

    first_number += sheet.count("\n")
  }

  lines
}
