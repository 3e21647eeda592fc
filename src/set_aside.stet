// The lines of a paged upload that are in no paragraph, as they're stored and as a lead sees them.
import json { Json }
import ./outline { Line }
import ./running { Running }

pub data SetAside {
  running: List<Running> = [],
  front: Block = Block {},
  contents: Block = Block {},
}

// Lines and their numbers. They share one text, since there may be two million of them.
pub data Block { text: Text = "", numbers: List<Int> = [] }

pub fn Block.of(lines: [Line]) -> Block {
  Block {
    text: lines.map(line => outline.text_of([line])).join("\n"),
    numbers: lines.map(line => line.number),
  }
}

pub type Kind = front | contents | running
pub data Item { kind: Kind, text: Text, lines: List<Int> }
pub Item is Json

// In the upload's order.
pub fn SetAside.items(self) -> List<Item> {
  var items = @running.map(it => Item { kind: :running, text: it.text, lines: it.lines })
  items.append(@front.items(:front))
  items.append(@contents.items(:contents))
  items.sort_by_int(item => item.lines[0])
  items
}

fn Block.items(self, kind: Kind) -> List<Item> {
  texts = @text.split('\n').list()
  List.filled_by(@numbers.size, at => Item { kind, text: texts[at], lines: [@numbers[at]] })
}
