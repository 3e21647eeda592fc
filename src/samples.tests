// Helpers for the tests of matching and comparing.
import ./edition { Edition, Origins }
import ./outline

// A document of these lines.
pub fn edition_of(lines: [Str]) -> Edition { Edition(outline.read(lines.join("\n")).paragraphs) }

// The old number of each new paragraph, or "new".
pub fn old_numbers(before: Edition, origins: Origins) -> List<Text> {
  origins.map(origin => origin.map(at => before.entries[at].paragraph.number) else "new")
}

// Here ⏎ stands for a line break, and ␌ for a form feed.
pub fn exported(text: Str) -> Text { text.replace("⏎", "\n").replace("␌", "\u{c}") }
