// The key to the colors and symbols, below the stage.
import ../show { Show }
import ./colors { Status, text_color }
import ./layout { margin }
import ./symbols

const entry_width = 148  // in pixels

data Entry { symbol: Text, fill: Text = "none", label: Text }

fn module_entry(status: Status) -> Entry {
  Entry { symbol: symbols.module, fill: status.color, label: status.label }
}

// The entries in a row, centered on the origin.
pub fn draw(played: Show) -> Text {
  var entries: List<Entry> = [
    module_entry(:waiting),
    module_entry(:moving),
    module_entry(:placed),
    Entry { symbol: symbols.goal, label: "target" },
  ]

  if not played.is_complete() {
    entries.push(module_entry(:stranded))
    entries.push(Entry { symbol: symbols.unfilled, label: "unfilled" })
  }

  var parts = List<Text>()
  for i, entry in entries {
    x = entry_width * i - entry_width * entries.size / 2 + margin
    parts.push(
      "<use href='#{entry.symbol}' fill='{entry.fill}' transform='translate({x} 0) scale(20)'/>"
    )
    parts.push("<text x='{x + 18}' y='5' font-size='16' fill='{text_color}'>{entry.label}</text>")
  }

  parts.join("\n")
}
