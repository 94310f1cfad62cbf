// Lays statements out as plain text.
import printf
import unicode { Align }
import tips/clock { span_text }
import tips/statements { Line, Statement }

const headings: List<Text> = [
  "Table", "Section", "Seated", "Tip", "Minutes", "Floor", "Prep", "Share",
]

const alignments: List<Align> = [:left, :left, :left, :right, :right, :right, :right, :right]

pub fn statement_text(statement: Statement) -> Text {
  floor = statement.lines.sum(line => line.share.floor)
  prep = statement.lines.sum(line => line.share.prep)

  var rows = [headings] + statement.lines.map(cells)
  rows.push(["Total", "", "", "", "", "{floor}", "{prep}", "{statement.total}"])
  "{printf.replace_control_chars(statement.person)}\n{unicode.format_table(rows, alignments)}"
}

// Every statement, and then their total, for the manager to hold against the till.
pub fn day_text(all: [Statement]) -> Text {
  var text = ""
  for statement in all { text.add("{statement_text(statement)}\n") }
  text + "Shared in all: S/ {all.sum(statement => statement.total)}\n"
}

fn cells(line: Line) -> List<Text> {
  [
    line.meal.name,
    line.meal.section,
    span_text(line.meal.seated),
    "{line.meal.tip}",
    "{line.share.minutes}",
    "{line.share.floor}",
    "{line.share.prep}",
    "{line.share.floor + line.share.prep}",
  ]
}
