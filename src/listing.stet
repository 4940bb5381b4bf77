// Lists the steps in a stage's counters, so that the user can check a verdict.
import unicode
import ./steps { Step }

table cause_name(cause: steps.Cause) -> Str {
  :dose(_)  => "dose"
  :pause(_) => "pause"
  :close    => "close"
}

// One row for some silent steps and the step that ended the silence.
fn row(run: [Step]) -> List<Text> {
  require run.size > 0

  last = run[run.size - 1]
  moved: List<Text> = if steps.total_counters(run) is some(known) {
    [known.read, known.written, known.writes].map(count => count.with_commas())
  } else {
    List.filled(3, "unknown")
  }

  cause: List<Text> = [cause_name(last.cause), steps.records_fed(run).with_commas()]
  cause + moved + [last.output.with_commas()]
}

pub fn render(history: [Step]) -> Text {
  var rows: List<List<Text>> = [
    ["after", "lines fed", "bytes read", "bytes written", "writes", "output"],
  ]
  var start: Size = 0
  for at, step in history {
    if step.output > 0 or at == history.size - 1 {
      rows.push(row(history[start..at + 1]))
      start = at + 1
    }
  }

  unicode.format_table(rows, [:left, :right, :right, :right, :right, :right])
}
