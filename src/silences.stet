// Counts the silent bars in a part, so that a long silence takes one line.
import ./bars { Bar }

// One line of a part: a bar that has a note, or a run of silent bars. It covers bars[start..end].
pub data Row { start: Size, end: Size, is_silent: Bool }

fn is_silent(bar: Bar) -> Bool {
  claim result == every beat in bar.beats {
    every piece in beat.pieces { piece.note is none }
  }

  bar.beats.all(beat => beat.pieces.all(piece => piece.note is none))
}

// The rows cover the first `count` bars, each once and in order. No note is hidden in a silence,
// and no silence is counted in two goes.
spec fn covers(rows: [Row], bars: [Bar], count: Int) -> Bool {
  (rows.last()?.end else 0) == count and every at, row in rows {
    row.start == (if at == 0 { 0 } else { rows[at - 1].end })
      and row.start < row.end <= bars.size
      and (if row.is_silent {
        at == 0 or not rows[at - 1].is_silent
      } else {
        row.end == row.start + 1
      })
      and every number in row.start..row.end { is_silent(bars[number]) == row.is_silent }
  }
}

pub fn rows_of(bars: [Bar]) -> List<Row> {
  claim covers(result, bars, bars.size)

  var rows = List<Row>()
  for at, bar in bars {
    invariant covers(rows, bars, at)

    silent = is_silent(bar)
    if silent and edit rows.last() is some(row) and row.is_silent {
      row.end += 1
    } else {
      rows.push(Row { start: at, end: at + 1, is_silent: silent })
    }
  }

  rows
}
