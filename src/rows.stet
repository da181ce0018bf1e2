// Chooses the rows of a flag's table, and what each one ends with.
import ./fleet { Purchase }
import ./history { History }

pub table Mark | note: Str {
  odd          | "<- odd one out"
  doubtful     | "<- may be mistyped"
}

pub data Row {
  purchase: read Purchase,
  mark: Mark? = none,
  is_uncounted: Bool = false,  // whether to say that it's over the tank
  omitted_after: Size = 0,
}

// A row that's marked or added up. Its flag speaks of its fuel, so it says if that doesn't count.
pub fn counted_row(history: History, at: Size, mark: Mark?) -> Row {
  Row { purchase: history.purchases[at], mark, is_uncounted: history.exceeds_tank(at) }
}

pub fn Row.ending(self) -> Text {
  var ending = ""
  if @mark is some(mark) { ending += mark.note }
  if @is_uncounted { ending += " (over the tank, not counted)" }
  if not @purchase.later_lines.is_empty() {
    later = @purchase.later_lines.map(line => ", {line}").join("")
    ending += " (total of lines {@purchase.line}{later})"
  }

  ending.trim_start()
}

// A run can be as long as the history, so the middle of a long one isn't listed.
const most_rows_before_last = 8

// The rows of a run from `opening` up to its last purchase, and any `others` that its flag needs.
pub fn run_rows(
  history: History,
  opening: Size,
  last: Size,
  others: [Size] = [],
  marks: [(Size, Mark)] = [],
) -> List<Row> {
  var shown: List<Size> = [opening]
  for at in max(opening, last - most_rows_before_last)..last { shown.push(at) }
  shown.extend(others)
  shown.sort()
  shown.dedup()

  var rows = List<Row>()
  for index, at in shown {
    var row = counted_row(history, at, marks.first_where(((marked, _)) => marked == at)?.1)
    if shown.get(index + 1) is some(next) { row.omitted_after = next - at - 1 }
    rows.push(row)
  }

  rows
}
