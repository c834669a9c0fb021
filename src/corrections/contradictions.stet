// Finds the rows that disagree about what a name becomes.
part of corrections

// No row sends a name elsewhere than another of its kind that has it in either column.
spec fn agree(rows: [Correction]) -> Bool {
  every row in rows { agrees_with(row, rows) }
}

spec fn agrees_with(row: Correction, rows: [Correction]) -> Bool {
  every other in rows {
    if is_named_in(row, other.kind, other.from.key) { other.to?.key == row.to?.key }
  }
}

// Fails with these rows' contradictions and the file's other problems, in the order of their lines.
fn refuse_contradictions(rows: [Correction], others: [Problem] = []) {
  claim if succeeds { agree(rows) }

  problems = others + contradictions(rows)
  if not problems.is_empty() { fail Problems { all: problems.sorted_by(each => each.line) } }
}

// With none of these, a name is corrected in one step, and the rows' order decides only spelling.
fn contradictions(rows: [Correction]) -> List<Problem> {
  claim result.size > 0 or agree(rows)

  // For each "from", the first row to send it to each place.
  var senders = Map<(Kind, Text), Map<Text?, Correction>>()
  for at, row in rows {
    invariant every done in rows[..at] {
      senders.get((done.kind, done.from.key)) is some(others) and others.has(done.to?.key)
    }

    _ = senders.get_or_insert((row.kind, row.from.key), Map()).get_or_insert(row.to?.key, row)
  }

  var problems = List<Problem>()
  for at, row in rows {
    invariant problems.size > 0 or every done in rows[..at] { agrees_with(done, rows) }

    for name in [row.from, row.to] {
      if name is some(named)
          and senders.get((row.kind, named.key)) is some(others)
          and first_not_to(others, row.to?.key) is some(other) {
        message = "this row {row.effect()}, but line {other.line} {other.effect()}"
        problems.push(Problem { line: row.line, message })
        break
      }
    }
  }

  problems
}

fn first_not_to(by_target: Map<Text?, Correction>, target: Text?) -> Correction? {
  claim result is not none or every other_target, _ in by_target { other_target == target }

  for other_target, row in by_target {
    if other_target != target { return row }
  }

  none
}

fn Correction.effect(self) -> Text {
  to = @to else return "drops \"{@from.text}\""
  "changes \"{@from.text}\" to \"{to.text}\""
}
