// Finds which line each of a sheet's rows stands for, in a paste or a draft.
import ./saved/line { Line }

// `row_for` is by the lines' numbers, so no line can have two rows. `waiting` has the rows that
// have no line yet, in the sheet's order.
pub data Pairing<Row: Copy + Owned> { row_for: Map<Int, Row> = Map(), waiting: List<Row> = [] }

// Gives each waiting row in turn a line that has its key, and no row yet. Ties go to lines that
// aren't cut, and then to the first in `script`.
pub fn Pairing.pair_by<Row: Copy + Owned, K: Key + Copy + Owned>(
  edit self,
  script: Map<Int, Line>,
  key_of: fn(Row) -> K,
  keys_of: fn(Line) -> List<K>,
) {
  // Each row that stops waiting has a line of its own.
  claim @row_for.size + @waiting.size == old @row_for.size + old @waiting.size

  if @waiting.is_empty() { return }

  // This has only the rows' keys, since the script's whole history could be far larger.
  var lines_with = Map.of(@waiting, row => (key_of(row), Deque<Int>()))
  for is_cut in [false, true] {
    for number, line in script {
      if line.is_cut != is_cut or @row_for.has(number) { continue }
      for key in keys_of(line) {
        if edit lines_with.get(key) is some(numbers) { numbers.push_back(number) }
      }
    }
  }

  for at, row in replace(edit @waiting, []) {
    invariant @row_for.size + @waiting.size == old @row_for.size + at

    match next_free(edit lines_with[key_of(row)], @row_for) {
      some(number) => @row_for[number] = row
      none => @waiting.push(row)
    }
  }
}

// A line may have several keys, so this skips any that another row has taken.
fn next_free<Row: Owned>(edit numbers: Deque<Int>, taken: Map<Int, Row>) -> Int? {
  claim if result is some(number) { not taken.has(number) }

  loop {
    number = try numbers.pop_front()
    if not taken.has(number) { return number }
  }
}
