// The two kinds of list that the JSON files share: rows, and numbers of blocks or slots.

internal fn one_per_line(items: [Text]) -> Text {
  claim is_array_of(result, items)

  if items.is_empty() { "[]\n" } else { "[\n{items.join(",\n")}\n]\n" }
}

internal spec fn is_array_of(file: [u8], lines: [Text]) -> Bool {
  if lines.is_empty() { file == "[]\n" } else { file == "[\n" + lines.join(",\n") + "\n]\n" }
}

internal fn positions_of<T: Equal>(items: [T], wanted: T) -> List<Size> {
  claim are_positions_of(items, wanted, result)

  var positions = List<Size>()
  for at, item in items {
    if item == wanted { positions.push(at) }
  }

  positions
}

internal spec fn are_positions_of<T: Exact + Equal>(
  items: [T],
  wanted: T,
  positions: [Size],
) -> Bool {
  positions == range_list(0, items.size).filter(at => items[at] == wanted)
}
