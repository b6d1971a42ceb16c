// Compares all that `show` prints for random trees with a model that reads the files' text itself.
import ./worlds { Lines, Source, Twists, appended, assignments, file_in, world }

// A value starts at the last `=` or `:=`, or else at the key's first line, and takes every later
// `+=`.
fn sources(lines: [Source]) -> List<Source> {
  start = lines.find_last_where(source => source.starts_again()) else 0
  [lines[start]] + lines[start + 1..].filter(source => source.operator == "+=")
}

fn expected(tree: Tree, board: Board) -> Text {
  lines = board.chain.flat_map(
    id => assignments(file_in(tree.folders[id].path), tree.folders[id].file.text)
  )
  var text = ""
  for key in ["K", "L"] {
    own = lines.filter(source => source.key == key)
    if own.is_empty() { continue }

    used = sources(own)
    named = used.map(source => "{source.text()}  ({source.place})\n")
    if named is [only] {
      text.add("  {only}")
    } else {
      var whole = copy used[0]
      for source in used[1..] { whole.value = appended(whole.value, source.value) }
      text.add("  {whole.text()}\n")
      for part in named { text.add("      {part}") }
    }
  }

  text
}

test "every value is printed with the files and lines that it came from" (
  common: [Lines; 4],
  own: [Lines?; 12],
  twists: Twists,
) {
  tree = world(common, own, twists)
  var printed = Map<Text, Text>()
  for section in show(tree, []).text.split_text("\n\n") {
    [first, ..] = section.lines() else continue
    printed[first.cut(' ').0] = section.lines()[1..].map(row => "{row}\n").join("")
  }

  var wanted = Map.of(tree.boards, board => (board.name, expected(tree, board)))
  for board in tree.unknown_boards {
    wanted[board.name] = "  unknown: a settings file can't be read\n"
  }

  expect printed == wanted
}
