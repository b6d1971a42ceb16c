// Plans random trees whose lists are full of repeats, and follows each item of each board's list
// from the line that gave it to the line that gives it afterward.
import ./helpers { tree_of }
import ./plan { plan }
import ./rules { RulesFile }
import ./tree { Tree }
import ./worlds { Spot }

table Start | lines: List<Str> {
  inherits  | []
  extends   | ["S += x"]
  restarts  | ["S = m"]
  overrides | ["S += x", "S = m"]
  differs   | ["S = n"]
}

type Word = x | y
type Words = List<Word> where it.size <= 3
data ListFile { start: Start, words: Words }

fn ListFile.lines(self) -> List<Text> {
  @start.lines.map(line => "{line}") + @words.map(word => "S += {word.name}")
}

// Each folder has the lines that its level shares, or else its own. `comment` is given each line's
// folder and its position in the list.
fn list_world(common: [ListFile; 4], own: [ListFile?; 12], comment: fn(Spot, Int) -> Text) -> Tree {
  var entries = List<(Text, Text)>(), sizes = Map<Text, Int>()
  for spot in Spot.all[1..] {
    var size = sizes.get(spot.path.cut_last('/').0) else 0, text = ""
    for line in (own[Int(spot)] else common[spot.path.count("/") + 1]).lines() {
      if not line.contains("+=") { size = 0 }
      text.add("{line}# {comment(spot, size)}\n")
      size += 1
    }

    sizes[spot.path] = size
    entries.push((spot.path, text))
  }

  tree_of(entries.map(((path, text)) => (path[..], text[..])))
}

data Item { folder: Size, code: Text, comment: Text }

// The lines that a board's list is made of, found without the real parser.
fn items(files: [RulesFile], chain: [Size]) -> List<Item> {
  var found = List<Item>()
  for folder in chain {
    for line in files[folder].text.lines() {
      (code, comment) = line.cut('#')
      if not code.contains("+=") { found.clear() }
      found.push(Item { folder, code, comment: (comment else "").trim() })
    }
  }

  found
}

test "an item that still comes from the same file comes from the very same line" (
  common: [ListFile; 4],
  own: [ListFile?; 12],
) {
  tree = list_world(common, own, (spot, at) => "{spot.path} {at}")
  proposal = plan(tree)
  for board in tree.boards {
    had = items(proposal.before, board.chain)
    for at, item in items(proposal.after, board.chain) {
      if item.folder == had[at].folder { expect item == had[at] }
    }
  }
}

// Lines for the same position have the same comment, so none has a reason to lose it.
test "an item that moves up to a new line keeps its comment, and is counted by that line" (
  common: [ListFile; 4],
  own: [ListFile?; 12],
) {
  tree = list_world(common, own, (_, at) => "{at}")
  proposal = plan(tree)
  insertions = proposal.edits.filter(change => change.action is :insert(_))
  for lift in insertions {
    expect Set.of(lift.counterparts).size == lift.counterparts.size
  }

  for board in tree.boards {
    had = items(proposal.before, board.chain)
    for at, item in items(proposal.after, board.chain) {
      // A folder comes after those above it. A copy of a line that's there already is just dropped.
      is_there = proposal.before[item.folder].text.contains("{item.code}# {item.comment}\n")
      if item.folder >= had[at].folder or is_there { continue }

      expect item.comment == had[at].comment
      expect insertions.any(lift => {
        lift.folder == item.folder
          and lift.comment == item.comment
          and lift.counterparts.has(had[at].folder)
      })
    }
  }
}

test "an item that moves down takes the comment of its line, if that's removed" (
  common: [ListFile; 4],
  own: [ListFile?; 12],
) {
  tree = list_world(common, own, (_, at) => "{at}")
  proposal = plan(tree)
  for board in tree.boards {
    had = items(proposal.before, board.chain)
    for at, item in items(proposal.after, board.chain) {
      line = "{item.code}# {had[at].comment}\n"
      is_there = proposal.before[item.folder].text.contains("{item.code}# {item.comment}\n")
      if item.folder > had[at].folder and not is_there {
        expect item.comment == had[at].comment or proposal.after[had[at].folder].text.contains(line)
      }
    }
  }
}

// The lines of a list, without their comments.
type Codes = List<Text>

fn codes(files: [RulesFile], chain: [Size]) -> Codes { items(files, chain).map(item => item.code) }

// Tries passing down every beginning of every list that's needed below. Returns the fewest lines
// at and below the chain's last folder, and then the fewest of those that aren't there today.
fn cheapest(tree: Tree, files: [RulesFile], chain: List<Size>, inherited: Codes) -> (Int, Int) {
  folder = chain[chain.size - 1]
  today = items(files, chain)
  children = tree.folders[folder].children
  var choices = Set.of([inherited]), fewest = (99, 0)
  for board in tree.boards {
    if not board.chain.has(folder) { continue }
    needed = codes(files, board.chain)
    for size in 1..=needed.size { _ = choices.add(needed[..size]) }
  }

  for list in choices {
    if children.is_empty() and list != codes(files, chain) { continue }

    // The file extends what it inherits, or begins again with a = line.
    var starts: List<Size> = if list.starts_with(inherited) { [inherited.size] } else { [] }
    if list.first() is some(first) and not first.contains("+=") { starts.push(0) }
    if starts.is_empty() { continue }

    below = children.map(child => cheapest(tree, files, chain + [child.folder], list))
    for start in starts {
      var lines = below.sum(cost => cost.0), moved = below.sum(cost => cost.1)
      for at in start..list.size {
        lines += 1
        is_there = today.get(at) is some(item) and item.folder == folder and item.code == list[at]
        if not is_there { moved += 1 }
      }

      if (lines, moved) < fewest { fewest = (lines, moved) }
    }
  }

  fewest
}

test "no way to reach so few lines moves fewer of them" (
  common: [ListFile; 4],
  own: [ListFile?; 12],
) {
  tree = list_world(common, own, (_, _) => "")
  proposal = plan(tree)
  best =
    tree.folders[0].children.map(maker => cheapest(tree, proposal.before, [0, maker.folder], []))
  expect proposal.after.sum(file => file.line_count()) == best.sum(cost => cost.0)
  expect proposal.edits.count(change => change.action is :insert(_)) <= best.sum(cost => cost.1)
}

test "with no comments to move, no edit is listed for a file that would say the same" (
  common: [ListFile; 4],
  own: [ListFile?; 12],
) {
  proposal = plan(list_world(common, own, (_, _) => ""))
  for change in proposal.edits {
    had = proposal.before[change.folder].statements

    // Of two copies in one file, one may move up while a third comes in after the other.
    if Set.of(had).size == had.size { expect proposal.after[change.folder].statements != had }
  }
}
