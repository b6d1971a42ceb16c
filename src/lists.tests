// Plans random trees whose lists are full of repeats, and follows each item of each board's list
// from the line that gave it to the line that gives it afterward.
import ./helpers { tree_of }
import ./plan { plan }
import ./rules { RulesFile }
import ./tree { Tree }
import ./worlds { Spot }

table Start | lines: List<Str> {
  inherits  | []
  extends   | ["S += x"]
  restarts  | ["S = m"]
  differs   | ["S = n"]
}

type Word = x | y
type Words = List<Word> where it.size <= 3
data ListFile { start: Start, words: Words }

fn ListFile.lines(self) -> List<Text> {
  @start.lines.map(line => "{line}") + @words.map(word => "S += {word.name}")
}

// Each folder has the lines that its level shares, or else its own. `comment` is given each line's
// folder and its position in the list.
fn list_world(common: [ListFile; 4], own: [ListFile?; 12], comment: fn(Spot, Int) -> Text) -> Tree {
  var entries = List<(Text, Text)>(), sizes = Map<Text, Int>()
  for spot in Spot.all[1..] {
    var size = sizes.get(spot.path.cut_last('/').0) else 0, text = ""
    for line in (own[Int(spot)] else common[spot.path.count("/") + 1]).lines() {
      if not line.contains("+=") { size = 0 }
      text.add("{line}# {comment(spot, size)}\n")
      size += 1
    }

    sizes[spot.path] = size
    entries.push((spot.path, text))
  }

  tree_of(entries.map(((path, text)) => (path[..], text[..])))
}

data Item { folder: Size, code: Text, comment: Text }

// The lines that a board's list is made of, found without the real parser.
fn items(files: [RulesFile], chain: [Size]) -> List<Item> {
  var found = List<Item>()
  for folder in chain {
    for line in files[folder].text.lines() {
      (code, comment) = line.cut('#')
      if not code.contains("+=") { found.clear() }
      found.push(Item { folder, code, comment: (comment else "").trim() })
    }
  }

  found
}

test "an item that still comes from the same file comes from the very same line" (
  common: [ListFile; 4],
  own: [ListFile?; 12],
) {
  tree = list_world(common, own, (spot, at) => "{spot.path} {at}")
  proposal = plan(tree)
  for board in tree.boards {
    had = items(proposal.before, board.chain)
    for at, item in items(proposal.after, board.chain) {
      if item.folder == had[at].folder { expect item == had[at] }
    }
  }
}
