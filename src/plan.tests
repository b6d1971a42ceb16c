// Plans random trees, and judges the result by a model that's written from the brief alone.
import ./helpers { tree_of }

table Spot | path: Str {
  top      | ""
  m        | "m"
  m_p      | "m/p"
  m_p_1    | "m/p/1"
  m_p_2    | "m/p/2"
  m_p_3    | "m/p/3"
  m_q      | "m/q"
  m_q_1    | "m/q/1"
  m_q_2    | "m/q/2"
  n        | "n"
  n_p      | "n/p"
  n_q      | "n/q"
}

table Line | text: Str {
  set_a    | "K = a\n"
  set_b    | "K = b # why\n"
  set_a_x  | "K = a \\\n  x\n"
  set_none | "K =\n"
  add_x    | "K += x\n"
  add_y    | "K += y\n"
  default  | "K ?= b\n"
  other    | "L = a\n"
  comment  | "# note\n"
}

type Twist =
  | marker(Spot)
  | alias(inside: Spot, target: Spot)
  | denied(Spot)
  | garbled(Spot)
  | is_shared(Spot)

type Lines = List<Line> where it.size <= 3
type Twists = List<Twist> where it.size <= 4

// Each folder has the lines that its level shares, so that there's much to lift, or else its own.
fn world(common: [Lines; 4], own: [Lines?; 12], twists: [Twist]) -> Tree {
  var entries = List<(Text, Text)>()
  for spot in Spot.all {
    depth = if spot is :top { 0 } else { spot.path.count("/") + 1 }
    lines = own[Int(spot)] else common[depth]
    var text = lines.map(line => line.text).join("")
    if twists.has(:garbled(spot)) { text.add("include x\n") }
    if not text.is_empty() { entries.push((spot.path, text)) }
  }

  for at, twist in twists {
    match twist {
      :marker(spot) => entries.push((spot.path, "board"))
      :alias(inside, target) =>
        entries.push(("{inside.path}/alias{at}".trim_prefix("/"), "-> {target.path}"))
      :denied(spot) => entries.push((spot.path, "denied"))
      :is_shared(spot) => entries.push((spot.path, "shared"))
      :garbled(_) => {}
    }
  }

  tree_of(entries.map(((path, text)) => (path[..], text[..])))
}

// Reads the files' text as make would. `given` is what the build itself has set for K.
fn model(files: [RulesFile], chain: [Size], given: Str?) -> Map<Text, Text> {
  var values = Map<Text, Text>()
  if given is some(value) { values["K"] = value }
  for id in chain {
    for line in files[id].text.replace("\\\n", " ").lines() {
      words = line.cut('#').0.words().list()
      [key, operator, ..] = words else continue
      value = words[2..].join(" ")
      if operator == "=" or not values.has(key) {
        values[key] = value
      } else if operator == "+=" {
        values[key] = "{values[key]} {value}".trim()
      }
    }
  }

  values
}

fn line_breaks(files: [RulesFile]) -> Int { files.sum(file => file.text.count("\n")) }

test "no board changes, nothing unread is touched, and the tree doesn't grow" (
  common: [Lines; 4],
  own: [Lines?; 12],
  twists: Twists,
) {
  tree = world(common, own, twists)
  before = tree.files()
  after = plan(tree).proposal.after
  for board in tree.boards {
    expect model(after, board.chain, none) == model(before, board.chain, none)
    expect model(after, board.chain, "built in") == model(before, board.chain, "built in")
  }

  for twist in twists {
    :denied(spot) | :garbled(spot) = twist else continue
    for id, folder in tree.folders {
      is_above = folder.path.is_empty() or "{spot.path}/".starts_with("{folder.path}/")
      if is_above { expect after[id] == before[id] }
    }
  }

  expect after == before or line_breaks(after) < line_breaks(before)
}

test "once it's applied, the boards are the same ones and nothing is left to propose" (
  common: [Lines; 4],
  own: [Lines?; 12],
  twists: Twists,
) {
  tree = world(common, own, twists)
  var folders = copy tree.folders
  for id, file in plan(tree).proposal.after {
    if file == folders[id].file { continue }
    folders[id].file = file
    folders[id].file_state = :parsed
  }

  applied = Tree.new(folders)
  expect applied.boards == tree.boards and applied.unknown_boards == tree.unknown_boards
  expect plan(applied).edits == []
}
