import ./rules { RulesFile, assignments }

const set_a: RuleId = 0
const set_b: RuleId = 1
const add_x: RuleId = 2
const add_y: RuleId = 3

fn four_rules() -> List<Rule> {
  assignments(RulesFile.parse("K = a\nK = b\nK += x\nK += y").statements)
}

// A root with a child for each need.
fn family(needs: [Recipe]) -> List<Node> {
  var nodes: List<Node> = [Node {}]
  for need in needs { nodes.push(Node { parent: 0, depth: 1, need }) }
  nodes
}

test "the common value goes up, and the odd one out gets an exception" {
  expect place(family([[set_a], [set_b], [set_a]]), [], four_rules()) == [[set_a], [], [set_b], []]
}

test "no exception can unset a key" {
  expect place(family([[set_a], [set_a], []]), [], four_rules()) == [[], [set_a], [set_a], []]
}

test "only the common start of a list goes up" {
  expect place(family([[add_x, add_y], [add_x, add_x]]), [], four_rules())
    == [[add_x], [add_y], [add_x]]
  expect place(family([[add_x, add_y], [add_y]]), [], four_rules()) == [[], [add_x, add_y], [add_y]]
}

test "what's inherited isn't written again" {
  expect place(family([[set_a], [set_a, add_x]]), [set_a], four_rules()) == [[], [], [add_x]]
}

// All that a file can usefully say with at most two of these rules.
const file_choices: List<List<RuleId>> = [
  [],
  [0],
  [1],
  [2],
  [3],
  [0, 2],
  [0, 3],
  [1, 2],
  [1, 3],
  [2, 2],
  [2, 3],
  [3, 2],
  [3, 3],
]

fn outcome(inherited: [RuleId], lines: [RuleId]) -> Recipe {
  if lines.first() is some(first) and first <= set_b { copy lines } else { inherited + lines }
}

// Tries every choice of lines in every folder. Returns 99 if none meets the needs.
fn fewest_lines(nodes: [Node], at: Size, inherited: [RuleId]) -> Int {
  var fewest = 99
  for lines in file_choices {
    value = outcome(inherited, lines)
    if nodes[at].need is some(need) and need != value { continue }

    var total = lines.size
    for child in at + 1..nodes.size {
      if nodes[child].parent == at { total += fewest_lines(nodes, child, value) }
    }

    fewest = min(fewest, total)
  }

  fewest
}

type FileChoice = Size where it < 13

test "every need is met, and trying everything finds nothing shorter" (
  files: [FileChoice; 8],
  inner_boards: [Bool; 3],
) {
  parents: List<Size?> = [none, 0, 0, 1, 1, 2, 2, 2]
  var nodes = List<Node>(), values = List<Recipe>()
  for at, parent in parents {
    values.push(
      outcome(if parent is some(above) { values[above] } else { [] }, file_choices[files[at]])
    )
    is_board = at >= 3 or inner_boards[at]
    nodes.push(Node { parent, need: if is_board { values[at] } else { none } })
  }

  placed = place(nodes, [], four_rules())
  for at, node in nodes {
    values[at] = outcome(if node.parent is some(above) { values[above] } else { [] }, placed[at])
    if node.need is some(need) { expect values[at] == need }
  }

  expect placed.sum(lines => lines.size) <= fewest_lines(nodes, 0, [])
}
