// Lifts common lines into parents, with exceptions, one region of the tree at a time.
import ./disk { FolderId }
import ./draft { Draft, Recipe }
import ./layout { Layout }
import ./placement { Node, place }
import ./tree { Chain }

pub fn lift_common(edit draft: Draft, layout: Layout) {
  var line_counts = Map<FolderId, Int>()
  for folder, lines in draft.planned {
    if layout.regions[folder] is some(root) { line_counts.get_or_insert(root, 0) += lines.size }
  }

  for root, line_count in line_counts {
    // A single line can only be improved on by dropping it, which has been tried.
    if line_count < 2 { continue }

    region = survey_region(draft, layout, root)
    placed = place(region.nodes, region.inherited, draft.rules)
    if placed.sum(lines => lines.size) >= line_count { continue }

    for folder, at in region.positions {
      if not placed[at].is_empty() or draft.planned.has(folder) {
        draft.planned[folder] = placed[at]
      }
    }
  }
}

data Region {
  inherited: Recipe,
  nodes: List<Node> = [],
  positions: Map<FolderId, Size> = Map(),  // each folder's position in `nodes`
}

// Wherever a board's chain ends in the region or leaves it, the value has to stay what it is.
fn survey_region(draft: Draft, layout: Layout, root: FolderId) -> Region {
  var region = Region { inherited: inherited_at(draft, layout, root) }
  for index in layout.through[root] {
    chain = layout.chains[index]
    start = position_in(chain, root)
    var end = start, last: Size? = none
    while end < chain.size and layout.regions[chain[end]] == root {
      last = region.node_for(draft, chain[end], last)
      end += 1
    }

    // A board that sets the key after it has left doesn't care what the region does.
    if draft.replaces_value(chain[end..]) { continue }

    at = last else panic("a region's root is in the region")
    region.nodes[at].need = draft.recipe(chain[start..end], region.inherited)
  }

  region
}

// If the paths to a root bring it different values, the region is planned as if it inherited
// nothing. Every board then gets the same lines as before, so its value is kept on all the paths.
fn inherited_at(draft: Draft, layout: Layout, root: FolderId) -> Recipe {
  var agreed: Recipe? = none
  for index in layout.through[root] {
    chain = layout.chains[index]
    recipe = draft.recipe(chain[..position_in(chain, root)])
    if agreed is some(earlier) and earlier != recipe { return [] }
    agreed = recipe
  }

  agreed else []
}

fn position_in(chain: Chain, folder: FolderId) -> Size {
  chain.find(folder) else panic("the chain was listed as passing through the folder")
}

fn Region.node_for(edit self, draft: Draft, folder: FolderId, parent: Size?) -> Size {
  if @positions.get(folder) is some(at) { return at }

  var node = Node { parent, depth: if parent is some(above) { @nodes[above].depth + 1 } else { 0 } }
  if draft.written.get(folder) is some(lines) {
    node.written = Set.of(lines.map(line => line.rule))
  }

  @positions[folder] = @nodes.size
  @nodes.push(node)
  @nodes.size - 1
}
