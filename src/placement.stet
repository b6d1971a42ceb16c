// Finds the fewest lines that give each folder of a tree the value that it needs.
//
// A folder can pass on what it inherits, extend that with appends, or start again with a `=` or a
// `:=`. The only values worth passing down are the needed recipes and their beginnings. So one pass
// upward finds each folder's cheapest choice for each of those that it might inherit, and one pass
// downward reads the choices off. A lift and its exceptions both fall out of that.
import ./draft { Recipe, RuleId, Slot }
import ./rules { Rule }
import ./slots { offset_of, words_after }

// A folder. The root comes first, and every other node comes after its parent.
pub data Node {
  parent: Size? = none,
  depth: Size = 0,
  written: Set<Slot> = Set(),  // the lines that are in its file today
  need: Recipe? = none,
}

// These are compared in order, so each field only settles a tie in those above it.
data Cost {
  unmet_needs: Int = 0,
  lines: Int = 0,
  new_lines: Int = 0,
  // Prefers to keep an original over its deeper copy, and to lift a line no higher than it must go.
  awkwardness: Int = 0,
}

Cost is Ordered

fn Cost.plus(self, other: Cost, times: Int = 1) -> Cost {
  Cost {
    unmet_needs: @unmet_needs + times * other.unmet_needs,
    lines: @lines + times * other.lines,
    new_lines: @new_lines + times * other.new_lines,
    awkwardness: @awkwardness + times * other.awkwardness,
  }
}

fn line_cost(node: Node, slot: Slot) -> Cost {
  if node.written.has(slot) { return Cost { lines: 1, awkwardness: node.depth } }
  Cost { lines: 1, new_lines: 1, awkwardness: -node.depth }
}

// A recipe's number in a trie, which is always larger than those of its beginnings.
type State = Size

const unset: State = 0

// Each state but `unset` is a shorter one with one more rule.
type Trie {
  steps: Map<(State, RuleId), State> = Map(),
  origins: List<(State, RuleId)> = [],
  word_counts: List<Size?>,  // by state
}

fn Trie.state_of(edit self, recipe: [RuleId], rules: [Rule]) -> State {
  var state = unset
  for rule in recipe {
    if not @steps.has((state, rule)) {
      @origins.push((state, rule))
      @word_counts.push(words_after(rules[rule], @word_counts[state]))
      @steps[(state, rule)] = @origins.size
    }

    state = @steps[(state, rule)]
  }

  state
}

fn Trie.origin(self, state: State) -> (State, RuleId)? { @origins.get(state - 1) }

fn Trie.last_rules(self, state: State, count: Size) -> List<RuleId> {
  var rules = List<RuleId>(), at = state
  while rules.size < count {
    (shorter, rule) = @origin(at) else panic("a choice writes no more rules than its recipe has")
    rules.push(rule)
    at = shorter
  }

  rules.reversed()
}

// The folder writes the last `line_count` rules of `passes_on`. If that's 0, it passes on what it
// inherits. The cost covers everything below it too.
data Choice { cost: Cost, line_count: Size = 0, passes_on: State = unset }

// A folder's best choice for each state that it may inherit. `otherwise` is for all the states that
// nothing at or below it can use.
data Choices { by_state: Map<State, Choice>, otherwise: Choice }

// What each state costs if a folder passes it on: `base`, plus the state's own entry if it has one.
data Outlook { base: Cost = Cost {}, extra: Map<State, Cost> = Map() }

fn Outlook.add(edit self, state: State, cost: Cost) {
  edit extra = @extra.get_or_insert(state, Cost {})
  extra = extra.plus(cost)
}

fn Outlook.add_child(edit self, child: Choices) {
  @base = @base.plus(child.otherwise.cost)
  for state, choice in child.by_state { @add(state, choice.cost.plus(child.otherwise.cost, -1)) }
}

fn Outlook.add_need(edit self, trie: Trie, need: State) {
  @base.unmet_needs += 1
  @add(need, Cost { unmet_needs: -1 })

  var state = need
  while trie.origin(state) is some((shorter, _)) {
    @add(shorter, Cost {})
    state = shorter
  }
}

fn best_choices(node: Node, outlook: Outlook, trie: Trie, rules: [Rule]) -> Choices {
  var by_state = Map<State, Choice>(), otherwise = Choice { cost: outlook.base }
  for state, extra in outlook.extra {
    by_state[state] = Choice { cost: outlook.base.plus(extra), passes_on: state }
  }

  // Longer recipes go first, so each state's choice is settled before a shorter one builds on it.
  for state in reverse by_state.keys().sorted() {
    (shorter, rule) = trie.origin(state) else continue
    slot = Slot { rule, offset: offset_of(rules[rule], trie.word_counts[shorter]) }
    rest = by_state[state]
    written = Choice {
      cost: rest.cost.plus(line_cost(node, slot)),
      line_count: rest.line_count + 1,
      passes_on: rest.passes_on,
    }

    if written.cost < by_state[shorter].cost { by_state[shorter] = written }
    if rules[rule].operator.replaces and written.cost < otherwise.cost { otherwise = written }
  }

  // Whatever is inherited, a folder may start again.
  for state in by_state.keys() {
    if otherwise.cost < by_state[state].cost { by_state[state] = otherwise }
  }

  Choices { by_state, otherwise }
}

// Returns each node's lines. There has to be some way to meet every need, as there is when the
// needs are what today's lines give. `unseen_words` counts an inherited value that the recipes
// leave out, since the offsets of the written lines include it.
pub fn place(
  nodes: [Node],
  inherited: [RuleId],
  rules: [Rule],
  unseen_words: Size? = none,
) -> List<List<RuleId>> {
  var trie = Trie { word_counts: [unseen_words] }
  var outlooks = List.filled(nodes.size, Outlook {}), choices = List<Choices>()
  for at, node in reverse nodes {
    if node.need is some(need) {
      state = trie.state_of(need, rules)
      outlooks[at].add_need(trie, state)
    }

    best = best_choices(node, outlooks[at], trie, rules)
    if node.parent is some(parent) { outlooks[parent].add_child(best) }
    choices.push(best)
  }

  choices.reverse()

  var lines = List<List<RuleId>>(), passed_on = List<State>()
  start = trie.state_of(inherited, rules)
  for at, node in nodes {
    state = if node.parent is some(parent) { passed_on[parent] } else { start }
    choice = choices[at].by_state.get(state) else choices[at].otherwise
    if choice.cost.unmet_needs > 0 { panic("today's lines are one way to meet every need") }

    lines.push(trie.last_rules(choice.passes_on, choice.line_count))
    passed_on.push(if choice.line_count == 0 { state } else { choice.passes_on })
  }

  lines
}
