// One key's lines throughout the tree, as the planner changes them. Wherever it isn't held, a key
// has nothing to do with any other, so each is planned by itself.
import ./disk { FolderId }
import ./layout { Layout }
import ./rules { Rule, RulesFile }

// A position in a Draft's `rules`. Lines that say the same thing have the same id.
pub type RuleId = Size

// The rules that a value is made of, in order. All but the first are appends.
pub type Recipe = List<RuleId>

// A line as it's written today. `index` is its position among all of its file's statements.
pub data Written { rule: RuleId, index: Size }

// `offset` is the number of words that the list has before the line. It's 0 for all but a `+=`, and
// none for one whose file starts the list again and fills the same slot later.
pub data Slot { rule: RuleId, offset: Size? }

pub data Draft {
  rules: List<Rule> = [],
  written: Map<FolderId, List<Written>> = Map(),
  written_slots: Map<FolderId, List<Slot>> = Map(),  // one for each written line
  planned: Map<FolderId, List<RuleId>> = Map(),
  held: Set<FolderId> = Set(),  // the folders on the path of a board whose files hold the key
}

// Returns a draft for each key, in the order of the keys, with nothing changed yet.
pub fn drafts_of(files: [RulesFile]) -> List<Draft> {
  var drafts = Map<Text, Draft>(), ids = Map<Rule, RuleId>()
  for folder, file in files {
    for index, statement in file.statements {
      :assignment(rule) = statement else continue
      edit draft = drafts.get_or_insert(rule.key, Draft {})
      if not ids.has(rule) {
        ids[rule] = draft.rules.size
        draft.rules.push(rule)
      }

      draft.written.get_or_insert(folder, []).push(Written { rule: ids[rule], index })
      draft.planned.get_or_insert(folder, []).push(ids[rule])
    }
  }

  drafts.values().sorted_by(draft => draft.key())
}

pub fn Draft.key(self) -> Str { @rules[0].key }

pub fn Draft.may_edit(self, layout: Layout, folder: FolderId) -> Bool {
  not layout.is_pinned[folder] and not @held.has(folder)
}

pub fn Draft.line_count(self) -> Int { @planned.values().sum(lines => lines.size) }

// What the planned lines in these folders make of an inherited value.
pub fn Draft.recipe(self, folders: [FolderId], inherited: [RuleId] = []) -> Recipe {
  var recipe = copy inherited
  for folder in folders {
    lines = @planned.get(folder) else continue
    for id in lines {
      match @rules[id].operator {
        :set | :set_simple => recipe = [id]
        :append => recipe.push(id)
        :set_if_unset => if recipe.is_empty() { recipe.push(id) }
      }
    }
  }

  recipe
}

// Whether the planned lines in these folders make the inherited value irrelevant.
pub fn Draft.replaces_value(self, folders: [FolderId]) -> Bool {
  folders.any(folder => {
    @planned.get(folder) is some(lines) and lines.any(id => @rules[id].operator.replaces)
  })
}

// Different recipes can give the same value, as `A = x y` does and `A = x` with `A += y`.
pub fn Draft.is_same_value(self, a: [RuleId], b: [RuleId]) -> Bool {
  if a.is_empty() or b.is_empty() { return a.size == b.size }

  @rules[a[0]].operator == @rules[b[0]].operator
    and a.sum(id => @rules[id].words.size) == b.sum(id => @rules[id].words.size)
    and (a == b or @words(a) == @words(b))
}

// The positions at which an alias takes a chain out of the named folders with a value that has to
// stay. What lies beyond is another patch's to edit, and that may drop a line for repeating the
// value. It can't if the board overrides it with something else. But if the chain comes back in,
// this patch could come to rely on a new value, which the other doesn't know to pass on.
pub fn Draft.kept_exits(self, layout: Layout, chain: [FolderId]) -> List<Size> {
  var exits = List<Size>()
  for at in 1..chain.size {
    if layout.is_named[chain[at]] or not layout.is_named[chain[at - 1]] { continue }

    comes_back = chain[at..].any(folder => layout.is_named[folder])
    if comes_back or not @overrides(@recipe(chain), @recipe(chain[..at])) { exits.push(at) }
  }

  exits
}

// Whether a board's value starts again, and doesn't begin with the one that was passed down to it.
fn Draft.overrides(self, last: [RuleId], passed: [RuleId]) -> Bool {
  if last.is_empty() or not @rules[last[0]].operator.replaces { return false }

  passed.is_empty()
    or @rules[passed[0]].operator != @rules[last[0]].operator
    or not @words(last).starts_with(@words(passed))
}

fn Draft.words(self, recipe: [RuleId]) -> List<Text> { recipe.flat_map(id => @rules[id].words) }
