// One key's lines throughout the tree, as the planner changes them. Wherever it isn't held, a key
// has nothing to do with any other, so each is planned by itself.
import ./disk { FolderId }
import ./layout { Layout }
import ./rules { Rule, RulesFile }

// A position in a Draft's `rules`. Lines that say the same thing have the same id.
pub type RuleId = Size

// The rules that a value is made of, in order. All but the first are appends.
pub type Recipe = List<RuleId>

// A line as it's written today. `index` is its position among all of its file's statements.
pub data Written { rule: RuleId, index: Size }

pub data Draft {
  rules: List<Rule> = [],
  written: Map<FolderId, List<Written>> = Map(),
  planned: Map<FolderId, List<RuleId>> = Map(),
  held: Set<FolderId> = Set(),  // the folders on the path of a board whose files hold the key
}

// Returns a draft for each key, in the order of the keys, with nothing changed yet.
pub fn drafts_of(files: [RulesFile]) -> List<Draft> {
  var drafts = Map<Text, Draft>(), ids = Map<Rule, RuleId>()
  for folder, file in files {
    for index, statement in file.statements {
      :assignment(rule) = statement else continue
      edit draft = drafts.get_or_insert(rule.key, Draft {})
      if not ids.has(rule) {
        ids[rule] = draft.rules.size
        draft.rules.push(rule)
      }

      draft.written.get_or_insert(folder, []).push(Written { rule: ids[rule], index })
      draft.planned.get_or_insert(folder, []).push(ids[rule])
    }
  }

  drafts.values().sorted_by(draft => draft.key())
}

pub fn Draft.key(self) -> Str { @rules[0].key }

pub fn Draft.may_edit(self, layout: Layout, folder: FolderId) -> Bool {
  not layout.is_pinned[folder] and not @held.has(folder)
}

pub fn Draft.line_count(self) -> Int { @planned.values().sum(lines => lines.size) }

// What the planned lines in these folders make of an inherited value.
pub fn Draft.recipe(self, folders: [FolderId], inherited: [RuleId] = []) -> Recipe {
  var recipe = copy inherited
  for folder in folders {
    lines = @planned.get(folder) else continue
    for id in lines {
      match @rules[id].operator {
        :set | :set_simple => recipe = [id]
        :append => recipe.push(id)
        :set_if_unset => if recipe.is_empty() { recipe.push(id) }
      }
    }
  }

  recipe
}

// Whether the planned lines in these folders make the inherited value irrelevant.
pub fn Draft.replaces_value(self, folders: [FolderId]) -> Bool {
  folders.any(folder => {
    @planned.get(folder) is some(lines) and lines.any(id => @rules[id].operator.replaces)
  })
}

// Different recipes can give the same value, as `A = x y` does and `A = x` with `A += y`.
pub fn Draft.is_same_value(self, a: [RuleId], b: [RuleId]) -> Bool {
  if a.is_empty() or b.is_empty() { return a.size == b.size }

  @rules[a[0]].operator == @rules[b[0]].operator
    and a.sum(id => @rules[id].words.size) == b.sum(id => @rules[id].words.size)
    and (a == b or a.flat_map(id => @rules[id].words) == b.flat_map(id => @rules[id].words))
}
