// Holds the text that `propose` prints to the text that `patch` prints, on random trees.
import ./helpers { tree_of }
import ./patch { patch }
import ./plan { plan }
import ./worlds { Lines, Twists, assignments, file_in, world }

// `place` is a file for an insertion, and a file and a line for a removal.
data Listed { is_removal: Bool, place: Text, rule: Text, reason: Text }

fn listed_edits(printed: Str) -> List<Listed> {
  printed.lines().filter_map(row => {
    if not row.starts_with("  ") { return none }

    (place, some(rest)) = row[4..].cut_text(": ") else panic("an edit names its file")
    (rule, some(reason)) = rest.cut_text("  (") else panic("an edit gives its reason")
    Listed { is_removal: row.starts_with("  - "), place, rule, reason: reason.trim_suffix(")") }
  })
}

// Applies a diff strictly, to files whose every line ends with a line break.
fn patched(files: Map<Text, Text>, diff: Str) -> Map<Text, Text> {
  var changed = copy files
  for section in "\n{diff}".split_text("\n--- ").list()[1..] {
    rows = section.trim_suffix("\n").split('\n').list()
    name = rows[1].trim_prefix("+++ b/")
    var lines = files[name].split('\n').map(row => "{row}"), at = 0
    for row in rows[2..] {
      if row.starts_with("@@") {
        (start, count) = row.split(' ').list()[2].cut(',')
        at = (start.to_int() else panic("a hunk says where it starts"))
          - if count == "0" { 0 } else { 1 }
      } else if row.starts_with("+") {
        lines.insert(at, row[1..])
        at += 1
      } else {
        expect lines[at] == row[1..]
        if row.starts_with("-") { _ = lines.remove(at) } else { at += 1 }
      }
    }

    changed[name] = lines.join("\n")
  }

  changed
}

fn is_subsequence(part: [Text], whole: [Text]) -> Bool {
  var matched = 0
  for item in whole {
    if matched < part.size and part[matched] == item { matched += 1 }
  }

  matched == part.size
}

test "the listed edits, at the listed lines, are what the patch does" (
  common: [Lines; 4],
  own: [Lines?; 12],
  twists: Twists,
) {
  tree = world(common, own, twists)
  proposal = plan(tree)
  printed = report(proposal)
  listed = listed_edits(printed)
  before = Map.of(tree.folders, folder => (file_in(folder.path), folder.file.text))
  after = patched(before, patch(proposal).utf8() else panic("the files are UTF-8"))

  // A diff may pick either of two equal lines, so it's the results that are compared.
  var matched = 0
  for name, text in before {
    var kept = List<Text>()
    for source in assignments(name, text) {
      if listed.first_where(change => change.place == source.place) is some(removal) {
        expect removal.is_removal and removal.rule == source.text()
        matched += 1
      } else {
        kept.push(source.text())
      }
    }

    added = listed
      .filter(change => not change.is_removal and change.place == name)
      .map(change => change.rule)
    matched += added.size
    written = assignments(name, after[name]).map(source => source.text())
    expect written.sorted() == (kept + added).sorted()
    expect is_subsequence(kept, written)
      and is_subsequence(added.filter(rule => rule.starts_with("K")), written)
    expect after[name].count("# note") == text.count("# note")
  }

  expect matched == listed.size

  had = before.values().sum(text => text.count("\n"))
  has = after.values().sum(text => text.count("\n"))
  if listed.is_empty() {
    expect after == before and printed.starts_with("Nothing to propose")
  } else {
    expect printed.contains("\n{had} lines would become {has},")
  }
}

test "a line that moves up is counted by an insertion above it" (
  common: [Lines; 4],
  own: [Lines?; 12],
  twists: Twists,
) {
  proposal = plan(world(common, own, twists))
  listed = listed_edits(report(proposal))
  moved = listed.filter(change => change.reason == "moves up")
  lifts = listed.filter(change => change.reason.starts_with("replaces "))
  expect moved.size
    == lifts.sum(lift => lift.reason.words().list()[1].to_int() else panic("it has a count"))
  for change in moved {
    expect lifts.any(lift => {
      lift.rule == change.rule and change.place.starts_with(lift.place.trim_suffix("rules.mk"))
    })
  }
}

test "a named alias counts as a board, and has the holds of the files that it reads, but no lines" {
  holder = "ifdef A\nendif\n"
  tree = tree_of([("m", holder), ("m/a", holder), ("n", holder), ("n/old", "-> m/a")])
  expect report(plan(tree, ["n/old"]))
    == "Nothing to propose for 1 board in 0 lines.\nm/a/rules.mk holds A.\nn/rules.mk holds A.\n"
  expect report(plan(tree, ["m"]))
    == "Nothing to propose for 1 board in 4 lines.\nm/rules.mk holds A.\nm/a/rules.mk holds A.\n"
}

test "a board whose settings are unknown isn't counted, but the files that it reads are" {
  tree = tree_of([("m", "include x\n"), ("m/a", "A = $(B)\n"), ("n", "C = $(D)\n")])
  expect report(plan(tree, ["m/a"])) == """
    Nothing to propose for 0 boards in 1 line.
    1 path couldn't be read. The files above and below are left as they are.
    m/a/rules.mk holds A, B.

    """
}
