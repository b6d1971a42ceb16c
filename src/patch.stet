// Writes a proposal as a unified diff, for `patch -p1` or `git apply -p1` in the top folder.
import diff
import system
import ./proposal { Proposal }

const context_lines = 3

// There are no `diff --git` headers. With them, git would take the paths from the top of its
// repository, and skip them all if the tree is a subfolder.
pub fn patch(proposal: Proposal) -> List<u8> {
  var patch = List<u8>()
  for id, folder in proposal.tree.folders {
    hunks = diff.unified(proposal.before[id].text, proposal.after[id].text, context_lines)
    if hunks.is_empty() { continue }

    path = folder.file_path()
    old_name = if folder.file_state is :absent { "/dev/null" } else { quoted("a/{path}") }
    patch.extend("--- {old_name}\n+++ {quoted("b/{path}")}\n")
    patch.extend(hunks)
  }

  patch
}

// Both tools read a name in quotes as C would, so any name that Linux allows can be written.
fn quoted(path: Str) -> Text {
  var escaped = "", needs_quotes = false
  for byte in system.raw_name_bytes(path) {
    if byte is not '!'..='~' or byte is '"' | '\\' { needs_quotes = true }
    match byte {
      '"' | '\\' => escaped.add("\\{Char(byte)}")
      ' '..='~' => escaped.push(byte)
      else => escaped.add("\\{Int(byte).to_radix(8, 3)}")
    }
  }

  if needs_quotes { "\"{escaped}\"" } else { escaped }
}

expect quoted("a/pad_v2/rules.mk") == "a/pad_v2/rules.mk"
expect quoted("a/my \"é\"\\\n") == `"a/my \"\303\251\"\\\012"`
