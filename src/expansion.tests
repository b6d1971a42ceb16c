// Each entry is a key and the text that's stored for it.
fn expanded(text: Str, stored: [(Text, Text)]) -> Text? {
  expand(
    text,
    Map.of(
      stored,
      ((key, value)) => (key, Setting { operator: :set, words: [value], sources: [] }),
    ),
  )
}

test "references are followed through other keys, and one that isn't set is empty" {
  expect expanded("$(A)|$\{B}|$(C)|$(A)", [("A", "<$(B)>"), ("B", "b ")]) == "<b >|b ||<b >"
}

test "strip leaves one space between words, and doesn't change the keys that it reads" {
  expect expanded("[$(strip $(A)\u{b}c, )$(A)]", [("A", " a \t\nb\u{a0} ")])
    == "[a b\u{a0} c, a \t\nb\u{a0} ]"
}

test "a key that leads back to itself can't be expanded" {
  stored: List<(Text, Text)> = [("A", "x $(A)"), ("B", "$(strip $(C))"), ("C", "$(B)"), ("D", "d")]
  expect expanded(each("$(A)", "$(D)$(B)", "$(C)"), stored) is none
  expect expanded("$(D)$(D)", stored) == "dd"
}

test "an expansion may reach 1,000,000 bytes, but not pass them" {
  stored: List<(Text, Text)> = [("HALF", "é".repeat(250_000)), ("GAP", " ".repeat(500_000))]
  expect expanded("$(HALF)$(HALF)", stored)?.size == 1_000_000
  expect expanded("$(HALF)$(strip $(GAP)$(GAP))$(HALF)", stored)?.size == 1_000_000
  expect expanded(each("$(HALF)$(HALF).", "$(strip $(GAP) $(GAP))"), stored) is none
}

test "a text with no $ has no limit" {
  expect expanded("x".repeat(1_000_001), [])?.size == 1_000_001
}

// K0 has the given text, and each later key has `step`, in which @ is the key before it.
fn ladder(first: Str, step: Str, count: Size) -> List<(Text, Text)> {
  List.filled_by(
    count + 1,
    at => ("K{at}", if at == 0 { "{first}" } else { step.replace("@", "$(K{at - 1})") }),
  )
}

test "keys that double each other end quickly, even if they come to nothing" {
  expect expanded("$(K200)", ladder("", "@$(strip @)", 200)) == ""
  expect expanded("$(K200)", ladder("x", "@@", 200)) is none
}

test "there's no limit to how deep references and strips go" {
  expect expanded("$(K100000)", ladder("", "@x", 100_000)) == "x".repeat(100_000)
  expect expanded("{"$(strip ".repeat(100_000)}x{")".repeat(100_000)}", []) == "x"
}
