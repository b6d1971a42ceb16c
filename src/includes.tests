expect starts("kb", "") == ["kb", "kb/..", "."]
expect starts("/qmk/kb", "m/a") == ["/qmk/kb", "/qmk/kb/m", "/qmk/kb/m/a", "/qmk/kb/..", "/qmk/"]

// Which of these folders the text names, if every path starts from the one called kb.
fn named(text: Str, folders: [Text]) -> List<Text> {
  paths = folders.map(folder => if folder.is_empty() { "kb" } else { "kb/{folder}" })
  named_folders(text, ["kb"], path => paths.find_where(known => known == path))
    .keys()
    .sorted()
    .map(at => folders[at])
}

test "each ending of a path is tried" {
  folders: List<Text> = ["kb", "kb/m", "kb/m/a", "m", "m/a", "a", "b"]
  expect named("-include kb/m/a/rules.mk# why", folders) == ["kb/m/a", "m/a", "a"]
  expect named("include $(dir $(HERE))../a/rules.mk", ["..", "../a", "a"]) == ["../a", "a"]
}

test "a variable, or a name that only begins or ends alike, names no folder" {
  text = each(
    "include a/common.mk $(ANY)/rules.mk",
    "include old_a/rules.mk old-a/rules.mk v1.a/rules.mk",
    "include a/rules.mk.old a/rules.mk2 a/old_rules.mk",
  )
  expect named(text, ["", "a"]) == []
}

test "a path counts whatever punctuation is around it" {
  text = each("A:=a/rules.mk", "# See `a/rules.mk`", "# As in a/rules.mk.", "$(shell <a/rules.mk;)")
  expect named(text, ["", "a"]) == ["a"]
}

test "a bare name counts only in an include" {
  expect named("include a.mk \\\r\n  rules.mk", ["", "a"]) == [""]
  expect named("# include it in rules.mk\n$(error see rules.mk)", ["", "a"]) == []
}

test "a name may have escapes, or not, and may begin with rules.mk" {
  expect named(each(`include my\ pad\#2/rules.mk`, "# my pad#2/rules.mk"), ["my pad#2"]).size == 1
  expect named(`include a$$\[2\]/rules.mk`, ["a$[2]"]).size == 1
  expect named("include m/rules.mk,2/rules.mk", ["m", "m/rules.mk,2"]) == ["m", "m/rules.mk,2"]
}
