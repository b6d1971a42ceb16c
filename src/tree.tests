import file_details
import system { FakeDisk }
import ./show

with Fs, Disk, FileInfo, FileControl = FakeDisk.new()

test "an alias inherits from the folders above the link" {
  Fs.write_file("kb/acme/rules.mk", "MAKER = acme\n")
  Fs.write_file("kb/acme/pad/v1/rules.mk", "MCU = avr\n")
  Fs.write_file("kb/budget/rules.mk", "MAKER = budget\n")
  file_details.make_symlink("../acme/pad", "kb/budget/clone")
  expect show.show(Tree.new(disk.scan("kb")), []).text == """
    acme/pad/v1
      MAKER = acme  (acme/rules.mk:1)
      MCU = avr  (acme/pad/v1/rules.mk:1)

    budget/clone/v1 (alias of acme/pad/v1)
      MAKER = budget  (budget/rules.mk:1)
      MCU = avr  (acme/pad/v1/rules.mk:1)

    """
}

test "aliases that lead to each other are followed until the path would repeat" {
  Fs.write_file("kb/a/keyboard.json", "")
  Fs.write_file("kb/b/keyboard.json", "")
  file_details.make_symlink("../b", "kb/a/to_b")
  file_details.make_symlink("../a", "kb/b/to_a")
  tree = Tree.new(disk.scan("kb"))
  expect tree.boards.map(board => board.name).sorted() == ["a", "a/to_b", "b", "b/to_a"]
  expect tree.problems().map(problem => problem.path) == ["b/to_a", "a/to_b"]
}

test "a problem is listed once, but every path to it is known" {
  Fs.write_file("kb/a/rules.mk", "include x\n")
  file_details.make_symlink("a", "kb/b")
  tree = Tree.new(disk.scan("kb"))
  expect tree.problems().size == 1 and tree.unread.size == 2
  expect tree.unknown_boards.map(board => board.name) == ["a", "b"]
}
