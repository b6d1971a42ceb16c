// These tests run the real main on a simulated machine.
import server/scenarios { CommandResult, run_command, write_file }

fn with_acme(scene: fn()) {
  scenarios.run(main, autostart: false, () => {
    write_file("kb/acme/rules.mk", "MCU = avr\nSRC += acme.c\n")
    write_file("kb/acme/pad/keyboard.json", "")
    write_file("kb/acme/pad/v2/rules.mk", "# Revision 2\nSRC += led.c\nMCU = arm\n")
    write_file("kb/acme/pad2/rules.mk", "")
    write_file("kb/acme/docs/readme.md", "")
    scene()
  })
}

const pad2 = "acme/pad2\n  MCU = avr  (acme/rules.mk:1)\n  SRC += acme.c  (acme/rules.mk:2)\n"

test "show lists each board's settings, and where they came from" with scenarios {
  with_acme(() => {
    stdout = """
      acme/pad
        MCU = avr  (acme/rules.mk:1)
        SRC += acme.c  (acme/rules.mk:2)

      acme/pad/v2
        MCU = arm  (acme/pad/v2/rules.mk:3)
        SRC += acme.c led.c
            SRC += acme.c  (acme/rules.mk:2)
            SRC += led.c  (acme/pad/v2/rules.mk:2)

      {pad2}
      """
    expect run_command("show kb") == CommandResult { stdout }
  })
}

test "show can be asked for a board, or for all that's below a folder" with scenarios {
  with_acme(() => {
    expect run_command("show kb acme/pad2") == CommandResult { stdout: pad2 }
    for everything in ["acme/", "./acme", "."] {
      expect run_command("show kb {everything}") == run_command("show kb")
    }

    expect not run_command("show kb acme/pad").stdout.contains("pad2")
    expect run_command("show kb acme/pad2 acme/docs")
      == CommandResult { exit_code: 2, stderr: "settings-tree: no board was found at acme/docs\n" }
  })
}

test "the top folder may be a board itself" with scenarios {
  with_acme(() => {
    expect run_command("show kb/acme/pad/v2").stdout
      == ".\n  MCU = arm  (rules.mk:3)\n  SRC += led.c  (rules.mk:2)\n"
  })
}

test "a board below a file that can't be read isn't guessed at" with scenarios {
  with_acme(() => {
    write_file("kb/acme/pad/rules.mk", "ifdef X\n")
    unknown = "  unknown: a settings file can't be read\n"
    expect run_command("show kb") == CommandResult {
      exit_code: 1,
      stdout: "acme/pad\n{unknown}\nacme/pad/v2\n{unknown}\n{pad2}",
      stderr: "settings-tree: can't read acme/pad/rules.mk: line 1 has a condition that doesn't balance\n",
    }
  })
}

test "names and values can't steer the terminal" with scenarios {
  with_acme(() => {
    write_file("odd/a\nb/rules.mk", "A = \u{1b}[2J\n")
    expect run_command("show odd").stdout == "a�b\n  A = �[2J  (a�b/rules.mk:1)\n"
  })
}

test "a tree that isn't there, or a wrong command, exits with 2" with scenarios {
  with_acme(() => {
    expect run_command("show nowhere") == CommandResult {
      exit_code: 2,
      stderr: "settings-tree: \"nowhere\": no such file or folder\n",
    }

    expect run_command("tidy kb").exit_code == 2
  })
}

test "patch prints the proposal as a diff, and nothing if there's nothing to gain" with scenarios {
  with_acme(() => {
    expect run_command("patch kb") == CommandResult {}

    write_file("kb/acme/pad2/rules.mk", "# Pad 2\nMCU = avr")
    stdout = """
      --- a/acme/pad2/rules.mk
      +++ b/acme/pad2/rules.mk
      @@ -1,2 +1 @@
       # Pad 2
      -MCU = avr
      \\ No newline at end of file

      """
    expect run_command("patch kb") == CommandResult { stdout }
  })
}

fn with_copied_lines(scene: fn()) {
  with_acme(() => {
    write_file("kb/acme/pad/v2/rules.mk", "MCU = arm\nLED = no\nLED = yes\n")
    write_file("kb/acme/pad2/rules.mk", "MCU = arm\n")
    write_file("kb/acme/pad3/rules.mk", "MCU = arm\n")
    write_file("kb/acme/pad4/rules.mk", "MCU = arm\n")
    scene()
  })
}

test "propose explains each edit, and counts the lines" with scenarios {
  with_copied_lines(() => {
    stdout = """
      LED
        - acme/pad/v2/rules.mk:2: LED = no  (not needed)

      MCU
        + acme/rules.mk: MCU = arm  (replaces 3 lines below)
        - acme/rules.mk:1: MCU = avr  (not needed)
        + acme/pad/rules.mk: MCU = avr  (exception)
        - acme/pad2/rules.mk:1: MCU = arm  (moves up)
        - acme/pad3/rules.mk:1: MCU = arm  (moves up)
        - acme/pad4/rules.mk:1: MCU = arm  (moves up)

      8 lines would become 5, with the same settings for 5 boards.

      """
    expect run_command("propose kb") == CommandResult { stdout }
    expect run_command("patch kb").stdout
      .contains("--- /dev/null\n+++ b/acme/pad/rules.mk\n@@ -0,0 +1 @@\n+MCU = avr\n")
  })
}

test "propose says when an unread branch has held it back" with scenarios {
  with_acme(() => {
    write_file("kb/acme/odd/rules.mk", "SRC += $(wildcard *.c)\n")
    expect run_command("propose kb") == CommandResult {
      exit_code: 1,
      stdout: "Nothing to propose for 3 boards in 5 lines.\n"
        + "1 path couldn't be read. The files above and below are left as they are.\n",
      stderr: "settings-tree: can't read acme/odd/rules.mk: "
        + "line 1 has a $ that isn't a $(KEY), a $\{KEY} or a $(strip ...)\n",
    }
  })
}

// acme/pad3 gets its LED from the file that it includes, so that line has to stay where it is.
test "a file that an unreadable one includes isn't edited" with scenarios {
  with_acme(() => {
    write_file("kb/budget/a/rules.mk", "LED = yes\n")
    write_file("kb/budget/b/rules.mk", "LED = yes\n")
    write_file("kb/acme/pad3/rules.mk", "include kb/budget/a/rules.mk\n")
    expect run_command("patch kb") == CommandResult {
      exit_code: 1,
      stderr: "settings-tree: can't read acme/pad3/rules.mk: line 1 isn't a plain assignment\n",
    }
  })
}

// Runs a scene on a tree that has just these files.
fn with_files(files: [(Str, Str)], scene: fn()) {
  scenarios.run(main, autostart: false, () => {
    for (folder, text) in files { write_file("kb/{folder}/rules.mk", text) }
    scene()
  })
}

// Runs a command on such a tree, and expects it to print just this.
fn expect_output(command: Str, files: [(Str, Str)], stdout: Str) {
  with_files(files, () => {
    expect run_command("{command} kb") == CommandResult { stdout }
  })
}

test "a line stays if the one above it has other space after its value" with scenarios {
  expect_output(
    "propose",
    [
      ("m", "OLED_ENABLE = yes   # display\n"),
      ("m/b", "OLED_ENABLE = yes\nMCU = RP2040\n"),
      ("m/c", "MCU = avr\n"),
    ],
    "Nothing to propose for 2 boards in 4 lines.\n",
  )
}

test "a moved line gains no space before its comment" with scenarios {
  stdout = """
    --- /dev/null
    +++ b/m/rules.mk
    @@ -0,0 +1 @@
    +A = yes# why
    --- a/m/b/rules.mk
    +++ b/m/b/rules.mk
    @@ -1 +0,0 @@
    -A = yes# why
    --- a/m/c/rules.mk
    +++ b/m/c/rules.mk
    @@ -1 +0,0 @@
    -A = yes# why

    """
  expect_output("patch", [("m/b", "A = yes# why\n"), ("m/c", "A = yes# why\n")], stdout)
}

test "a moved line that loses its comment keeps its space, before a bare #" with scenarios {
  stdout = """
    --- /dev/null
    +++ b/m/rules.mk
    @@ -0,0 +1 @@
    +A = yes   #
    --- a/m/b/rules.mk
    +++ b/m/b/rules.mk
    @@ -1 +0,0 @@
    -A = yes   # left
    --- a/m/c/rules.mk
    +++ b/m/c/rules.mk
    @@ -1 +0,0 @@
    -A = yes   # right

    """
  expect_output(
    "patch",
    [("m/b", "A = yes   # left\n"), ("m/c", "A = yes   # right\n"), ("m/d", "A = yes\n")],
    stdout,
  )
}

test "a tab after a value counts, but not space before it or the CR of a CR LF" with scenarios {
  stdout = """
    A
      - m/b/rules.mk:1: A = yes  (not needed)

    B
      - m/b/rules.mk:2: B = 1  (not needed)

    6 lines would become 4, with the same settings for 2 boards.

    """
  expect_output(
    "propose",
    [
      ("m", "A = yes  # on\r\nB = 1\r\n"),
      ("m/b", "A =   yes  \nB = 1\n"),
      ("m/c", "A = yes\t# on\nB = 2\n"),
    ],
    stdout,
  )
}

test "show keeps the space in the middle of a list, and leaves off that at its end" with scenarios {
  stdout = """
    m/b
      SRC = a.c   b.c
          SRC = a.c  (m/rules.mk:1)
          SRC += b.c  (m/b/rules.mk:1)

    """
  expect_output(
    "show",
    [("m", "SRC = a.c  # base\n"), ("m/b", "SRC += b.c \t\u{b}# own\n")],
    stdout,
  )
}

test "a := line is still one when it moves, and doesn't stand in for a = line" with scenarios {
  stdout = """
    SRC
      + m/rules.mk: SRC := a.c  (replaces 2 lines below)
      - m/b/rules.mk:1: SRC := a.c  (moves up)
      - m/c/rules.mk:1: SRC := a.c  (moves up)

    3 lines would become 2, with the same settings for 3 boards.

    """
  expect_output(
    "propose",
    [("m/b", "SRC := a.c\n"), ("m/c", "SRC := a.c\n"), ("m/d", "SRC = a.c\n")],
    stdout,
  )
}

test "a = line doesn't stand in for a := line" with scenarios {
  expect_output(
    "propose",
    [("m", "SRC = a.c\n"), ("m/b", "SRC := a.c\n"), ("m/c", "MCU = avr\n")],
    "Nothing to propose for 2 boards in 3 lines.\n",
  )
}

test "show prints := for a value that += extends and ?= leaves alone" with scenarios {
  stdout = """
    m/b
      MCU := avr  (m/rules.mk:2)
      SRC := a.c   b.c
          SRC := a.c  (m/rules.mk:1)
          SRC += b.c  (m/b/rules.mk:1)

    """
  expect_output(
    "show",
    [("m", "SRC := a.c  # base\nMCU := avr   # chip\n"), ("m/b", "SRC += b.c # own\nMCU ?= arm\n")],
    stdout,
  )
}

test "a file that's included from outside the tree isn't printed" with scenarios {
  scenarios.run(main, autostart: false, () => {
    write_file("kb/m/a/rules.mk", "include ../../../private/rules.mk\n")
    write_file("private/rules.mk", "TOKEN = hunter2\n")
    expect run_command("show kb") == CommandResult {
      exit_code: 1,
      stdout: "m/a\n  unknown: a settings file can't be read\n",
      stderr: "settings-tree: can't read m/a/rules.mk: line 1 isn't a plain assignment\n",
    }
  })
}

test "show names a line in a condition with the line that begins its branch" with scenarios {
  stdout = """
    m/b
      LED = yes  (m/rules.mk:1)
      SRC += led.c plain.c
          SRC += led.c  (m/b/rules.mk:2, under line 1)
          SRC += plain.c  (m/b/rules.mk:6, under line 5)

    """
  text = "ifdef LED\n  SRC += led.c\n  ifdef RGB\n    SRC += rgb.c\n  else\n    SRC += plain.c\n  endif\nendif\n"
  expect_output("show", [("m", "LED = yes\n"), ("m/b", text)], stdout)
}

test "patch lifts a key past a condition, but not the one that it holds" with scenarios {
  stdout = """
    --- a/m/rules.mk
    +++ b/m/rules.mk
    @@ -1,3 +1,4 @@
     ifdef DEBUG
       OPT += -g
     endif
    +MCU = avr
    --- a/m/b/rules.mk
    +++ b/m/b/rules.mk
    @@ -1,2 +1 @@
    -MCU = avr
     OPT += -Os
    --- a/m/c/rules.mk
    +++ b/m/c/rules.mk
    @@ -1,2 +1 @@
    -MCU = avr
     OPT += -Os

    """
  copied = "MCU = avr\nOPT += -Os\n"
  expect_output(
    "patch",
    [("m", "ifdef DEBUG\n  OPT += -g\nendif\n"), ("m/b", copied), ("m/c", copied)],
    stdout,
  )
}

test "propose ends with the files that hold keys, in the order of their paths" with scenarios {
  stdout = """
    Nothing to propose for 3 boards in 11 lines.
    m/rules.mk holds A, Z.
    m/b/rules.mk holds B.
    m-2/rules.mk holds B.

    """
  tests_b = "ifndef B\nendif\n"
  expect_output(
    "propose",
    [
      ("m-2", tests_b),
      ("m", "ifdef Z\nA = 1\nA += 2\nendif\n"),
      ("m/b", tests_b),
      ("n", "ifeq (a,b)\nendif\nC = 1\n"),
    ],
    stdout,
  )
}

const oled_maker = "OLED_ENABLE = yes\nSRC = matrix.c\n"

const oled_board =
  "ifeq ($(strip $(OLED_ENABLE)), yes)\n  SRC += oled.c\nelse\n  SRC += plain.c\nendif\n"

test "show follows a condition on an inherited value" with scenarios {
  stdout = """
    m/b
      OLED_ENABLE = yes  (m/rules.mk:1)
      SRC = matrix.c oled.c
          SRC = matrix.c  (m/rules.mk:2)
          SRC += oled.c  (m/b/rules.mk:2, under line 1)

    """
  expect_output("show", [("m", oled_maker), ("m/b", oled_board)], stdout)
}

test "show prints a value as make stores it, and its lines as they're written" with scenarios {
  maker = "DIR = lib\nA = $(DIR)/a\nB := $\{DIR}/b\nON = yes  # why\n"
  board = "DIR = own\nB += $(A)\nifeq ($(ON),yes)\n  C = exact\n"
    + "else ifneq ($(A),lib/a)\n  ifndef CC\n\tC = late\n  endif\nendif\n"
  stdout = """
    m/b
      A = $(DIR)/a  (m/rules.mk:2)
      B := lib/b own/a
          B := $\{DIR}/b  (m/rules.mk:3)
          B += $(A)  (m/b/rules.mk:2)
      C = late  (m/b/rules.mk:7, under line 6)
      DIR = own  (m/b/rules.mk:1)
      ON = yes  (m/rules.mk:4)

    """
  expect_output("show", [("m", maker), ("m/b", board)], stdout)
}

test "a board that can't be expanded is unknown, which matters only if it's shown" with scenarios {
  with_files(
    [("m", "A = $(A) x\n"), ("m/b", "B = 1\nifeq ($(A),x)\nendif\n"), ("m/c", "B = 2\n")],
    () => {
      other = "m/c\n  A = $(A) x  (m/rules.mk:1)\n  B = 2  (m/c/rules.mk:1)\n"
      expect run_command("show kb") == CommandResult {
        exit_code: 1,
        stdout: "m/b\n  unknown: m/b/rules.mk:2 can't be expanded\n\n{other}",
      }

      expect run_command("show kb m/c") == CommandResult { stdout: other }
      expect run_command("propose kb").exit_code == 0
      expect run_command("patch kb") == CommandResult {}
    },
  )
}

test "propose drops a held key's line from a board that doesn't hold it" with scenarios {
  copied = "MCU = avr\nOLED_ENABLE = yes\nSRC += matrix.c\n"
  stdout = """
    MCU
      + m/rules.mk: MCU = avr  (replaces 2 lines below)
      - m/b/rules.mk:1: MCU = avr  (moves up)
      - m/c/rules.mk:1: MCU = avr  (moves up)

    OLED_ENABLE
      - m/c/rules.mk:2: OLED_ENABLE = yes  (not needed)

    10 lines would become 8, with the same settings for 2 boards.
    m/b/rules.mk holds OLED_ENABLE, SRC.

    """
  expect_output(
    "propose",
    [
      ("m", "OLED_ENABLE = yes\n"),
      ("m/b", "{copied}ifeq ($(OLED_ENABLE),yes)\n  SRC += oled.c\nendif\n"),
      ("m/c", copied),
    ],
    stdout,
  )
}

test "another $, or a condition that never ends, still makes a file unreadable" with scenarios {
  files = [
    ("m/a", "ifdef NEVER\n  A := $(shell date)\nendif\n"),
    ("m/b", "ifdef A\nB = 1\n"),
    ("m/c", "VPATH += $(TOP_DIR)/drivers\n"),
  ]
  with_files(files, () => {
    unknown = "  unknown: a settings file can't be read\n"
    shown = run_command("show kb")
    expect shown.exit_code == 1 and shown.stderr.contains("m/b/rules.mk")
    expect shown.stdout
      == "m/a\n{unknown}\nm/b\n{unknown}\nm/c\n  VPATH += $(TOP_DIR)/drivers  (m/c/rules.mk:1)\n"
    expect run_command("propose kb").stdout
      .ends_with("as they are.\nm/c/rules.mk holds TOP_DIR, VPATH.\n")
  })
}

test "show takes the build's values from --set, and the last for a key wins" with scenarios {
  stdout = """
    m/b
      DEBUG = 1  (--set)
      OLED_ENABLE = no  (--set)
      SRC = matrix.c plain.c
          SRC = matrix.c  (m/rules.mk:2)
          SRC += plain.c  (m/b/rules.mk:4, under line 3)

    """
  with_files([("m", oled_maker), ("m/b", oled_board)], () => {
    expect run_command("show kb m/b --set OLED_ENABLE=yes --set DEBUG=1 --set OLED_ENABLE=no")
      == CommandResult { stdout }
  })
}

test "a value from --set loses the space before it, and keeps all else" with scenarios {
  with_files([("m", "C := [$(A)]\nifdef B\nD = 1\nendif\n")], () => {
    expect run_command("show kb --set 'A= -x=1 #y ' --set 'B= '").stdout
      == "m\n  A = -x=1 #y  (--set)\n  B =  (--set)\n  C := [-x=1 #y ]  (m/rules.mk:1)\n"
  })
}

test "a wrong --set is a wrong command line" with scenarios {
  with_files([("m", oled_maker), ("m/b", oled_board)], () => {
    wrong = ["OLED_ENABLE=$(MCU)", "A=$ --set A=1", "A", "=1", "A+=1", "A:=1", "'A =1'", "é=1", ""]
    for words in wrong.map(set => "show kb --set {set}")
        + ["propose kb --set A=1", "patch kb --set A=1"] {
      refused = run_command(words)
      expect refused.exit_code == 2 and refused.stdout == "" and refused.stderr.contains("--set")
    }
  })
}

const two_makers: [(Str, Str)] = [
  ("m/a", "MCU = avr\nA = 1\n"),
  ("m/b", "MCU = avr\nB = 1\n"),
  ("m2/a", "MCU = arm\n"),
  ("m2/b", "MCU = arm\n"),
]

const lifted_to_m = """
  MCU
    + m/rules.mk: MCU = avr  (replaces 2 lines below)
    - m/a/rules.mk:1: MCU = avr  (moves up)
    - m/b/rules.mk:1: MCU = avr  (moves up)

  """

test "propose edits and counts just the named folder" with scenarios {
  with_files(two_makers, () => {
    expect run_command("propose kb m") == CommandResult {
      stdout: "{lifted_to_m}\n4 lines would become 3, with the same settings for 2 boards.\n",
    }

    expect run_command("propose kb m/a")
      == CommandResult { stdout: "Nothing to propose for 1 board in 2 lines.\n" }
  })
}

test "a patch for a named folder has paths from the top of the tree" with scenarios {
  stdout = """
    --- /dev/null
    +++ b/m/rules.mk
    @@ -0,0 +1 @@
    +MCU = avr
    --- a/m/a/rules.mk
    +++ b/m/a/rules.mk
    @@ -1,2 +1 @@
    -MCU = avr
     A = 1
    --- a/m/b/rules.mk
    +++ b/m/b/rules.mk
    @@ -1,2 +1 @@
    -MCU = avr
     B = 1

    """
  with_files(two_makers, () => { expect run_command("patch kb m") == CommandResult { stdout } })
}

test "named siblings lose what they inherit, but nothing moves up out of them" with scenarios {
  stdout = """
    LED
      - m/a/rules.mk:2: LED = yes  (not needed)

    3 lines would become 2, with the same settings for 2 boards.

    """
  with_files(
    [("m", "LED = yes\n"), ("m/a", "MCU = avr\nLED = yes\n"), ("m/b", "MCU = avr\n")],
    () => {
      expect run_command("propose kb m/b m/a") == CommandResult { stdout }
    },
  )
}

test "names may repeat or be inside each other, and . is the whole tree" with scenarios {
  stdout = """
    MCU
      + m/rules.mk: MCU = arm  (replaces 3 lines below)
      + m/a/rules.mk: MCU = avr  (exception)
      - m/b/rules.mk:1: MCU = arm  (moves up)
      - m/c/rules.mk:1: MCU = arm  (moves up)
      - m/d/rules.mk:1: MCU = arm  (moves up)

    4 lines would become 3, with the same settings for 4 boards.

    """
  arm = "MCU = arm\n"
  with_files(
    [("m/a", "A = 1\n"), ("m/b", arm), ("m/c", arm), ("m/d", arm), ("n/a", "MCU = avr\n")],
    () => {
      write_file("kb/rules.mk", "MCU = avr\n")
      expect run_command("propose kb m/b ./m/ m") == CommandResult { stdout }
      for command in ["propose", "patch"] {
        expect run_command("{command} kb m .") == run_command("{command} kb")
      }
    },
  )
}

test "propose lists the holds of just the files that the named boards read" with scenarios {
  stdout = """
    MCU
      - m/p/r1/rules.mk:1: MCU = avr  (not needed)

    3 lines would become 2, with the same settings for 2 boards.
    m/rules.mk holds LED, SRC.
    m/p/r2/rules.mk holds DIR, OPT.

    """
  files = [
    ("m", "MCU = avr\nLED = yes\nifdef LED\nSRC += led.c\nendif\n"),
    ("m/p/r1", "MCU = avr\nLED = yes\n"),
    ("m/p/r2", "OPT = $(DIR)\n"),
    ("m/q", "MCU = avr\nX = $(Y)\n"),
  ]
  with_files(files, () => {
    expect run_command("propose kb m/p") == CommandResult { stdout }
  })
}

test "an unreadable path outside the named folders is still reported" with scenarios {
  with_files(
    [("m/a", "MCU = avr\n"), ("m/b", "MCU = avr\n"), ("n/a", "X = $(shell date)\n")],
    () => {
      expect run_command("propose kb m") == CommandResult {
        exit_code: 1,
        stdout: "{lifted_to_m}\n2 lines would become 1, with the same settings for 2 boards.\n"
          + "1 path couldn't be read. The files above and below are left as they are.\n",
        stderr: "settings-tree: can't read n/a/rules.mk: "
          + "line 1 has a $ that isn't a $(KEY), a $\{KEY} or a $(strip ...)\n",
      }
    },
  )
}

test "a name with no board is refused, even inside one that has some" with scenarios {
  with_files(two_makers, () => {
    for command in ["propose", "patch"] {
      expect run_command("{command} kb m m/c")
        == CommandResult { exit_code: 2, stderr: "settings-tree: no board was found at m/c\n" }
    }
  })
}

const two_avr_boards: [(Str, Str)] = [("m/a", "MCU = avr\n"), ("m/b", "MCU = avr\n")]

test "a file that a post_rules.mk includes isn't edited" with scenarios {
  with_files(two_avr_boards, () => {
    write_file("kb/x/c/rules.mk", "B = 1\n")
    write_file("kb/x/c/post_rules.mk", "include kb/m/a/rules.mk\n")
    expect run_command("propose kb")
      == CommandResult { stdout: "Nothing to propose for 3 boards in 3 lines.\n" }
  })
}

test "a file that a keymap includes isn't edited, though its siblings are" with scenarios {
  stdout = """
    --- /dev/null
    +++ b/m/rules.mk
    @@ -0,0 +1 @@
    +MCU = avr
    --- a/m/b/rules.mk
    +++ b/m/b/rules.mk
    @@ -1 +0,0 @@
    -MCU = avr
    --- a/m/d/rules.mk
    +++ b/m/d/rules.mk
    @@ -1 +0,0 @@
    -MCU = avr

    """
  with_files(two_avr_boards, () => {
    write_file("kb/m/d/rules.mk", "MCU = avr\n")
    write_file("kb/x/c/rules.mk", "B = 1\n")
    write_file(
      "kb/x/c/keymaps/default/rules.mk",
      "include kb/m/a/rules.mk\nSRC += $(wildcard *.c)\n",
    )
    expect run_command("patch kb m") == CommandResult { stdout }
  })
}

test "a file that's included by way of a common.mk isn't edited" with scenarios {
  with_files(two_avr_boards, () => {
    write_file("kb/x/c/rules.mk", "include kb/x/common.mk\n")
    write_file("kb/x/common.mk", "include kb/m/a/rules.mk\n")
    expect run_command("propose kb") == CommandResult {
      exit_code: 1,
      stdout: "Nothing to propose for 2 boards in 2 lines.\n"
        + "1 path couldn't be read. The files above and below are left as they are.\n",
      stderr: "settings-tree: can't read x/c/rules.mk: line 1 isn't a plain assignment\n",
    }
  })
}

test "an included file isn't edited if its path has punctuation" with scenarios {
  with_files([("m/slab", "MCU = avr\n")], () => {
    var text = ""
    for name in ["pad(v2)", "bob's", "pad,v2", "pad=2", `pad{2}`, `pad"2`, "my pad", "pad#2"] {
      write_file("kb/m/{name}/rules.mk", "MCU = avr\n")
      text.add("include kb/m/{name.replace(" ", `\ `).replace("#", `\#`)}/rules.mk\n")
    }

    write_file("kb/x/c/rules.mk", text)
    expect run_command("propose kb") == CommandResult {
      exit_code: 1,
      stdout: "Nothing to propose for 9 boards in 9 lines.\n"
        + "1 path couldn't be read. The files above and below are left as they are.\n",
      stderr: "settings-tree: can't read x/c/rules.mk: line 1 isn't a plain assignment\n",
    }
  })
}

test "a list's lines are left alone when a copy of a later one goes before them" with scenarios {
  stdout = """
    --- a/m/rules.mk
    +++ b/m/rules.mk
    @@ -1,2 +1 @@
     SRC = m.c
    -SRC += a.c
    --- a/m/a/rules.mk
    +++ b/m/a/rules.mk
    @@ -1,2 +1,3 @@
    +SRC += a.c
     SRC += c.c# why
     SRC += a.c
    --- a/m/b/rules.mk
    +++ b/m/b/rules.mk
    @@ -1 +0,0 @@
    -SRC = m.c

    """
  files = [
    ("m", "SRC = m.c\nSRC += a.c\n"),
    ("m/a", "SRC += c.c# why\nSRC += a.c\n"),
    ("m/b", "SRC = m.c\n"),
  ]
  expect_output("patch", files, stdout)
}

test "each copy of a repeated line moves up by itself, with its own comment" with scenarios {
  flags = "LDFLAGS += -Xlinker# one\nLDFLAGS += --gc-sections\n"
    + "LDFLAGS += -Xlinker# two\nLDFLAGS += --relax\n"
  proposed = """
    LDFLAGS
      + m/rules.mk: LDFLAGS += -Xlinker  (replaces 2 lines below)
      + m/rules.mk: LDFLAGS += --gc-sections  (replaces 2 lines below)
      + m/rules.mk: LDFLAGS += -Xlinker  (replaces 2 lines below)
      + m/rules.mk: LDFLAGS += --relax  (replaces 2 lines below)
      - m/a/rules.mk:1: LDFLAGS += -Xlinker  (moves up)
      - m/a/rules.mk:2: LDFLAGS += --gc-sections  (moves up)
      - m/a/rules.mk:3: LDFLAGS += -Xlinker  (moves up)
      - m/a/rules.mk:4: LDFLAGS += --relax  (moves up)
      - m/b/rules.mk:1: LDFLAGS += -Xlinker  (moves up)
      - m/b/rules.mk:2: LDFLAGS += --gc-sections  (moves up)
      - m/b/rules.mk:3: LDFLAGS += -Xlinker  (moves up)
      - m/b/rules.mk:4: LDFLAGS += --relax  (moves up)

    8 lines would become 4, with the same settings for 2 boards.

    """
  added = flags.lines().map(line => "+{line}\n").join("")
  removed = flags.lines().map(line => "-{line}\n").join("")
  patched = "--- /dev/null\n+++ b/m/rules.mk\n@@ -0,0 +1,4 @@\n{added}"
    + "--- a/m/a/rules.mk\n+++ b/m/a/rules.mk\n@@ -1,4 +0,0 @@\n{removed}"
    + "--- a/m/b/rules.mk\n+++ b/m/b/rules.mk\n@@ -1,4 +0,0 @@\n{removed}"
  with_files([("m/a", flags[..]), ("m/b", flags[..])], () => {
    expect run_command("propose kb") == CommandResult { stdout: proposed }
    expect run_command("patch kb") == CommandResult { stdout: patched }
  })
}

test "a line doesn't move up beside its copy, since that saves nothing" with scenarios {
  stdout = """
    SRC
      + m/pad/rules.mk: SRC += b.c  (replaces 2 lines below)
      - m/pad/v1/rules.mk:1: SRC += b.c  (moves up)
      - m/pad/v2/rules.mk:1: SRC += b.c  (moves up)

    4 lines would become 3, with the same settings for 2 boards.

    """
  (a, b) = ("SRC += a.c\n", "SRC += b.c\n")
  expect_output("propose", [("m", a), ("m/pad", a), ("m/pad/v1", b), ("m/pad/v2", b)], stdout)
}
