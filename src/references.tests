test "a reference is in parentheses or braces, and anything else is plain" {
  expect pieces_of(each("(a $(B)) c", "(a $\{B}) c"))
    == [:plain("(a "), :reference("B"), :plain(") c")]
  expect pieces_of("$(strip)") == [:plain(""), :reference("strip"), :plain("")]
}

test "a strip ends at the parenthesis that matches it" {
  pieces = pieces_of("$(strip (a),$(strip\t$(B))))") else []
  expect pieces.filter(piece => piece != :plain("")) == [
    :begin_strip,
    :plain("("),
    :plain("a"),
    :plain(")"),
    :plain(","),
    :begin_strip,
    :reference("B"),
    :end_strip,
    :end_strip,
    :plain(")"),
  ]
}

test "any other $ is refused" {
  text = each(
    "$",
    "$$",
    "$$(A)",
    "$A",
    "$()",
    "$(A",
    "$(A}",
    "$( A)",
    "$(A )",
    "$(A:.c=.o)",
    "$($(A))",
    "$(shell date)",
    "$(stripe a)",
    "$\{strip a}",
    "$(strip (a)",
    "$(strip $@)",
  )
  expect pieces_of(text) is none
}
