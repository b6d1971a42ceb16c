// Random trees, for tests to draw.
import ./helpers { tree_of }
import ./tree { Tree }

pub table Spot | path: Str {
  top          | ""
  m            | "m"
  m_p          | "m/p"
  m_p_1        | "m/p/1"
  m_p_2        | "m/p/2"
  m_p_3        | "m/p/3"
  m_q          | "m/q"
  m_q_1        | "m/q/1"
  m_q_2        | "m/q/2"
  n            | "n"
  n_p          | "n/p"
  n_q          | "n/q"
}

pub table Line | text: Str {
  set_a        | "K = a\n"
  set_a_simple | "K := a\n"
  set_b        | "K = b # why\n"
  set_b_spaced | "K = b \n"
  set_b_tight  | "K = b# why\n"
  set_a_x      | "K = a \\\n  x\n"
  set_none     | "K =\n"
  add_x        | "K += x\n"
  add_x_spaced | "K += x  # why\n"
  add_y        | "K += y\n"
  default      | "K ?= b\n"
  other        | "L = a\n"
  comment      | "# note\n"
  windows      | "\r\nL += y\r\n"
}

pub type Twist =
  | marker(Spot)
  | alias(inside: Spot, target: Spot)
  | denied(Spot)
  | garbled(Spot)
  | is_shared(Spot)

pub type Lines = List<Line> where it.size <= 3
pub type Twists = List<Twist> where it.size <= 4

// The patch that names each folder, if any does.
pub type Owner = nobody | first | second | third

// The names for each of three patches. A name is left out if it's inside an earlier one, so no two
// patches overlap, and a patch with no names is left out.
pub fn name_lists(owners: [Owner; 12]) -> List<List<Text>> {
  var taken = List<Spot>()
  for spot in Spot.all[1..] {
    is_free = not taken.any(above => spot.path.starts_with("{above.path}/"))
    if is_free and owners[Int(spot)] is not :nobody { taken.push(spot) }
  }

  taken.group_by(spot => owners[Int(spot)]).map((_, spots) => spots.map(spot => "{spot.path}"))
}

// Each folder has the lines that its level shares, so that there's much to lift, or else its own.
pub fn world(common: [Lines; 4], own: [Lines?; 12], twists: [Twist]) -> Tree {
  var entries = List<(Text, Text)>()
  for spot in Spot.all {
    depth = if spot is :top { 0 } else { spot.path.count("/") + 1 }
    lines = own[Int(spot)] else common[depth]
    var text = lines.map(line => line.text).join("")
    if twists.has(:garbled(spot)) { text.add("include x\n") }
    if not text.is_empty() { entries.push((spot.path, text)) }
  }

  for at, twist in twists {
    match twist {
      :marker(spot) => entries.push((spot.path, "board"))
      :alias(inside, target) =>
        entries.push(("{inside.path}/alias{at}".trim_prefix("/"), "-> {target.path}"))
      :denied(spot) => entries.push((spot.path, "denied"))
      :is_shared(spot) => entries.push((spot.path, "shared"))
      :garbled(_) => {}
    }
  }

  tree_of(entries.map(((path, text)) => (path[..], text[..])))
}

pub data Source { key: Text, operator: Text, value: Text, place: Text }

// Reads one of these trees' files without the real parser.
// A line that ends in a backslash goes on, and is named by the number of its first part.
pub fn assignments(file: Str, text: Str) -> List<Source> {
  var found = List<Source>(), number = 1
  for joined in text.replace("\r\n", "\n").replace("\\\n  ", "\u{0}").split('\n') {
    if joined.replace("\u{0}", "").cut('#').0.cut(' ') is (key, some(rest)) {
      (operator, value) = rest.cut(' ')
      found.push(Source { key, operator, value: value else "", place: "{file}:{number}" })
    }

    number += 1 + joined.count("\u{0}")
  }

  found
}

pub fn Source.starts_again(self) -> Bool { @operator == "=" or @operator == ":=" }

// As it's printed, without the space at its end.
pub fn Source.text(self) -> Text { "{@key} {@operator} {@value}".trim() }

// What make's += gives. It puts a space between the two parts, unless either is empty.
pub fn appended(value: Str, more: Str) -> Text {
  if value.is_empty() or more.is_empty() { "{value}{more}" } else { "{value} {more}" }
}

pub fn file_in(folder: Str) -> Text { "{folder}/rules.mk".trim_prefix("/") }
