// Replaces the references in a text with the values that keys have so far.
import ./characters { spaces_and_breaks }
import ./references { Piece, pieces_of }
import ./settings { Setting }

const max_bytes = 1_000_000

// What's left to do is kept in a list, since keys may refer to each other to any depth.
type Step = write(Piece) | finish(key: Text, start: Size)

// Where a key's expansion has been written. Each key is expanded once, or a few lines that each
// refer twice to the one before could take years to come to nothing.
data Span { buffer: Size, start: Size, end: Size }

// Returns none if a key leads back to itself, or if the text, or what a `$(strip …)` is given,
// passes the limit.
pub fn expand(text: Str, settings: Map<Text, Setting>) -> Text? {
  if not text.has('$') { return text }

  // Each `$(strip …)` has a buffer of its own. Buffers only grow, so a Span stays true.
  var buffers: List<Text> = [""], current = 0, outer = List<Size>()
  var begun = Set<Text>(), finished = Map<Text, Span>(), steps = steps_for(text)
  while steps.pop() is some(step) {
    match step {
      :write(:plain(plain)) => buffers[current].add(plain)
      :write(:reference(key)) => if finished.get(key) is some(span) {
        again: Text = buffers[span.buffer][span.start..span.end]
        buffers[current].add(again)
      } else if settings.get(key) is some(setting) {
        if not begun.add(key) { return none }
        steps.push(:finish(key, buffers[current].size))
        steps.append(steps_for(setting.words.join(" ")))
      }
      :finish(key, start) => finished[key] = Span {
        buffer: current,
        start,
        end: buffers[current].size,
      }
      :write(:begin_strip) => {
        outer.push(current)
        current = buffers.size
        buffers.push("")
      }
      :write(:end_strip) => {
        words = strip(buffers[current])
        current = outer.pop() else panic("a strip ends after it begins")
        buffers[current].add(words)
      }
    }

    if buffers[current].size > max_bytes { return none }
  }

  buffers[0]
}

// The first step comes last.
fn steps_for(text: Str) -> List<Step> {
  pieces = pieces_of(text) else panic("a file with any other $ isn't read")
  pieces.reversed().map(piece => Step.write(piece))
}

fn strip(text: Str) -> Text {
  text.split_in(spaces_and_breaks).filter(word => not word.is_empty()).join(" ")
}
