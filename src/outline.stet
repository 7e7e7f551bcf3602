// One of a pattern's commands as it's shown, and where its gaps are.
import ./command { Command }
import ./display { Line, Span }
import ./pattern { Pattern }

pub data Outline { line: Line, gaps: List<Span> }

// The first gaps have these values in them, and the rest have their numbers.
pub fn Outline.new(chosen: Pattern, member: Command, values: [List<u8>]) -> Outline {
  var line = Line.new(""), gaps = List<Span>()
  for position, word in member.words {
    line.add(word.space)
    if chosen.gaps.find(position) is some(gap) {
      start = line.text.size
      if values.get(gap) is some(value) { line.add(value) } else { line.add("‹{gap + 1}›") }
      gaps.push(Span { start, end: line.text.size })
    } else {
      line.add(word.text)
    }
  }

  Outline { line, gaps }
}

// The pattern as it's listed.
pub fn of(listed: Pattern) -> Outline { Outline.new(listed, listed.model(), []) }
