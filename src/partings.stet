// Finds the places where each row of a list first differs from another row.
//
// In sorted order, two rows part at the earliest place where any two neighbors between them do. So
// a pass in each direction finds all the places, and only has to compare neighbors.

// A link in a chain of places, which rows share. `at` is a byte's offset.
data Place { at: Size, earlier: Size? }

// Where each row parts from those that come before it in some order. `latest` starts its chain.
type Pass { places: List<Place>, latest: List<Size?> }

pub type Partings { passes: [Pass; 2] }

pub fn Partings.new(texts: [Text]) -> Partings {
  var order: List<Size> = List.filled_by(texts.size, row => row)
  order.sort_by(row => texts[row][..])
  Partings { passes: [Pass.new(texts, order), Pass.new(texts, order.reversed())] }
}

fn Pass.new(texts: [Text], order: [Size]) -> Pass {
  var pass = Pass { places: [], latest: List.filled(texts.size, none) }, chain: Size? = none
  for next in 1..order.size {
    previous = texts[order[next - 1]].bytes
    text = texts[order[next]].bytes
    at = text.common_prefix(previous).size
    if at < max(text.size, previous.size) {
      while chain is some(link) and pass.places[link].at >= at { chain = pass.places[link].earlier }
      pass.places.push(Place { at, earlier: chain })
      chain = pass.places.size - 1
    }

    pass.latest[order[next]] = chain
  }

  pass
}

// Returns the offsets of a row's places, the latest first. Its end is one if another row goes on.
pub fn Partings.of(self, row: Size) -> List<Size> {
  var offsets = List<Size>()
  for pass in @passes {
    var chain = pass.latest[row]
    while chain is some(link) {
      offsets.push(pass.places[link].at)
      chain = pass.places[link].earlier
    }
  }

  offsets.sort_by(offset => -offset)
  offsets.dedup()
  offsets
}
