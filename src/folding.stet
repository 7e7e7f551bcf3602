// Sorts commands into patterns. Each command joins the pattern in which it opens the fewest gaps,
// or else starts one.
import ./command { Command, Usage }
import ./pattern { Pattern }

// A word at a position.
data Cell { position: Size, text: List<u8> }

// Finds the patterns that a command might join, so that thousands of unrelated commands aren't all
// compared with each other. Cells are numbered, since numbers are much quicker to compare.
type Index {
  numbers: Map<Cell, Size> = Map(),
  patterns_by_cell: List<List<Size>> = [],
  models: List<List<Size>> = [],  // the cells of each pattern's model
}

// Whether the patterns hold all of these commands, and no others.
pub spec fn hold_exactly(patterns: [Pattern], commands: [Command]) -> Bool {
  (every wanted in commands {
    any holder in patterns { holder.commands.has(wanted) }
  })
    and every holder in patterns {
      every member in holder.commands { commands.has(member) }
    }
}

pub spec fn recent_uses(patterns: [Pattern]) -> Int {
  patterns.sum(holder => command.recent_uses(holder.commands))
}

// Returns the patterns, with those that have the most recent uses first.
pub fn fold(commands: [Command]) -> List<Pattern> {
  claim hold_exactly(result, commands)
  claim recent_uses(result) == command.recent_uses(commands)
  claim every later in 0..result.size {
    every earlier in 0..later {
      command.recent_uses(result[earlier].commands) >= command.recent_uses(result[later].commands)
    }
  }

  by_shape = commands.group_by(next => next.shape)
  groups = by_shape.values()
  prove every wanted in commands {
    any alike in groups { alike.has(wanted) }
  }

  proof sum_by_groups(commands, next => next.shape, by_shape, member => member.usage.recent)
  prove groups.sum(group => command.recent_uses(group)) == command.recent_uses(commands)

  var patterns = List<Pattern>()
  for done, alike in groups {
    invariant every holder in patterns {
      every member in holder.commands { commands.has(member) }
    }

    invariant every group in groups[..done] {
      every wanted in group {
        any holder in patterns { holder.commands.has(wanted) }
      }
    }

    folded = fold_alike(typical_first(alike))
    patterns.append(folded)
  }

  patterns.sort_by(folded => folded.usage().order())
  patterns
}

// Folds commands that have the same shape.
fn fold_alike(commands: [Command]) -> List<Pattern> {
  claim hold_exactly(result, commands)
  claim recent_uses(result) == command.recent_uses(commands)

  var patterns = List<Pattern>(), index = Index {}
  for done, next in commands {
    invariant hold_exactly(patterns, commands[..done])
    invariant recent_uses(patterns) == command.recent_uses(commands[..done])

    numbered = index.number_cells(next)
    if closest(patterns, index.candidates(numbered), next) is some(at) {
      patterns[at].add(next)
    } else {
      index.add_pattern(numbered)
      patterns.push(Pattern.new(next))
    }
  }

  patterns
}

// Returns the candidate in which `next` opens the fewest gaps. The earliest wins a tie.
fn closest(patterns: [Pattern], candidates: [Size], next: Command) -> Size? {
  claim if result is some(at) {
    at < patterns.size and next.shape == patterns[at].commands[0].shape
  }

  var best: (Size, Size)? = none
  for at in candidates {
    cost = patterns[at].cost_of(next) else continue
    if best is not some(so_far) or (cost, at) < so_far { best = (cost, at) }
  }

  best?.1
}

// Returns each command's place among those of its shape, where the most typical has the first.
pub fn typical_places(commands: [Command]) -> Map<List<u8>, Size> {
  var places = Map<List<u8>, Size>()
  for _, alike in commands.group_by(next => next.shape) {
    for place, next in typical_first(alike) { places[next.text] = place }
  }

  places
}

// A pattern's gaps go to the first words that differ, so this order decides what they are. It's a
// dictionary's, starting at the position that varies least, with the most used words first. So each
// family's commands come together and open its own gaps, before a relative or an oddity can.
fn typical_first(commands: [Command]) -> List<Command> {
  claim is_permutation(result, commands)

  var usages = Map<Cell, Usage>()
  for counted in commands {
    for cell in cells(counted) {
      edit usage = usages.get_or_insert(cell, Usage {})
      usage = usage.plus(counted.usage)
    }
  }

  // No two words at one position tie, since no command was the latest use of both.
  positions = steadiest_first(usages)
  commands.sorted_by(next => {
    own = cells(next)
    (positions.map(position => usages[own[position]].overall_order()), next.usage.overall_order())
  })
}

// Returns the positions at which the commands vary, by how many pairs of their uses agree there.
fn steadiest_first(usages: Map<Cell, Usage>) -> List<Size> {
  var pairs = Map<Size, Int>(), varying = Set<Size>()
  for cell, usage in usages {
    if pairs.has(cell.position) { varying.add(cell.position) }
    pairs.get_or_insert(cell.position, 0) += usage.count * usage.count
  }

  varying.keys().sorted_by(position => (-pairs[position], position))
}

fn cells(of: Command) -> List<Cell> {
  List.filled_by(of.words.size, position => Cell { position, text: of.words[position].text })
}

fn Index.number_cells(edit self, of: Command) -> List<Size> {
  numbered = cells(of).map(cell => @numbers.get_or_insert(cell, @numbers.size))
  @patterns_by_cell.grow_to(@numbers.size, [])
  numbered
}

fn Index.add_pattern(edit self, model: [Size]) {
  for cell in model { @patterns_by_cell[cell].push(@models.size) }
  @models.push(model)
}

// Returns every pattern that `next` might join, some of them twice. To join one, it can differ from
// the model in `max_gaps` cells at most, so of any `max_gaps + 1` cells they share one, and it's
// enough to look up the rarest.
fn Index.candidates(self, next: [Size]) -> List<Size> {
  limit = pattern.max_gaps(next.size)
  if next.size <= limit { return List.filled_by(@models.size, at => at) }

  rarest = next.sorted_by(cell => @patterns_by_cell[cell].size)[..limit + 1]
  rarest.flat_map(
    cell => @patterns_by_cell[cell].filter(at => distance(@models[at], next) <= limit)
  )
}

fn distance(a: [Size], b: [Size]) -> Size {
  require a.size == b.size

  var count = 0
  for position, cell in a {
    count += if cell == b[position] { 0 } else { 1 }
  }

  count
}
