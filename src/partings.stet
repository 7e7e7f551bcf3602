// Finds the places where each row of a list first differs from another row.
//
// The rows form a tree, which forks wherever some that agreed so far go different ways. So a row's
// places are the forks on its way from the root, and it needn't be compared with every other row.

// `at` is a byte's offset in the rows that get this far, and `earlier` is the fork before this one.
data Fork { at: Size, earlier: Size? }

pub type Partings { forks: List<Fork>, last_forks: List<Size?> }

// Rows that took the same way at `fork`, and so have the same bytes before `agreed`.
data Branch { rows: List<Size>, agreed: Size, fork: Size? }

pub fn Partings.new(texts: [Text]) -> Partings {
  var forks = List<Fork>(), last_forks: List<Size?> = List.filled(texts.size, none)
  var pending: List<Branch> = [
    Branch { rows: List.filled_by(texts.size, row => row), agreed: 0, fork: none },
  ]

  while pending.pop() is some(branch) {
    at = first_difference(texts, branch) else {
      for row in branch.rows { last_forks[row] = branch.fork }
      continue
    }

    for _, rows in branch.rows.group_by(row => texts[row].get(at)) {
      pending.push(Branch { rows, agreed: at, fork: forks.size })
    }

    forks.push(Fork { at, earlier: branch.fork })
  }

  Partings { forks, last_forks }
}

// Returns the first offset at which the branch's rows differ, or none if they're all the same.
fn first_difference(texts: [Text], branch: Branch) -> Size? {
  if branch.rows.size < 2 { return none }
  first = texts[branch.rows[0]]
  for at in branch.agreed..=first.size {
    if branch.rows.any(row => texts[row].get(at) != first.get(at)) { return at }
  }

  none
}

// Returns the offsets of a row's places, the latest first. Its end is one if another row goes on.
pub fn Partings.of(self, row: Size) -> List<Size> {
  var places = List<Size>(), next = @last_forks[row]
  while next is some(fork) {
    places.push(@forks[fork].at)
    next = @forks[fork].earlier
  }

  places
}
