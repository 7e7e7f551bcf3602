// The values that can go in a gap, with those that accompanied the earlier picks first.
import ./command { Command, Usage }
import ./rename

// `shared_picks` is the largest number of the earlier picks that one command had along with this
// value, and `usage` covers the commands that had that many. `repeated_names` is how many
// different names from the picks it has. That's only counted if it went with some but not all.
pub data Choice { value: List<u8>, shared_picks: Size, usage: Usage, repeated_names: Size = 0 }

// A sort key. The values that went with all the picks come first, then those that went with some,
// and then the rest. Within a group it's by the names that they repeat, and then by those picks.
fn Choice.rank(self, pick_count: Size) -> (Int, Int, Int) {
  group = if @shared_picks >= pick_count { 0 } else if @shared_picks > 0 { 1 } else { 2 }
  (group, -@repeated_names, -@shared_picks)
}

// Whatever their names, a value that went with all the picks is above any that didn't, and one that
// went with some is above any that went with none.
pub spec fn is_in_order(choices: [Choice], pick_count: Size) -> Bool {
  every later, lower in choices {
    every higher in choices[..later] {
      (if lower.shared_picks >= pick_count { higher.shared_picks >= pick_count })
        and (if lower.shared_picks > 0 and pick_count > 0 { higher.shared_picks > 0 })
        and higher.rank(pick_count) <= lower.rank(pick_count)
    }
  }
}

// How many of the picks the command has, each in its own gap.
pub spec fn picks_in(member: Command, gaps: [Size], picks: [List<u8>]) -> Int {
  range_list(0, picks.size).count(gap => member.words[gaps[gap]].text == picks[gap])
}

// Returns what the commands have in the gap that follows those that `picks` fill.
pub fn choices(commands: [read Command], gaps: [Size], picks: [List<u8>]) -> List<Choice> {
  require picks.size < gaps.size
  proved require every member in commands {
    every gap in gaps { gap < member.words.size }
  }

  spec position = gaps[picks.size]

  // Every value that was used is offered, with credit for all the picks that it accompanied.
  claim every member in commands {
    any choice in result {
      choice.value == member.words[position].text
        and choice.shared_picks >= picks_in(member, gaps, picks)
    }
  }

  // No value is made up, and nor is any credit.
  claim every choice in result {
    any member in commands {
      choice.value == member.words[position].text
        and choice.shared_picks == picks_in(member, gaps, picks)
    }
  }

  claim is_in_order(result, picks.size)

  var best = Map<List<u8>, Choice>()
  for done, member in commands {
    invariant every seen in commands[..done] {
      best.get(seen.words[position].text) is some(choice)
        and choice.shared_picks >= picks_in(seen, gaps, picks)
    }

    invariant every value, choice in best {
      choice.value == value and any seen in commands {
        value == seen.words[position].text and choice.shared_picks == picks_in(seen, gaps, picks)
      }
    }

    value = member.words[gaps[picks.size]].text
    shared_picks = count_picks(member, gaps, picks)
    found = Choice { value, shared_picks, usage: member.usage }
    best[value] = if best.get(value) is some(earlier) { combine(earlier, found) } else { found }
  }

  names = picked_names(commands, gaps, picks)
  best.values()
    .map(choice => with_names_counted(choice, names, picks.size))
    .sorted_by(choice => (choice.rank(picks.size), choice.usage.order()))
}

// Returns the different names in the picks. One that its gap has never had gives none.
fn picked_names(commands: [read Command], gaps: [Size], picks: [List<u8>]) -> List<List<u8>> {
  var names = Set<List<u8>>()
  for gap, pick in picks {
    if commands.any(member => member.words[gaps[gap]].text == pick) {
      names.extend(rename.names_in(pick))
    }
  }

  names.keys()
}

fn with_names_counted(choice: Choice, names: [List<u8>], pick_count: Size) -> Choice {
  if not (0 < choice.shared_picks < pick_count) { return choice }
  Choice { ..choice, repeated_names: names.count(name => rename.has_name(choice.value, name)) }
}

fn count_picks(member: Command, gaps: [Size], picks: [List<u8>]) -> Size {
  claim result == picks_in(member, gaps, picks)

  var count = 0
  for gap, pick in picks {
    invariant count == range_list(0, gap).count(at => member.words[gaps[at]].text == picks[at])

    if member.words[gaps[gap]].text == pick { count += 1 }
  }

  count
}

// Combines two sightings of one value.
fn combine(a: Choice, b: Choice) -> Choice {
  if a.shared_picks == b.shared_picks { return Choice { ..a, usage: a.usage.plus(b.usage) } }
  if a.shared_picks > b.shared_picks { a } else { b }
}
