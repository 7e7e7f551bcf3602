// The values that can go in a gap, with those that accompanied the earlier picks first.
import ./command { Command, Usage }

// `shared_picks` is the largest number of the earlier picks that one command had along with this
// value, and `usage` covers the commands that had that many.
pub data Choice { value: List<u8>, shared_picks: Size, usage: Usage }

// How many of the picks the command has, each in its own gap.
pub spec fn picks_in(member: Command, gaps: [Size], picks: [List<u8>]) -> Int {
  range_list(0, picks.size).count(gap => member.words[gaps[gap]].text == picks[gap])
}

// Returns what the commands have in the gap that follows those that `picks` fill.
pub fn choices(commands: [read Command], gaps: [Size], picks: [List<u8>]) -> List<Choice> {
  require picks.size < gaps.size
  proved require every member in commands {
    every gap in gaps { gap < member.words.size }
  }

  spec position = gaps[picks.size]

  // Every value that was used is offered, with credit for all the picks that it accompanied.
  claim every member in commands {
    any choice in result {
      choice.value == member.words[position].text
        and choice.shared_picks >= picks_in(member, gaps, picks)
    }
  }

  // No value is made up, and nor is any credit.
  claim every choice in result {
    any member in commands {
      choice.value == member.words[position].text
        and choice.shared_picks == picks_in(member, gaps, picks)
    }
  }

  claim every later in 0..result.size {
    every earlier in 0..later { result[earlier].shared_picks >= result[later].shared_picks }
  }

  var best = Map<List<u8>, Choice>()
  for done, member in commands {
    invariant every seen in commands[..done] {
      best.get(seen.words[position].text) is some(choice)
        and choice.shared_picks >= picks_in(seen, gaps, picks)
    }

    invariant every value, choice in best {
      choice.value == value and any seen in commands {
        value == seen.words[position].text and choice.shared_picks == picks_in(seen, gaps, picks)
      }
    }

    value = member.words[gaps[picks.size]].text
    shared_picks = count_picks(member, gaps, picks)
    found = Choice { value, shared_picks, usage: member.usage }
    best[value] = if best.get(value) is some(earlier) { combine(earlier, found) } else { found }
  }

  best.values().sorted_by(choice => (-choice.shared_picks, choice.usage.order()))
}

fn count_picks(member: Command, gaps: [Size], picks: [List<u8>]) -> Size {
  claim result == picks_in(member, gaps, picks)

  var count = 0
  for gap, pick in picks {
    invariant count == range_list(0, gap).count(at => member.words[gaps[at]].text == picks[at])

    if member.words[gaps[gap]].text == pick { count += 1 }
  }

  count
}

// Combines two sightings of one value.
fn combine(a: Choice, b: Choice) -> Choice {
  if a.shared_picks == b.shared_picks { return Choice { ..a, usage: a.usage.plus(b.usage) } }
  if a.shared_picks > b.shared_picks { a } else { b }
}
