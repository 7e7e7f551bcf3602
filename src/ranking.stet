// The values that can go in a gap, with those that accompanied the earlier picks first.
import ./command { Command, Usage }
import ./rename

// How many of the earlier picks a value went with. In the first gap, each value went with all.
pub type Company =
  | all_picks
  // It has how many different names from the picks the value repeats, which orders these.
  | some_picks(repeated_names: Size)
  | no_picks

// `shared_picks` is the largest number of the earlier picks that one command had along with this
// value, and `usage` covers the commands that had that many.
pub data Choice { value: List<u8>, shared_picks: Size, usage: Usage, company: Company }

// What the commands so far say of one value.
data Tally { shared_picks: Size, usage: Usage }

// A sort key.
fn Choice.rank(self) -> (Int, Int, Int) {
  match @company {
    :all_picks => (0, 0, 0)
    :some_picks(repeated_names) => (1, -repeated_names, -@shared_picks)
    :no_picks => (2, 0, 0)
  }
}

// Whatever their names, a value that went with all the picks is above any that didn't, and one that
// went with some is above any that went with none.
pub spec fn is_in_order(choices: [Choice], pick_count: Size) -> Bool {
  every later, lower in choices {
    every higher in choices[..later] {
      (if lower.shared_picks >= pick_count { higher.shared_picks >= pick_count })
        and (if lower.shared_picks > 0 and pick_count > 0 { higher.shared_picks > 0 })
        and higher.rank() <= lower.rank()
    }
  }
}

pub spec fn has_its_company(choice: Choice, pick_count: Size) -> Bool {
  match choice.company {
    :all_picks => choice.shared_picks == pick_count
    :some_picks(_) => 0 < choice.shared_picks < pick_count
    :no_picks => choice.shared_picks == 0 and pick_count > 0
  }
}

// How many of the picks the command has, each in its own gap.
pub spec fn picks_in(member: Command, gaps: [Size], picks: [List<u8>]) -> Int {
  range_list(0, picks.size).count(gap => member.words[gaps[gap]].text == picks[gap])
}

// Returns what the commands have in the gap that follows those that `picks` fill.
pub fn choices(commands: [read Command], gaps: [Size], picks: [List<u8>]) -> List<Choice> {
  require picks.size < gaps.size
  proved require every member in commands {
    every gap in gaps { gap < member.words.size }
  }

  spec position = gaps[picks.size]

  // Every value that was used is offered, with credit for all the picks that it accompanied.
  claim every member in commands {
    any choice in result {
      choice.value == member.words[position].text
        and choice.shared_picks >= picks_in(member, gaps, picks)
    }
  }

  // No value is made up, and nor is any credit.
  claim every choice in result {
    any member in commands {
      choice.value == member.words[position].text
        and choice.shared_picks == picks_in(member, gaps, picks)
    }
  }

  claim is_in_order(result, picks.size)
  claim every choice in result { has_its_company(choice, picks.size) }

  var tallies = Map<List<u8>, Tally>()
  for done, member in commands {
    invariant every seen in commands[..done] {
      tallies.get(seen.words[position].text) is some(tally)
        and tally.shared_picks >= picks_in(seen, gaps, picks)
    }

    invariant every value, tally in tallies {
      tally.shared_picks <= picks.size and any seen in commands {
        value == seen.words[position].text and tally.shared_picks == picks_in(seen, gaps, picks)
      }
    }

    value = member.words[gaps[picks.size]].text
    found = Tally { shared_picks: count_picks(member, gaps, picks), usage: member.usage }
    tallies[value] = if tallies.get(value) is some(earlier) {
      combine(earlier, found)
    } else {
      found
    }
  }

  names = picked_names(commands, gaps, picks)
  tallies
    .map((value, tally) => Choice {
      value,
      shared_picks: tally.shared_picks,
      usage: tally.usage,
      company: company_of(value, tally.shared_picks, picks.size, names),
    })
    .sorted_by(choice => (choice.rank(), choice.usage.order()))
}

fn company_of(value: [u8], shared_picks: Size, pick_count: Size, names: [List<u8>]) -> Company {
  if shared_picks == pick_count { return :all_picks }
  if shared_picks == 0 { return :no_picks }
  :some_picks(names.count(name => rename.has_name(value, name)))
}

// Returns the different names in the picks. One that its gap has never had gives none.
fn picked_names(commands: [read Command], gaps: [Size], picks: [List<u8>]) -> List<List<u8>> {
  var names = Set<List<u8>>()
  for gap, pick in picks {
    if commands.any(member => member.words[gaps[gap]].text == pick) {
      names.extend(rename.names_in(pick))
    }
  }

  names.keys()
}

fn count_picks(member: Command, gaps: [Size], picks: [List<u8>]) -> Size {
  claim result == picks_in(member, gaps, picks)

  var count = 0
  for gap, pick in picks {
    invariant count == range_list(0, gap).count(at => member.words[gaps[at]].text == picks[at])

    if member.words[gaps[gap]].text == pick { count += 1 }
  }

  count
}

// Combines two sightings of one value.
fn combine(a: Tally, b: Tally) -> Tally {
  if a.shared_picks == b.shared_picks { return Tally { ..a, usage: a.usage.plus(b.usage) } }
  if a.shared_picks > b.shared_picks { a } else { b }
}
