// The values that can go in a gap, with those that accompanied the earlier picks first.
//
// A pick may be a value that its gap has never had, so this goes by `counted_as`. For each earlier
// gap, that's the past value that its pick counts as, or none if the pick went with nothing.
import ./command { Command, Usage }
import ./rename

// How many of the earlier picks a value went with. In the first gap, each value went with all.
pub type Company =
  | all_picks
  // It has how many different names from the picks the value repeats, which orders these.
  | some_picks(repeated_names: Size)
  | no_picks

// `shared_picks` is the largest number of the earlier picks that one command had along with this
// value, and `usage` covers the commands that had that many.
pub data Choice { value: List<u8>, shared_picks: Size, usage: Usage, company: Company }

// What the commands so far say of one value.
data Tally { shared_picks: Size, usage: Usage }

// A sort key.
fn Choice.rank(self) -> (Int, Int, Int) {
  match @company {
    :all_picks => (0, 0, 0)
    :some_picks(repeated_names) => (1, -repeated_names, -@shared_picks)
    :no_picks => (2, 0, 0)
  }
}

// Whatever their names, a value that went with all the picks is above any that didn't, and one that
// went with some is above any that went with none.
pub spec fn is_in_order(choices: [Choice], pick_count: Size) -> Bool {
  every later, lower in choices {
    every higher in choices[..later] {
      (if lower.shared_picks >= pick_count { higher.shared_picks >= pick_count })
        and (if lower.shared_picks > 0 and pick_count > 0 { higher.shared_picks > 0 })
        and higher.rank() <= lower.rank()
    }
  }
}

pub spec fn has_its_company(choice: Choice, pick_count: Size) -> Bool {
  match choice.company {
    :all_picks => choice.shared_picks == pick_count
    :some_picks(_) => 0 < choice.shared_picks < pick_count
    :no_picks => choice.shared_picks == 0 and pick_count > 0
  }
}

// How many of the picks the command has, each in its own gap.
pub spec fn picks_in(member: Command, gaps: [Size], counted_as: [List<u8>?]) -> Int {
  range_list(0, counted_as.size).count(gap => member.words[gaps[gap]].text == counted_as[gap])
}

// Returns what the commands have in the gap that follows the picks.
pub fn choices(commands: [read Command], gaps: [Size], counted_as: [List<u8>?]) -> List<Choice> {
  require counted_as.size < gaps.size
  proved require every member in commands {
    every gap in gaps { gap < member.words.size }
  }

  spec position = gaps[counted_as.size]

  // Every value that was used is offered, with credit for all the picks that it accompanied.
  claim every member in commands {
    any choice in result {
      choice.value == member.words[position].text
        and choice.shared_picks >= picks_in(member, gaps, counted_as)
    }
  }

  // No value is made up, and nor is any credit.
  claim every choice in result {
    any member in commands {
      choice.value == member.words[position].text
        and choice.shared_picks == picks_in(member, gaps, counted_as)
    }
  }

  claim is_in_order(result, counted_as.size)
  claim every choice in result { has_its_company(choice, counted_as.size) }

  var tallies = Map<List<u8>, Tally>()
  for done, member in commands {
    invariant every seen in commands[..done] {
      tallies.get(seen.words[position].text) is some(tally)
        and tally.shared_picks >= picks_in(seen, gaps, counted_as)
    }

    invariant every value, tally in tallies {
      tally.shared_picks <= counted_as.size and any seen in commands {
        value == seen.words[position].text
          and tally.shared_picks == picks_in(seen, gaps, counted_as)
      }
    }

    value = member.words[gaps[counted_as.size]].text
    found = Tally { shared_picks: count_picks(member, gaps, counted_as), usage: member.usage }
    tallies[value] = if tallies.get(value) is some(earlier) {
      combine(earlier, found)
    } else {
      found
    }
  }

  names = different_names(counted_as)
  tallies
    .map((value, tally) => Choice {
      value,
      shared_picks: tally.shared_picks,
      usage: tally.usage,
      company: company_of(value, tally.shared_picks, counted_as.size, names),
    })
    .sorted_by(choice => (choice.rank(), choice.usage.order()))
}

fn company_of(value: [u8], shared_picks: Size, pick_count: Size, names: [List<u8>]) -> Company {
  if shared_picks == pick_count { return :all_picks }
  if shared_picks == 0 { return :no_picks }
  :some_picks(names.count(name => rename.has_name(value, name)))
}

fn different_names(counted_as: [List<u8>?]) -> List<List<u8>> {
  var names = Set<List<u8>>()
  for past in counted_as {
    if past is some(value) { names.extend(rename.names_in(value)) }
  }

  names.keys()
}

fn count_picks(member: Command, gaps: [Size], counted_as: [List<u8>?]) -> Size {
  claim result == picks_in(member, gaps, counted_as)

  var count = 0
  for gap, past in counted_as {
    invariant count == range_list(0, gap).count(at => member.words[gaps[at]].text == counted_as[at])

    if member.words[gaps[gap]].text == past { count += 1 }
  }

  count
}

// Combines two sightings of one value.
fn combine(a: Tally, b: Tally) -> Tally {
  if a.shared_picks == b.shared_picks { return Tally { ..a, usage: a.usage.plus(b.usage) } }
  if a.shared_picks > b.shared_picks { a } else { b }
}
