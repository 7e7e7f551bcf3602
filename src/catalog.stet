// All the patterns of a history, and the commands that come of filling their gaps.
import ./command { Command, Usage }
import ./folding
import ./pattern { Pattern }
import ./ranking { Choice }

pub type Catalog {
  // Those that have the most recent uses come first.
  pub readonly patterns: List<Pattern>,
  // How many of them have a recent use.
  listed_count: Size,
  // How many of the latest commands are recent, if she has said.
  pub readonly last: Size?,
}
  claim @listed_count <= @patterns.size

// One way in which a combination has been typed. Two of them differ only in their spacing.
pub data Spelling { text: List<u8>, usage: Usage }

// A pattern with all its gaps filled.
pub type Finished = new(List<u8>) | used(List<Spelling>)

// The `last` entries are the recent ones, or all of them if that's none.
pub fn Catalog.new(entries: [List<u8>], last: Size? = none) -> Catalog {
  // The patterns hold every command of the history, and nothing else.
  claim every entry in entries {
    any holder in result.patterns {
      any member in holder.commands { member.text == entry }
    }
  }

  claim every holder in result.patterns {
    every member in holder.commands { entries.has(member.text) }
  }

  spec recent_count = min(last else entries.size, entries.size)
  spec latest = entries[entries.size - recent_count..]

  // The uses of the listed patterns add up to the number of recent commands, and the most come
  // first.
  claim folding.recent_uses(result.listed()) == recent_count

  claim every later in 0..result.patterns.size {
    every earlier in 0..later {
      command.recent_uses(result.patterns[earlier].commands)
        >= command.recent_uses(result.patterns[later].commands)
    }
  }

  // A command's recent uses are its repeats among those.
  claim every holder in result.patterns {
    every member in holder.commands {
      member.usage.recent == latest.count(entry => entry == member.text)
    }
  }

  // A pattern is listed exactly when it holds a recent command, and it knows which those are.
  claim every at, holder in result.patterns {
    (at < result.listed().size) == any member in holder.commands { latest.has(member.text) }
  }

  claim every holder in result.patterns {
    every number, member in holder.commands { holder.recent.has(number) == latest.has(member.text) }
  }

  recent = entries.last_items(last else entries.size)
  var patterns = folding.fold(command.all_distinct(entries, entries.size - recent.size))

  // Folding's order goes by the whole history, so it only serves if all of that is recent.
  if recent.size < entries.size {
    places = folding.typical_places(command.all_distinct(recent))
    for edit holder in patterns { holder.sort_recent(places) }
  }

  prove every holder in patterns {
    every member in holder.commands { (member.usage.recent > 0) == latest.has(member.text) }
  }

  Catalog { listed_count: count_listed(patterns), patterns, last }
}

// The patterns that are listed, which are those that hold a recent command.
pub fn Catalog.listed(self) -> [Pattern] { @patterns[..@listed_count] }

// Returns how many of the patterns have a recent use. Those are the first ones.
fn count_listed(patterns: [Pattern]) -> Size {
  proved require every later in 0..patterns.size {
    every earlier in 0..later {
      command.recent_uses(patterns[earlier].commands)
        >= command.recent_uses(patterns[later].commands)
    }
  }

  claim result <= patterns.size
    and folding.recent_uses(patterns[..result]) == folding.recent_uses(patterns)
  claim every at, holder in patterns {
    (at < result) == any member in holder.commands { member.usage.recent > 0 }
  }

  var count = 0
  while count < patterns.size and patterns[count].usage().recent > 0 { count += 1 }
  count
}

// Returns the choices for the next gap. They come from the whole history, since two patterns can
// overlap, and a command is only folded into one. src/ranking.stet explains `counted_as`.
pub fn Catalog.choices(self, chosen: Pattern, counted_as: [List<u8>?]) -> List<Choice> {
  require counted_as.size < chosen.gaps.size
  spec position = chosen.gaps[counted_as.size]

  // Every command that fits the pattern offers its value, with credit for the picks that it has.
  claim every holder in @patterns {
    every member in holder.commands {
      if chosen.fits(member) {
        any choice in result {
          choice.value == member.words[position].text
            and choice.shared_picks >= ranking.picks_in(member, chosen.gaps, counted_as)
        }
      }
    }
  }

  // No value or credit comes from anywhere else.
  claim every choice in result {
    any holder in @patterns {
      any member in holder.commands {
        chosen.fits(member)
          and choice.value == member.words[position].text
          and choice.shared_picks == ranking.picks_in(member, chosen.gaps, counted_as)
      }
    }
  }

  claim ranking.is_in_order(result, counted_as.size)
  claim every choice in result { ranking.has_its_company(choice, counted_as.size) }

  ranking.choices(@commands_fitting(chosen), chosen.gaps, counted_as)
}

// They're borrowed, since copying them would be half the work of opening a large gap.
fn Catalog.commands_fitting(self, chosen: Pattern) -> List<read Command> {
  claim every holder in @patterns {
    every member in holder.commands {
      if chosen.fits(member) { result.has(member) }
    }
  }

  claim every member in result {
    chosen.fits(member) and any holder in @patterns { holder.commands.has(member) }
  }

  var fitting = List<read Command>()
  for holder in @patterns {
    for member in holder.commands {
      if chosen.fits(member) { fitting.push(member) }
    }
  }

  fitting
}

// Fills the gaps. The whole history is searched for the result too.
pub fn Catalog.finish(self, chosen: Pattern, values: [List<u8>]) -> Finished {
  require values.size == chosen.gaps.size

  // It's new exactly when no command has those words.
  claim (result is :new(_)) == every holder in @patterns {
    every member in holder.commands { not member.has_words(chosen.fill(values)) }
  }

  // A new command is those words in the pattern's spacing, and nothing else.
  claim if result is :new(text) {
    text == chosen.commands[0].spaced(chosen.fill(values)) + chosen.commands[0].trailing_space
  }

  // What isn't called new is a command of the history that has those words, byte for byte.
  claim if result is :used(spellings) {
    spellings.size > 0 and every spelling in spellings {
      any holder in @patterns {
        any member in holder.commands {
          member.text == spelling.text and member.has_words(chosen.fill(values))
        }
      }
    }
  }

  // A command's own values rebuild it.
  claim every member in chosen.commands {
    if @patterns.has(chosen) and values == chosen.values_of(member) {
      result is :used(spellings) and any spelling in spellings { spelling.text == member.text }
    }
  }

  texts = chosen.fill(values)
  var found = @commands_with(texts)
  if found.is_empty() { return :new(chosen.model().respell(texts)) }

  found.sort_by(member => (member.shape != chosen.model().shape, member.usage.order()))
  :used(found.map(member => Spelling { text: member.respell(texts), usage: member.usage }))
}

fn Catalog.commands_with(self, texts: [List<u8>]) -> List<Command> {
  claim every holder in @patterns {
    every member in holder.commands {
      if member.has_words(texts) { result.has(member) }
    }
  }

  claim every member in result {
    member.has_words(texts) and any holder in @patterns { holder.commands.has(member) }
  }

  @patterns.flat_map(holder => holder.commands.filter(member => member.has_words(texts)))
}
