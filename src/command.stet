// The distinct commands of a history, split into words.
import ./roles { Role }
import ./splitting
import ./words { Word }

pub data Usage {
  count: Size = 0,   // the uses in the whole history
  recent: Size = 0,  // those of them that `--last` covers, or all of them without it
  last: Size = 0,    // the position of the latest
}

pub fn Usage.plus(self, other: Usage) -> Usage {
  Usage {
    count: @count + other.count,
    recent: @recent + other.recent,
    last: max(@last, other.last),
  }
}

// A sort key that puts first what has the most recent uses, and then what was used last.
pub fn Usage.order(self) -> (Int, Int) { (-@recent, -@last) }

// The same for the whole history, so that `--last` makes no difference to it.
pub fn Usage.overall_order(self) -> (Int, Int) { (-@count, -@last) }

// What two commands need in common at each position to share a pattern. Whether a word touches the
// one before it is part of that, since a value could change its meaning there: `2 >x` isn't `2>x`.
pub data Slot { role: Role, touches_previous: Bool }

pub type Command {
  pub readonly text: List<u8>,
  pub readonly words: List<Word>,
  pub readonly trailing_space: List<u8>,
  pub readonly shape: List<Slot>,
  pub readonly usage: Usage,
}
  claim words.joined(@words) + @trailing_space == @text
  claim @shape.size == @words.size
  claim every index, slot in @shape {
    if slot.role is :fixed(text) {
      text == @words[index].text
    } else {
      not roles.is_start(@words, index)
    }
  }
  claim every index, slot in @shape {
    if roles.is_before_start(@words, index) { slot.role is :assignment }
  }
  claim every index, slot in @shape {
    if roles.must_not_vary(@words, index) { slot.role is :fixed(_) }
  }

pub fn Command.new(text: [u8], usage: Usage) -> Command {
  claim result.text == text and result.usage == usage

  line = splitting.split(text)
  word_roles = roles.of(line.words)
  var shape = List<Slot>()
  for index, word in line.words {
    shape.push(Slot {
      role: word_roles[index],
      touches_previous: index > 0 and word.space.is_empty(),
    })
  }

  Command { text, words: line.words, trailing_space: line.trailing_space, shape, usage }
}

pub spec fn recent_uses(commands: [Command]) -> Int { commands.sum(member => member.usage.recent) }

// Returns one Command for each different entry of the history. The entries from `first_recent` on
// are the recent ones.
pub fn all_distinct(entries: [List<u8>], first_recent: Size = 0) -> List<Command> {
  require first_recent <= entries.size
  claim every entry in entries {
    any command in result { command.text == entry }
  }

  claim every command in result { entries.has(command.text) }

  // Each recent entry is counted once, by its own command.
  claim recent_uses(result) == entries.size - first_recent
  claim every command in result {
    command.usage.recent == entries[first_recent..].count(entry => entry == command.text)
  }

  usages = usages_of(entries, first_recent).entry_list()
  var commands = List<Command>()
  for done, distinct in usages {
    invariant commands.size == done and every at, made in commands {
      made.text == usages[at].key and made.usage == usages[at].value
    }

    commands.push(Command.new(distinct.key, distinct.value))
  }

  commands
}

fn usages_of(entries: [List<u8>], first_recent: Size) -> Map<List<u8>, Usage> {
  require first_recent <= entries.size
  claim every entry in entries { result.has(entry) }
  claim result.entry_list().sum(seen => seen.value.recent) == entries.size - first_recent
  claim every text, usage in result {
    entries.has(text) and usage.recent == entries[first_recent..].count(entry => entry == text)
  }

  var usages = Map<List<u8>, Usage>()
  for position, entry in entries {
    invariant usages.entry_list().sum(seen => seen.value.recent) == max(position - first_recent, 0)
    invariant every text: List<u8> {
      (usages.get(text)?.recent else 0)
        == entries[first_recent..max(position, first_recent)].count(seen => seen == text)
    }

    edit usage = usages.get_or_insert(entry, Usage {})
    recent = if position >= first_recent { 1 } else { 0 }
    usage = usage.plus(Usage { count: 1, recent, last: position })
  }

  usages
}

pub fn Command.has_words(self, texts: [List<u8>]) -> Bool {
  @words.size == texts.size and every index, word in @words { word.text == texts[index] }
}

// Each of the texts after the space that this command has before its own word there.
pub spec fn Command.spaced(self, texts: [List<u8>]) -> [u8] {
  range_list(0, @words.size).flat_map(index => @words[index].space + (texts.get(index) else []))
}

// Writes other words with this command's spacing. With its own words, that's the command itself.
pub fn Command.respell(self, texts: [List<u8>]) -> List<u8> {
  require texts.size == @words.size
  claim result == @spaced(texts) + @trailing_space
  claim if @has_words(texts) { result == @text }

  var line = List<u8>()
  for index, word in @words {
    invariant line
      == range_list(0, index).flat_map(at => @words[at].space + (texts.get(at) else []))
    invariant if @has_words(texts) { line == words.joined(@words[..index]) }

    line.extend(word.space)
    line.extend(texts[index])
  }

  line + @trailing_space
}
