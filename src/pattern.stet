// Commands that are the same but for the words in a few gaps.
import ./command { Command, Usage }
import ./roles

// How many positions count as "a few".
pub fn max_gaps(word_count: Size) -> Size { (word_count / 2).clamp(3, 5) }

pub type Pattern {
  pub readonly commands: List<Command>,
  // The positions of the words that vary, from left to right.
  pub readonly gaps: List<Size>,
  // The numbers of the commands that have a recent use, with the most typical first. The filter
  // searches those, and shows one as the example.
  pub readonly recent: List<Size>,
}
  claim @commands.size > 0
  claim every gap in @gaps { gap < @commands[0].words.size }
  claim every later in 0..@gaps.size {
    every earlier in 0..later { @gaps[earlier] < @gaps[later] }
  }
  claim every member in @commands { member.shape == @commands[0].shape }

  // Outside the gaps, every command has the same words.
  claim every member in @commands {
    every position, word in member.words {
      @gaps.has(position) or word.text == @commands[0].words[position].text
    }
  }

  claim every number in @recent { number < @commands.size }
  claim every number, member in @commands { @recent.has(number) == (member.usage.recent > 0) }

// Commands that start with different programs never share a pattern.
pub proof fn has_one_program(pattern: Pattern, a: Command, b: Command, a_at: Size, b_at: Size) {
  require pattern.commands.has(a), pattern.commands.has(b)
  require roles.is_start(a.words, a_at), roles.is_start(b.words, b_at)

  claim a.words[a_at].text == b.words[b_at].text

  // They have one shape, so they set the same number of variables, and the next word is fixed.
  prove a_at == b_at
}

// Nor do those that differ in a later program, a subcommand, an operator or a here-document.
pub proof fn runs_the_same_programs(pattern: Pattern, a: Command, b: Command, at: Size) {
  require pattern.commands.has(a), pattern.commands.has(b)
  require roles.must_not_vary(a.words, at)

  claim b.words.size == a.words.size and b.words[at].text == a.words[at].text
}

// A command that fits a pattern has its programs, and differs from its commands only in the gaps.
pub proof fn fits_only_in_gaps(pattern: Pattern, member: Command, other: Command) {
  require pattern.commands.has(member), pattern.fits(other)

  claim other.shape == member.shape and every position, word in other.words {
    pattern.gaps.has(position) or word.text == member.words[position].text
  }
}

pub fn Pattern.new(first: Command) -> Pattern {
  claim result.commands == [first]

  Pattern { commands: [first], gaps: [], recent: if first.usage.recent > 0 { [0] } else { [] } }
}

// The command that supplies the words outside the gaps, and the spacing of a new combination.
pub fn Pattern.model(self) -> read Command { @commands[0] }

pub fn Pattern.usage(self) -> Usage {
  claim result.recent == command.recent_uses(@commands)

  var total = Usage {}
  for member in @commands { total = total.plus(member.usage) }
  total
}

pub fn Pattern.recent_command(self, at: Size) -> read Command { @commands[@recent[at]] }

// `places` has each recent command's place, by its text.
pub fn Pattern.sort_recent(edit self, places: Map<List<u8>, Size>) {
  @recent.sort_by_int(number => places[@commands[number].text])
}

// Whether `other` is this pattern with its gaps filled, wherever that command was folded.
pub fn Pattern.fits(self, other: Command) -> Bool {
  other.words.size == @model().words.size
    and (every position in 0..other.words.size { not @opens_gap(other, position) })
    and other.shape == @model().shape
}

// Returns how many more gaps `other` would open, or none if it doesn't belong here.
pub fn Pattern.cost_of(self, other: Command) -> Size? {
  claim if result is not none { other.shape == @commands[0].shape }

  if other.words.size != @model().words.size { return none }
  var cost = 0
  for position in 0..other.words.size {
    if @opens_gap(other, position) { cost += 1 }
    if @gaps.size + cost > max_gaps(other.words.size) { return none }
  }

  if other.shape == @model().shape { cost } else { none }
}

fn Pattern.opens_gap(self, other: Command, position: Size) -> Bool {
  other.words[position].text != @model().words[position].text and not @gaps.has(position)
}

pub fn Pattern.add(edit self, other: Command) {
  proved require other.shape == @commands[0].shape
  claim @commands == old @commands + [other]

  var gaps = List<Size>()
  for position in 0..other.words.size {
    invariant every gap in gaps { gap < position }
    invariant every at in 0..position { gaps.has(at) == (@gaps.has(at) or @opens_gap(other, at)) }

    if @gaps.has(position) or @opens_gap(other, position) { gaps.push(position) }
  }

  @gaps = gaps
  if other.usage.recent > 0 { @recent.push(@commands.size) }
  @commands.push(other)
}

// Returns the word that one of this pattern's commands has in each gap.
pub fn Pattern.values_of(self, member: Command) -> List<List<u8>> {
  @gaps.map(position => member.words[position].text)
}

// Returns the words of the command that has these values in its gaps.
pub fn Pattern.fill(self, values: [List<u8>]) -> List<List<u8>> {
  require values.size == @gaps.size
  claim result.size == @commands[0].words.size

  // Each value is in its own gap, and the other words are those that all the commands have.
  claim every gap, position in @gaps { result[position] == values[gap] }
  claim every member in @commands {
    every position, word in member.words { @gaps.has(position) or result[position] == word.text }
  }

  claim every member in @commands {
    if values == @values_of(member) { member.has_words(result) }
  }

  List.filled_by(@model().words.size, position => {
    if @gaps.find(position) is some(gap) { values[gap] } else { @model().words[position].text }
  })
}

// Whether the command that has these values in its gaps splits back into just those words, each
// with the role that it has in the pattern.
pub fn Pattern.takes(self, values: [List<u8>]) -> Bool {
  require values.size == @gaps.size

  texts = @fill(values)
  made = Command.new(@model().respell(texts), Usage {})
  made.has_words(texts) and made.shape == @model().shape
}
