// Decides whether a value can go in a gap, and says why not.
//
// It only reads the value and the operators that touch it, since it may be asked about 100,000
// carried values at once. `Pattern.takes` reads the whole command, and has to agree.
import ./command { Command }
import ./pattern { Pattern }
import ./roles
import ./splitting
import ./words { Word }

pub table Refusal | message: Str {
  empty           | "It can't be empty."
  unclosed        | "A quote, bracket or \\ is left open."
  operator        | "It can't add an operator, such as ; or >."
  comment         | "It can't add a comment."
  several_words   | "It's more than one word. Use quotes."
  merges          | "It would merge with its neighbor."
  option          | "It can't be an option here."
  not_an_option   | "It has to be an option, starting with -."
  not_a_variable  | "It has to set a variable, as in A=1, or it would be run as a program."
  not_a_comment   | "It has to be a comment, starting with #."
}

// Returns none if the command still fits the pattern with this value in the gap.
pub fn of(chosen: Pattern, gap: Size, value: [u8]) -> Refusal? {
  model = chosen.model()
  position = chosen.gaps[gap]
  role = model.shape[position].role
  parts = splitting.split(value, model.words[position].place).words
  if parts.is_empty() { return :empty }
  if parts.any(part => part.kind == :unclosed) { return :unclosed }
  if parts.any(part => part.is_operator()) { return :operator }
  if role is not :comment and parts.any(part => part.kind == :comment) { return :comment }
  if role is :comment and parts[0].kind != :comment { return :not_a_comment }
  [word] = parts else return :several_words
  if not stays_apart(model, position, value, word) { return :merges }

  is_redirected = position > 0 and model.words[position - 1].kind == :redirection
  match role {
    :assignment if not roles.is_assignment(word) => :not_a_variable
    :option if not value.starts_with("-") => :not_an_option
    :operand if value.starts_with("-") and not is_redirected => :option
    else => none
  }
}

// Whether the value is still a word of its own beside any operator that touches it. 2 isn't, before
// >. `alone` is the word that it makes by itself.
fn stays_apart(model: Command, position: Size, value: [u8], alone: Word) -> Bool {
  before = touching_operator(model, position, position - 1)
  after = touching_operator(model, position, position + 1)

  // Most gaps touch none, and there's no need to split the value alone a second time.
  if before.is_empty() and after.is_empty() { return alone.text == value }

  // If the value ends where it should, it has left `after` alone. That operator isn't compared,
  // since it may split differently outside its command, as the `)c` of a=(b)c does.
  expected: List<[u8]> = if before.is_empty() { [value] } else { [before, value] }
  found = splitting.split(concat([before, value, after]), alone.place).words
  found.first_items(expected.size).map(word => word.text[..]) == expected
}

// Returns the neighbor's text if it's an operator that touches the word at `position`, and
// otherwise no bytes. The only other words that can touch a gap, such as a here-document, come
// after it and start with a line break or a ), so no value can merge with them.
fn touching_operator(model: Command, position: Size, neighbor: Int) -> [u8] {
  word = model.words.get(neighbor) else return []
  if word.is_operator() and model.shape[max(position, neighbor)].touches_previous {
    word.text
  } else {
    []
  }
}
