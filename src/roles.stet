// Decides which words of a command may vary within a pattern, and which say what it runs.
import ./here_document
import ./keywords { precedes_command }
import ./quoting
import ./splitting
import ./words { Word }

// A word only ever takes the place of another that has the same role.
pub type Role =
  | fixed(List<u8>)  // a program, a here-document or a piece of syntax, which never varies
  | assignment
  | option
  | operand
  | comment

// What the next plain word is.
type Expecting =
  | program
  | wrapped(Wrapper)       // the wrapper's own option, or the program that it runs
  | option_value(Wrapper)  // perhaps the value of the wrapper's option, and perhaps the program
  | subcommand
  | argument

// Programs that run another, with their common options that take no value.
table Wrapper | flags: Str {
  sudo        | "-A -b -E -H -i -n -s"
  doas        | "-n"
  env         | "-i"
  time        | "-p -v"
  timeout     | "-v --foreground --preserve-status"
  nice        | ""
  ionice      | ""
  nohup       | ""
  exec        | ""
  command     | "-p -v"
  watch       | "-d"
  xargs       | "-0 -r -t"
}

const programs_with_subcommands =
  "git docker podman kubectl helm terraform apt apt-get dnf yum brew npm pip pip3 cargo go"

// Whether the word sets a variable, as LANG=C does.
pub fn is_assignment(word: Word) -> Bool {
  word.kind == :plain and splitting.sets_variable(word.text)
}

// Whether the command starts with this word, once any variables have been set.
pub spec fn is_start(words: [Word], index: Int) -> Bool {
  0 <= index < words.size
    and not is_assignment(words[index])
    and every earlier in 0..index { is_assignment(words[earlier]) }
}

// Whether this word and all those before it set variables.
pub spec fn is_before_start(words: [Word], index: Int) -> Bool {
  0 <= index < words.size and every earlier in 0..=index { is_assignment(words[earlier]) }
}

// Whether this word is the file after a redirection such as >.
spec fn is_redirected(words: [Word], index: Int) -> Bool {
  0 < index < words.size and words[index].kind == :plain and words[index - 1].kind == :redirection
}

// Whether this word only prepares for a program, by setting a variable or redirecting a file.
spec fn is_preparation(words: [Word], index: Int) -> Bool {
  0 <= index < words.size
    and (is_assignment(words[index])
      or words[index].kind == :redirection
      or is_redirected(words, index))
}

// Whether a command's program is still to come at this word. That's so at the start of the line and
// after a separator, and it stays so after a preparation or a keyword.
spec fn awaits_program(words: [Word], index: Int) -> Bool {
  if not (0 < index <= words.size) { return index == 0 }
  before = words[index - 1]
  before.kind == :separator
    or (awaits_program(words, index - 1)
      and (is_preparation(words, index - 1) or precedes_command(before.text)))
}

// The same for the program that a wrapper runs, which can follow its options and other wrappers.
// It stops at an option's value or a time limit, so what follows those is only tested.
spec fn awaits_wrapped(words: [Word], index: Int) -> Bool {
  if not (0 < index <= words.size) { return false }
  before = words[index - 1]
  if is_preparation(words, index - 1) { return awaits_wrapped(words, index - 1) }
  if before.kind != :plain { return false }
  (awaits_wrapped(words, index - 1) and is_wrapper_option(before.text))
    or (wrapper_named(before.text) is not none
      and (awaits_program(words, index - 1) or awaits_wrapped(words, index - 1)))
}

// Whether this word stands where the shell or a wrapper looks for a program.
pub spec fn is_program(words: [Word], index: Int) -> Bool {
  0 <= index < words.size
    and words[index].kind == :plain
    and not is_preparation(words, index)
    and (awaits_program(words, index) or awaits_wrapped(words, index))
}

// Whether this word comes straight after a program such as git, and isn't an option.
pub spec fn is_subcommand(words: [Word], index: Int) -> Bool {
  0 < index < words.size
    and is_program(words, index - 1)
    and has_subcommands(words[index - 1].text)
    and words[index].kind == :plain
    and not words[index].text.starts_with("-")
    and not is_assignment(words[index])
}

// Whether this word says what a command runs or where its input and output go, or is a
// here-document or something that's left open.
pub spec fn must_not_vary(words: [Word], index: Int) -> Bool {
  is_program(words, index)
    or is_subcommand(words, index)
    or (0 <= index < words.size
      and words[index].kind is :separator | :redirection | :document | :unclosed)
}

pub fn of(words: [Word]) -> List<Role> {
  claim result.size == words.size
  claim every index, role in result {
    if role is :fixed(text) { text == words[index].text }
  }

  claim every index, role in result {
    if is_start(words, index) { role is :fixed(_) }
  }

  claim every index, role in result {
    if is_before_start(words, index) { role is :assignment }
  }

  claim every index, role in result {
    if must_not_vary(words, index) { role is :fixed(_) }
  }

  var roles = List<Role>(), expecting = Expecting.program
  for index, word in words {
    invariant if words[..index].all(earlier => is_assignment(earlier)) { expecting is :program }
    invariant if awaits_program(words, index) {
      expecting is :program | :wrapped(_) | :option_value(_)
    }

    invariant if awaits_wrapped(words, index) { expecting is :wrapped(_) | :option_value(_) }
    invariant if is_subcommand(words, index) { expecting is not :argument }

    // Those keep each word that mustn't vary from being read as an argument, so it's fixed.
    invariant roles.size == index and every at, role in roles {
      if must_not_vary(words, at) { role is :fixed(_) }
    }

    if word.kind == :separator { expecting = :program }
    roles.push(match word.kind {
      :plain if index > 0 and words[index - 1].kind == :redirection => {
        // The word after << has to match the document's last line, so it can't vary by itself.
        if here_document.is_operator(words[index - 1].text) { :fixed(word.text) } else { :operand }
      }
      :plain => read_plain(edit expecting, word)
      :comment if expecting is not :program => :comment
      :comment | :separator | :redirection | :document | :unclosed => :fixed(word.text)
    })
  }

  roles
}

fn read_plain(edit expecting: Expecting, word: Word) -> Role {
  is_option = word.text.starts_with("-")
  match expecting {
    :program | :wrapped(_) if is_assignment(word) => return :assignment
    :program => expecting = after_program(word.text)
    :wrapped(wrapper) | :option_value(wrapper) if is_wrapper_option(word.text) => {
      has_no_value = is_among(wrapper.flags, word.text) or word.text == "--" or word.text.has('=')
      expecting = if has_no_value { :wrapped(wrapper) } else { :option_value(wrapper) }
    }
    :option_value(wrapper) => expecting = :wrapped(wrapper_named(word.text) else wrapper)
    :wrapped(_) if wrapper_named(word.text) is some(inner) => expecting = :wrapped(inner)
    :wrapped(_) if word.text.has('=') => {}     // as in env "NAME=a b"
    :wrapped(:timeout) => expecting = :program  // The word is its time limit.
    :wrapped(_) => expecting = after_program(word.text)
    :subcommand if not is_option => expecting = :argument
    :subcommand | :argument => {
      expecting = :argument
      return if is_option { :option } else { :operand }
    }
  }

  :fixed(word.text)
}

fn after_program(path: [u8]) -> Expecting {
  if wrapper_named(path) is some(wrapper) { return :wrapped(wrapper) }
  if precedes_command(path) { return :program }
  if has_subcommands(path) { :subcommand } else { :argument }
}

fn wrapper_named(path: [u8]) -> Wrapper? { Wrapper.from_name(name_of(path).utf8_lossy()) }

fn has_subcommands(path: [u8]) -> Bool { is_among(programs_with_subcommands, name_of(path)) }

// A program is the same one with its folder or in quotes, as in /usr/bin/time and \time.
fn name_of(path: [u8]) -> List<u8> { quoting.unquoted(path.cut_last('/').1 else path) }

fn is_wrapper_option(word: [u8]) -> Bool { quoting.unquoted(word).starts_with("-") }

fn is_among(names: Str, word: [u8]) -> Bool { names.words().any(name => name.bytes == word) }
