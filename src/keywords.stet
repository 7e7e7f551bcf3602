// The shell's keywords. A word only counts as one where a command could start.

// What the next word is.
pub type Next = command | function_name | loop_variable | coprocess_name | argument

// `time` isn't here, since src/blocks.stet and src/splitting.stet don't read its options alike.
pub table what_follows(first_word: Str) -> Next {
  "if" or "then" or "elif" or "else" => :command
  "while" or "until" or "do"         => :command
  "!" or "\{"                        => :command
  "function"                         => :function_name
  "for" or "select"                  => :loop_variable
  "coproc"                           => :coprocess_name
  else                               => :argument
}

// Returns the word that ends the block, if this one opens a block.
pub table closer_of(first_word: Str) -> Text? {
  "if"               => "fi"
  "while" or "until" => "done"
  "for" or "select"  => "do"
  "case"             => "esac"
  "\{"               => "}"
  "[["               => "]]"
  else               => none
}

pub fn precedes_command(word: [u8]) -> Bool {
  word.utf8() is some(text) and what_follows(text) == :command
}
