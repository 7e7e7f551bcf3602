import ./samples

// Shows the fixed words as they are, and the others by their roles.
fn outline(line: Str) -> Text {
  of(splitting.split(line).words)
    .map(role => match role {
      :fixed(text) => text.utf8_lossy()
      else => "[{role}]"
    })
    .join(" ")
}

test "the program is fixed, and its arguments aren't" {
  expect outline("tar -czf a.tgz src # old") == "tar [option] [operand] [operand] [comment]"
  expect outline("# a note") == "# a note"
}

test "the program comes after any variables" {
  expect outline("A=1 B+='x y' make C=2") == "[assignment] [assignment] make [operand]"
  expect outline("./a=b x") == "./a=b [operand]" and outline("1=b x") == "1=b [operand]"
}

test "each command of a pipeline or a list has a program" {
  expect outline("cat a|grep b && (ls c)") == "cat [operand] | grep [operand] && ( ls [operand] )"
  expect outline("if ping a; then ssh a; fi") == "if ping [operand] ; then ssh [operand] ; fi"
}

test "a redirection's file isn't taken for the program" {
  expect outline(">log make all 2>err") == "> [operand] make [operand] 2> [operand]"
  expect outline("\{fd}>log make all") == "\{fd}> [operand] make [operand]"
  expect outline("cat <<END <<<text") == "cat << END <<< [operand]"
}

test "the program that a wrapper runs is fixed" {
  expect outline("sudo rm a") == "sudo rm [operand]"
  expect outline("/usr/bin/sudo -E ssh a") == "/usr/bin/sudo -E ssh [operand]"
  expect outline("sudo -u bob --group=x rm a") == "sudo -u bob --group=x rm [operand]"
  expect outline("nohup env A=1 timeout 5s ping a")
    == "nohup env [assignment] timeout 5s ping [operand]"
}

test "an option that isn't known can't hide the wrapped program" {
  expect outline("sudo --odd rm a b") == "sudo --odd rm a [operand]"
  expect outline("sudo --odd bob rm a") == "sudo --odd bob rm [operand]"
}

test "quotes, a quoted variable or a time limit can't hide the wrapped program" {
  expect outline(`\time rm a`) == `\time rm [operand]` and outline(`"git" push`) == `"git" push`
  expect outline(`env "A=b c" rm a`) == `env "A=b c" rm [operand]`
  expect outline("timeout $T rm a") == "timeout $T rm [operand]"
  expect outline("sudo -S timeout -s KILL 5 rm a") == "sudo -S timeout -s KILL 5 rm [operand]"
}

test "a subcommand is fixed" {
  expect outline("sudo git push origin") == "sudo git push [operand]"
  expect outline("kubectl -n prod get") == "kubectl [option] [operand] [operand]"
}

test "a word that's never closed is fixed" { expect outline("echo 'a b") == "echo 'a b" }

test "the program is fixed, whichever three things stand before it" {
  leads = samples.leads + [""]
  for first in leads {
    for second in leads {
      lines = leads.map(third => "{first} {second} {third} rm a b")
      missed =
        lines.filter(line => of(splitting.split(line).words).last_items(3)[0] is not :fixed(_))
      expect missed == []
    }
  }
}
