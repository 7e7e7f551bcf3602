# Reviews

## 2027-01-07, of 05d5f27 (after `--last`)
All of this was run through the built program, on a terminal.

### Bugs, worst first
1. **A finished command of one line swallows the commands after it.** bash itself wrote this file, from one session with timestamps and then one without:

       #1799311529
       ops=(select insert update)
       echo one
       uptime

   It holds three commands, since the first leaves nothing open, and NOTES.md says that such a line is a command. So `--last 1` should list just `uptime`, as it does with `ops=(insert update)`. The program lists one pattern, `ops=(select insert update)↵echo one↵uptime`. Filtering by `uptime` and pressing Enter twice prints all three lines, as "Used 1 time before", and `uptime` can't be had by itself.

   The same happens if the first command is `(( mask = 1 << 4 ))`, `for ((i=1; i<256; i<<=1)); do echo $i; done`, `case x in a) :;; if) :;; esac`, `[[ a =~ (a|b)# ]]`, `ls !(a|#b) 2>/dev/null` or `echo $$'a\'`. It's rare, as the next command has to have no timestamp.
2. **Two programs share a pattern after an array's element is set.** `a[0]=1 ls x` and `a[0]=1 rm y` should be two patterns, since README.md says that variables are passed over, and SPEC.md keeps different programs apart. They're listed as one, `a[0]=1 ‹1› ‹2›`, with the program as a gap. Few people type this.
3. **README.md understates the memory.** It says that 100,000 commands take 200 to 700 MB. That many of the form `curl -s -X POST -H 'A: 7' -H 'B: 9' -d 512 -u u3 -o f41 -m 5 http://h12`, with the numbers drawn, took just over 1 GB.

### For the owner to decide
Each of these follows README.md or NOTES.md, or isn't ruled out by them, but could hurt.
- **A version is carried into an address.** With `deploy 1.0 192.168.1.7` and `deploy 1.1 192.168.1.1`, changing `1.1` to `1.2` puts `192.168.1.2` on top of the next gap, so Enter picks a host that she never named. It's marked as carried, and the command as NEW.
- **A word that says what's done can be a gap.** `kubectl -n prod get pod x` and `kubectl -n prod delete pod y` make one pattern, whose top row is `delete`. Picking `x` after it gives `kubectl -n prod delete pod x`, as NEW.
- **A line that's left open takes all the untimed commands after it.** The lines `#1700000001`, `echo (oops`, `ls`, `rm -rf build` and `df -h` are one command, printed whole as a used one. So were 100,000 lines after it. A `$(…)` of several lines does the same, though it's closed.
- **Without timestamps, each line of a here-document is a command.** After `cat > x.sh <<EOF`, `rm -rf /srv/old` and `EOF`, `--last 1` lists just `EOF`.
- **A wrong guess at the shell changes bytes.** A bash file at `zshah/history` is read as zsh's, so `rm суп.txt` is printed as `rm с\xd1\xf0\xbf.txt`, with no NEW label. The screen does show the bytes.
- **In a later gap, Uses counts only the commands that share the most earlier picks,** which no page says. With `scp a web1:`, `scp a web2:`, three of `scp b web2:` and `--last 3`, picking `a` shows `web2:` with 0 uses, as if it were retired, though all three recent commands have it.
- **Two patterns can look the same.** `ls -l`, `ls -a`, `ls x` and `ls y` give two rows of `ls ‹1›`. Only the example tells them apart.
- **The slow case in README.md** took 26 s for 100,000 commands, before anything was drawn.

### Tried, with nothing else found
- `--last` on 900 drawn histories, against a separate model: the sum and order of Uses, the same patterns as without it, the example, the filter, each gap's rows and counts, the label and the printed command. Also 17 odd spellings of the options.
- 2,300 sessions of drawn keys and pastes, on zsh histories full of operators, quotes and wide or hidden characters, with screens down to 0 by 0. None crashed, and each printed command was NEW exactly when the file didn't have it.
- 28 kinds of command written by bash itself, with and without `lithist`, and 50 mixes of wrappers, options and redirections before a program. zsh isn't installed, so no file came from it.
- Files reached by links, odd names, `$HISTFILE` and a pipe, and files that were cut short, padded with NULs or replaced while in use.
- Ctrl-C, Ctrl-Z (also inside `$(…)`), SIGTERM, SIGHUP and resizing.
- A million commands, which loaded in 4 s and took 1.6 GB, and 50,000 patterns beside one of 50,000 commands.
