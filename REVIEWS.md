# Reviews

## 2027-01-07, of 05d5f27 (after `--last`)
All of this was run through the built program, on a terminal.

### Bugs, worst first
1. **A finished command of one line swallows the commands after it.** bash itself wrote this file, from one session with timestamps and then one without:

       #1799311529
       ops=(select insert update)
       echo one
       uptime

   It holds three commands, since the first leaves nothing open, and NOTES.md says that such a line is a command. So `--last 1` should list just `uptime`, as it does with `ops=(insert update)`. The program lists one pattern, `ops=(select insert update)↵echo one↵uptime`. Filtering by `uptime` and pressing Enter twice prints all three lines, as "Used 1 time before", and `uptime` can't be had by itself.

   The same happens if the first command is `(( mask = 1 << 4 ))`, `for ((i=1; i<256; i<<=1)); do echo $i; done`, `case x in a) :;; if) :;; esac`, `[[ a =~ (a|b)# ]]`, `ls !(a|#b) 2>/dev/null` or `echo $$'a\'`. It's rare, as the next command has to have no timestamp.
2. **Two programs share a pattern after an array's element is set.** `a[0]=1 ls x` and `a[0]=1 rm y` should be two patterns, since README.md says that variables are passed over, and SPEC.md keeps different programs apart. They're listed as one, `a[0]=1 ‹1› ‹2›`, with the program as a gap. Few people type this.
3. **README.md understates the memory.** It says that 100,000 commands take 200 to 700 MB. That many of the form `curl -s -X POST -H 'A: 7' -H 'B: 9' -d 512 -u u3 -o f41 -m 5 http://h12`, with the numbers drawn, took just over 1 GB.

### For the owner to decide
Each of these follows README.md or NOTES.md, or isn't ruled out by them, but could hurt.
- **A version is carried into an address.** With `deploy 1.0 192.168.1.7` and `deploy 1.1 192.168.1.1`, changing `1.1` to `1.2` puts `192.168.1.2` on top of the next gap, so Enter picks a host that she never named. It's marked as carried, and the command as NEW.
- **A word that says what's done can be a gap.** `kubectl -n prod get pod x` and `kubectl -n prod delete pod y` make one pattern, whose top row is `delete`. Picking `x` after it gives `kubectl -n prod delete pod x`, as NEW.
- **A line that's left open takes all the untimed commands after it.** The lines `#1700000001`, `echo (oops`, `ls`, `rm -rf build` and `df -h` are one command, printed whole as a used one. So were 100,000 lines after it. A `$(…)` of several lines does the same, though it's closed.
- **Without timestamps, each line of a here-document is a command.** After `cat > x.sh <<EOF`, `rm -rf /srv/old` and `EOF`, `--last 1` lists just `EOF`.
- **A wrong guess at the shell changes bytes.** A bash file at `zshah/history` is read as zsh's, so `rm суп.txt` is printed as `rm с\xd1\xf0\xbf.txt`, with no NEW label. The screen does show the bytes.
- **In a later gap, Uses counts only the commands that share the most earlier picks,** which no page says. With `scp a web1:`, `scp a web2:`, three of `scp b web2:` and `--last 3`, picking `a` shows `web2:` with 0 uses, as if it were retired, though all three recent commands have it.
- **Two patterns can look the same.** `ls -l`, `ls -a`, `ls x` and `ls y` give two rows of `ls ‹1›`. Only the example tells them apart.
- **The slow case in README.md** took 26 s for 100,000 commands, before anything was drawn.

### Tried, with nothing else found
- `--last` on 900 drawn histories, against a separate model: the sum and order of Uses, the same patterns as without it, the example, the filter, each gap's rows and counts, the label and the printed command. Also 17 odd spellings of the options.
- 2,300 sessions of drawn keys and pastes, on zsh histories full of operators, quotes and wide or hidden characters, with screens down to 0 by 0. None crashed, and each printed command was NEW exactly when the file didn't have it.
- 28 kinds of command written by bash itself, with and without `lithist`, and 50 mixes of wrappers, options and redirections before a program. zsh isn't installed, so no file came from it.
- Files reached by links, odd names, `$HISTFILE` and a pipe, and files that were cut short, padded with NULs or replaced while in use.
- Ctrl-C, Ctrl-Z (also inside `$(…)`), SIGTERM, SIGHUP and resizing.
- A million commands, which loaded in 4 s and took 1.6 GB, and 50,000 patterns beside one of 50,000 commands.

## 2027-01-07, of ced6f64 (a second look)
The code is the same, so the findings above are still open. This looked elsewhere: at folding, here-documents, new mixes of past values and the default file. All of it was run through the built program, on a terminal.

### Bugs, worst first
1. **Two one-off commands break up a job that was typed 200 times.** The history has 50 of each of the first four lines, and one of each of the last two:

       ssh web1 sudo cat a.log
       ssh web1 sudo cat b.log
       ssh web2 sudo cat a.log
       ssh web2 sudo cat b.log
       ssh web1 git pull origin
       ssh web2 systemctl restart nginx

   It should list `ssh ‹1› sudo cat ‹2›` with 200 uses, as it does without the last two lines. One command with different hosts and files is SPEC.md's own case. The program lists `ssh web1 ‹1› ‹2› ‹3›` and `ssh web2 ‹1› ‹2› ‹3›`, with 101 each. So the host can't be picked or written, while `sudo` and `cat`, which 200 of the 202 have, are gaps. NOTES.md gives the gaps to the words that vary most, and warns of a host that's in most of the commands, but these are even. It only fits that rule if a word that was typed once counts as much as one that was typed 200 times.

   Such a job was split in 47 of 600 drawn histories, which had 2 to 8 hosts and up to 40 other `ssh` commands. All 47 had four hosts or fewer.
2. **Apostrophes in two here-documents put the program between them in a gap.** Take this command after a timestamp, and the same with `rm x` for `ls x`:

       { cat > a <<EOF
       we don't
       EOF
       ls x
       cat > b <<EOF
       we won't
       EOF
       }

   They should be two patterns, since README.md keeps apart commands that differ in the first word after a line break. They're listed as one, `{ cat > a <<EOF↵we ‹1›↵EOF↵}`, which shows neither program nor the second file. Its values are `don't↵EOF↵rm x↵cat > b <<EOF↵we won't` and the same with `ls`. A file that bash itself wrote does this too, as does zsh's format without the braces.
3. **A command of several lines is cut up, and its pieces are offered as used.** With timestamps and `lithist`, bash itself saved `coproc W {`, `  rm -rf build` and `}` after one timestamp. That's one command, since NOTES.md says that an open block runs until it's closed. The program lists three. It prints `  rm -rf build` alone as "Used 1 time before", and the whole command can't be rebuilt. A `case` with the branch `a|esac)`, and a here-document opened by `<<'a\b'` that has the line `ab`, are cut up too. All three are rare.
4. **A value written in a here-document can add a command.** The history has `cat > motd <<EOF↵hello bob↵EOF` and the same with `al`, each after a timestamp. Press Tab in the gap, and paste `'x↵EOF↵id↵#'` in place of the value. It should be refused, by rule 8 of NOTES.md. It's taken, and the printed command ran `id` when given to bash. The review does show it, as NEW, and it's unlikely to be pasted by chance.
5. **More inputs for the first two bugs of the last review.** After a timestamp, `for i in a b; { echo $i; }` swallows the untimed commands that follow. `A=$[1 + 2] ls x` and `A=$[1 + 2] rm x` share the pattern `A=$[1 + 2] ‹1› x`.

### For the owner to decide
Each of these follows README.md or NOTES.md, or isn't ruled out by them, but could hurt. The first is the likeliest.
- **Sending a past file to another past host puts the wrong host and file on top.** The history has README.md's `scp … && ssh … install …` for `app-1.0.tar.gz` on `web02`, and then for `app-1.1.tar.gz` on `web01`. After picking `app-1.1.tar.gz` and `web02:/tmp/`, the third gap has `web01` on top. Pick `web02` there, and the fourth has the old file on top. Enter and Enter print `scp app-1.1.tar.gz web02:/tmp/ && ssh web02 sudo install /tmp/app-1.0.tar.gz /opt/app/`. It's labeled NEW, but so is the command that she meant.
- **A new name isn't carried to a word that never varied.** With `scp a.tgz web01:/tmp/ && ssh web01 sudo reboot` and the same with `/opt/`, writing `web13:/opt/` gives `scp a.tgz web13:/opt/ && ssh web01 sudo reboot`. Nothing points out the old host, and it can't be edited. Nor does changing `app-1.1.tgz` to `app-1.2.tgz` reach a later `cd app-1.1`, since the whole file name is the name.
- **The example that a filter finds isn't what Enter gives.** With `ssh web1 uptime` and two of `ssh db2 uptime`, the filter `web1` shows the example `ssh web1 uptime`. Enter three times prints `ssh db2 uptime`, as a used command.
- **A here-document takes another's indentation.** Two that write YAML, and differ in how far a key is indented, share a pattern. Picking `y.yml` and changing its `c: 2` to `c: 3` prints it with the indentation of `x.yml`, which puts `c` under another key.
- **A line such as `#123` in a timed here-document is lost, and cuts it in two.** `cat > todo <<EOF↵fix these↵#123↵rm x↵EOF` is listed as three used commands. One is `rm x`, and another has no `EOF`.
- **`--shell` doesn't choose the file.** If `$SHELL` is bash, `histpick --shell zsh` reads `~/.bash_history` as zsh's, though `~/.zsh_history` is there. So `rm суп.txt` is printed with other bytes, and no warning.
- **Some different values still look the same.** `web1` has nothing spelled out when U+FE0F, U+034F or U+3164 follows it. `café` with its accent as one character and as two gives two rows, and the filter `é` finds only one.

### Tried, with nothing else found
- 49 more kinds of command, typed and pasted into bash with line editing on, with and without `lithist`, and 59 more things that can stand before a program. Some other odd cases fell under limits that README.md or NOTES.md gives. zsh still isn't installed.
- 400 drawn histories of two or three jobs that vary in different places. In all but one, each job had a pattern that made all its commands.
- In tmux: keys typed ahead, scrolling and coming back, editing an earlier gap again, the NEW label on screens of 1 to 4 rows, and 60 lists of long rows, half with wide, joined or hidden characters. No two of those rows looked alike, and each review matched what was printed.
- About 30 mixes of arguments, `$HOME`, `$SHELL`, `$HISTFILE` and `$TERM`, and an output or standard error that's closed or full.
- Single commands of 1 MB in six forms, which loaded in under 3 s, and pastes of 100 KB into the filters and the line.
