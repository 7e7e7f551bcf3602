# Notes

## Open questions about the spec
- Should two jobs stay apart if nearly all their uses have the same host and file? They don't, since every use counts in folding: that host gets one pattern for both, as README.md says. They would if each different command counted once, but then two odd commands could break up a job.

## Rules that must always hold
1. I can rebuild every command in my history from its pattern, byte for byte, with its quotes and spacing. `--last` only leaves out whole patterns.
2. Commands that start with different programs never share a pattern. README.md says exactly which words count as programs.
3. A combination that I've never used is labeled as new before it's printed, and one that I have used isn't, however long ago that was.
4. A gap offers every value that I've used there, recent or not: first those that went with all my earlier picks, then with some, and then the rest. Only carrying can lift one higher, and any other row is marked as carried.
5. The command is only printed. Nothing is run, my history isn't changed, and if I back out nothing is printed.
6. However a row is cut or spelled on the screen, the filter searches all of it, and the command is printed whole, with its own bytes.
7. At 80 columns, a row always shows where it parts from the row that shares its longest start.
8. Whatever I write or carry stays one word in its own gap. The printed command splits into the pattern's words and my picks, with the same programs and operators.
9. If I write nothing, only past values are offered or printed.
10. With `--last N`, the Uses of the listed patterns add up to N, or to the number of commands if that's smaller.
11. Without `--last`, every command is recent, and nothing on the screen mentions it.
12. Nothing that I pick or write changes a here-document. One that's inside a word is just part of that word.

## Other rules
- "A few" positions are three words, or four in a command of 8 or 9 words, or five in a longer one.
- The rule about programs stops where README.md's table says.
- A combination is new when no command anywhere in the history has the same words. Spacing doesn't count, outside a here-document, but quoting does, so `'a'` and `a` are different values.
- The folder that holds the history is the last one that its path names, so `zsh/./history` is in a zsh folder. `history` and `zsh/old/../history` aren't, wherever they lead.
- Some different histories are saved as the same bytes, and have one reading. Without timestamps, each line of a longer bash command is a command, so a line of a here-document is offered as one that she has used. A bash line such as `#42` is a timestamp. Without times, a zsh command that starts with `\:` loses its backslash.
- A here-document that never ends takes the rest of its command.
- Blank lines, timestamps and, in bash's history, a CR at the end of a line aren't part of any command.
- Commands share a pattern only if they have the same number of words, the same operators, and options (words that start with `-`) in the same places. `a|b` and `a | b` don't share one, but more or less space between words makes no difference. A backslash that continues the line is space, unless it's inside a word, or joins one to `<`, `>` or `(`.
- Whatever stands between a wrapper such as `sudo` or `timeout` and the program that it runs is never a gap, apart from variables and redirected files. After a wrapper's option that src/roles.stet doesn't list, the program's first argument may not be a gap either. An option's value that's a wrapper's name is taken to be that wrapper.
- How much a position varies goes by how many pairs of uses have the same word there. A pattern's most typical command has the most used words, starting at the position that varies least.
- A command can fit two patterns. Both offer its values, but only one counts it in its uses, and is found by its words. `a | b` doesn't fit the pattern of `a|b`.
- A command that was used once, or never varied, is listed as a pattern with no gaps.
- `--last` doesn't change how commands are folded. A pattern keeps its gaps and its spacing, even if its recent commands are all the same. It's listed if it counts a recent command in its uses, and not if one only fits it.
- With `--last`, a pattern's example is the one that would be most typical if the history had only the recent commands.
- With `--last`, the review's "Used 3 times before" still counts the whole history, while its spacings are in order of their recent uses. Values or spacings that have none go by which was used last.
- N is written in digits alone, so `+5` and `1,000` are refused. The title says N even if the history has fewer commands, and shows an N above 2^56 as that number.
- Gaps are filled from left to right, with a past value, a carried one or one that I write. Only gaps can be edited, and nothing is saved.
- A filter ignores case, and its words can come in any order, but one command has to have them all.
- A new combination takes the spacing of the pattern's most typical command.
- A row that fits is shown whole. One that's cut has its end as a place where it differs, if another row goes on from there. Filtering and scrolling don't change how a row is cut, and a pattern's gaps keep their color.
- In a row that's cut, a letter with its accents is one character, and so is all that's spelled out for one. If even the first ten and the last place don't fit, that place's surroundings go first, and then the end of those ten. Spare room shows the parts that fit whole, and then more of the start.
- A preview has five rows at most. On a gap's screen it always shows that gap's value, or its start if the value alone is too long, with `…` for what's left out. While nothing matches, or the line that I'm writing is blank, it shows the gap's number.
- If standard input isn't a terminal, it says that keys are read from there and the history from a file, and exits with 2. That comes before any trouble with the history.
- On a short screen the preview shrinks or goes, so that the list stays. The list needs 6 rows.
- The screen shows a line break as ↵, and shows as `\xNN` each byte of a control character, of a format character (Unicode's category Cf), of a space other than the ordinary one, and of whatever isn't UTF-8. The printed command has the bytes themselves.
- Such a character is spelled in the same way once it's typed or pasted into a filter, so either form finds it. A tab there is a space.
- The line that I write in takes the filter's place, and the list stays in sight but doesn't move. Why a value is refused takes the help line's place until I change the value. When I come back to the line, the cursor is at its end.
- In that line, all that's spelled out for one character is one character, as ↵ is, and keeps its bytes. That goes for one that I put in the filter before Tab too, unless I've taken part of it off. Typing `\xe9` gives those four characters.
- A paste into the line loses the line breaks at its end. Its other line breaks and its tabs are kept.
- Tabs and continued lines around a value are dropped as spaces are, and so are the spaces after a comment. A row that I leave unchanged keeps all its bytes.
- A subscript, as in `a[i + 1]=2`, can only hold unquoted spaces and operators where bash would take a variable. Elsewhere that's several words.
- A gap that holds a comment takes only a comment, which can have spaces. A redirected file can start with `-`, since it's no option. `'-n'` in quotes isn't one either.
- If a value has one name twice and I change both in the same way, as from `web01:/web01/` to `web13:/web13/`, that's one rename.
- A name's letters and digits are those of any script, and a letter with its accents is one character. Only the old name needs three characters.
- Whether an old name has a letter or digit beside it goes by the past value, before anything is put in. Where one rename overlaps itself, the place on the left wins.
- Picking a carried row renames nothing more. Editing one can, and the old name is then the one that the row showed.
- A carried value that the gap has had before counts as itself in later gaps. If a past value is listed higher up as carried, its own carried row stays where that value would have been.
