# Notes

## Rules that must always hold
1. I can rebuild every command of a listed pattern byte for byte, with its quotes and spacing.
2. Commands that start with different programs never share a pattern. README.md says exactly which words count as programs.
3. A combination that I've never used is labeled as new before it's printed, and one that I have used isn't, however long ago that was.
4. A gap offers every value that I've used there, recent or not: first those that went with all my earlier picks, then with some, and then the rest. Only a carried row can lift one higher or add another. It's marked as carried, and there are none until I write something.
5. The command is only printed. Nothing is run, my history isn't changed, and if I back out nothing is printed.
6. However a row is cut or spelled on the screen, the filter searches all of it, and the command is printed whole, with its own bytes.
7. At 80 columns, a row always shows where it parts from the row that shares its longest start.
8. Whatever I pick, write or carry stays one word in its own gap. The printed command splits into the pattern's words and my picks, with the same programs, operators and here-documents.
9. The Uses of the listed patterns add up to the number of recent commands.

## Other rules

### Reading the history
- The folder that holds the history is the last one that its path names, so `zsh/./history` is in a zsh folder. `history` and `zsh/old/../history` aren't, wherever they lead.
- Blank lines, timestamps and, in bash's history, a CR at the end of a line aren't part of any command.
- The N of `--last` counts each repeat, and counts a command of several lines once. It's a whole number from 1 up, in digits alone, so `+5` and `1,000` are refused. The options and the file can come in any order.
- zsh saves a command that starts with `\:` as it saves one that starts with `:`, unless it saves times, so that backslash is lost.
- If standard input isn't a terminal, the program says so before it reports any trouble with the history.

### Words and patterns
- Commands share a pattern only if they have the same number of words, the same operators, and options (words that start with `-`) in the same places. More or less space between words makes no difference, but `a|b` neither shares nor fits the pattern of `a | b`.
- A backslash that continues the line is space, unless it's inside a word, or joins one to `<`, `>` or `(`.
- `a[i + 1]+=1` and `A=$[1 + 2]` set variables too. A subscript can only hold unquoted spaces and operators where bash would take a variable. Elsewhere that's several words.
- Two here-documents are the same only if they match byte for byte, with their delimiters and indentation. One that's inside a word, as in `"$(cat <<EOF…)"`, is just part of that word, and one that never ends takes the rest of its command.
- A command of 8 or 9 words can have four gaps, and a longer one five. A command that was used once, or never varied, is a pattern with no gaps.
- Whatever stands between a wrapper such as `sudo` or `timeout` and the program that it runs is never a gap, apart from variables and redirected files. After a wrapper's option that src/roles.stet doesn't list, the program's first argument may not be a gap either. An option's value that's a wrapper's name is taken to be that wrapper.
- How much a position varies goes by how many pairs of uses have the same word there. A pattern's most typical command has the most used words, starting at the position that varies least.
- A command can fit two patterns. Both offer its values, but only one counts it in its uses, is found by its words, and is listed for its sake under `--last`.
- A pattern's example is the most typical of its recent commands that pass the filter, as if the history had no older ones.

### Picking and reviewing
- Only gaps can be edited, and they're filled from left to right. Nothing that I pick or write is saved.
- A filter ignores case, and its words can come in any order, but one command has to have them all. A tab there is a space.
- Among the values that went with some of my picks, those that repeat more different names from the picks come first, and then those that went with more picks. Names are found and matched as they are for carrying. In any group, ties go to the higher Uses, and then to what was used last.
- In the order of later gaps, a written or carried value that its gap has had before counts as itself. Any other counts as the past value of the row that it began from, and gives that one's names. One that began from the filter went with nothing.
- A combination is new when no command anywhere in the history has the same words. Spacing doesn't count, outside a here-document, but quoting does, so `'a'` and `a` are different values.
- A new combination takes the spacing of the pattern's most typical command in the whole history.
- The review's "Used 3 times before" counts the whole history, while its spacings are in order of their recent uses, and then of which was used last.

### The screen
- With `--last`, the title is "Patterns in the last 500 commands", even if the history has fewer, and it shows an N above 2^56 as that number.
- A row that's too wide keeps its first ten characters, and each place where it first differs from another row of the list, with five characters on either side. Its end is such a place if another row goes on from there. `…` stands for each part that's left out. Filtering and scrolling don't change how a row is cut, and a pattern's gaps keep their color.
- If a row's places don't all fit, the later ones win. If even its first ten characters and its last place don't fit, that place's surroundings go first, and then the end of those ten. Spare room shows the parts that fit whole, and then more of the start.
- The review shows all of the command, but a preview has five rows at most. On a short screen it shrinks or goes, so that the list stays, which needs 6 rows.
- On a gap's screen the preview always shows that gap's value, or its start if the value alone is too long, with `…` for what's left out. While nothing matches, or the line that I'm writing is blank, it shows the gap's number.
- A line break is shown as ↵. A control character, a format character (Unicode's category Cf), any space but the ordinary one and whatever isn't UTF-8 are spelled out by their bytes, as in `web1\xe2\x80\x8b`. Such a character is spelled in the same way in a filter, so either form finds it.
- A letter with its accents is one character, and so is all that's spelled out for one. That goes for cutting a row, editing a value and measuring a name.

### Writing a value
- Tab opens a line with the selected value, or with the filter's text if nothing matches. Esc drops it. The line has the filter's keys and takes its place, and the list stays in sight but doesn't move. Why a value is refused takes the help line's place until I change the value. When I come back to the line, the cursor is at its end.
- What's spelled out in the line keeps its bytes. That goes for a character that I put in the filter before Tab too, unless I've taken part of it off. Typing `\xe9` gives those four characters.
- A paste into the line loses the line breaks at its end. Its other line breaks and its tabs are kept.
- Nothing is added to a value. Unquoted spaces, tabs and continued lines around it are dropped, and so are the spaces after a comment. A row that I leave unchanged keeps all its bytes.
- A value can't be empty or two words, add an operator or a comment, leave a quote, a bracket or a here-document open, merge with its neighbor or turn a variable into a program. Nor can it be an option where the pattern has none, or the reverse.
- A gap that holds a comment takes only a comment, which can have spaces. A redirected file can start with `-`, since it's no option. `'-n'` in quotes isn't one either.

### Carrying a name
- A name is a whole run of letters, digits, `.`, `-` and `_`, in any script. It's carried if my value is new to its gap, and all that I changed is one name, of three characters or more, into another of any length. Changing it twice in the same way, as from `web01:/web01/` to `web13:/web13/`, is one rename.
- In every later gap, a past value that has the old name, in the same case and with no letter or digit beside it, gets a carried row directly above it, with the new name in each such place.
- Several renames apply together, and all go by the past value, so what's been put in isn't renamed again. Where two overlap, the earlier gap's wins, and where one overlaps itself, the place on the left does.
- A value is listed once, at its highest place, and one that would be refused isn't listed. If a past value is listed higher up as carried, its own carried row stays where that value would have been.
- Picking a carried row renames nothing more. Editing one can, and the old name is then the one that the row showed.
