# Notes

## Open question
- Should a table that the command wrote open after a recorded default is corrected by hand? It may have a column that only the old default gave it, which can't be told from one of mine. Rule 13 wins, so it's refused, and README.md's steps say to move it away.

## Rules that must always hold
1. A run keeps its number as my study grows or shrinks, and no number ever goes to another run, even from two machines.
2. Runs with equal values are one run, whatever the order of their keys or the spelling of their decimals. So are a run that leaves a parameter out and one that sets it to its declared default. Runs that differ in any other way, however slightly, are never merged.
3. I get every combination that I asked for, once, and none that I excluded. A parameter inside an unchosen alternative never creates extra runs.
4. Lists that vary together have equal lengths, and never get out of step.
5. Only new runs get files. A run file is never overwritten, and an interrupted command loses no run.
6. The table tells every run from every other.
7. I'm warned about a value in a rule exactly when no combination has it at that path.
8. A warning never changes which runs I get, their numbers or their files.
9. Once my folder has recorded a default, no command drops or changes it. It's recorded no later than the numbers that depend on it.
10. Declaring a default never changes an earlier run's number, listed settings or file.
11. `--digits` changes only how the tables show numbers. My run files, runs.json, warnings and counts are just what they'd be without it.
12. Each number in a table is its run's value, or that value correctly rounded.
13. No command erases a column that I added to runs.csv under a name of my own.
14. A cell is empty exactly when its run lacks that parameter, even by default.

## Other rules
- Runs are compared by all their values, so adding a parameter makes new runs, except at its declared default.
- A default's path has to be spelled just as a rule or the table spells it, so `["gas"]` and `galaxies[01].gas` are malformed. So is a path that no run could have: one that starts with a list item, has a key that starts with `$`, or is over 100 levels deep.
- A default that doesn't apply to a run adds none of the objects on its way. So `gas.clouds[0].mass` doesn't make `{}` and `{"gas": {}}` one run.
- A refusal of defaults names one mistake. A dropped or changed default comes first, then a misspelled one, and then two runs that would be equal. It doesn't create a missing folder.
- runs.json has its defaults in sorted order, each as it was first spelled. It has no `"defaults"` if there are none.
- runs.json is trusted over the files of written runs. Their numbers are compared with it, and their values aren't.
- There's no largest study.
- A run is done once it's written, so no later command prints it. If the print fails, the command says how many new runs it wrote, and gives each of their batches once, in rising order. A dry run never says that.
- A closed pipe, as after `| head`, is a failed print too. It exits with 141 and no error message, but still says which runs were written.
- New runs are numbered on from the highest number in the list, starting at 1. Gaps aren't filled.
- They're numbered with keys and alternatives in sorted order, and values as listed. The last variation changes fastest.
- Numbers are compared exactly, so 1, 1.0 and 10e-1 are equal, as are 0 and -0. The string "1" is different, and a list's order matters.
- A run file spells its numbers as the settings did when the run was first numbered. The table uses each value's first spelling, unless it's rounded.
- `--digits N` rounds a number that has more than N significant digits, counted from its first nonzero digit to its last. It rounds the exact decimal, with halves away from zero.
- A rounded number has no trailing zeros after its point. It's plain if its rounded size is at least 0.001 and below a million, and otherwise like 1e6 or -1.23e-4.
- Runs whose rows would have equal values once rounded keep in full each number on which any two of them differ. 0.30 and 0.3 are equal there too. Every listed run counts, even if it isn't printed or has left the study. All other cells are rounded, so a value can be in full in one row and rounded in another.
- A path gets no column if every run that has it has a nonempty list or object there. Their parts get the columns.
- The table puts a string in JSON's quotes unless it's a plain word. A top-level parameter named run, file, batch or in_study gets a dot before its heading. In the printed table, a character that can't be seen is shown as its JSON escape.
- Keys that start with `$` are reserved for marks, and an unknown one is refused. So is one that names an alternative, is inside a value that a rule compares with, or is in the settings of a run in the list.
- A link's name holds across the whole file, so its lists have equal lengths even in different alternatives.
- These likely slips are refused: a link with one list, an empty `$vary`, `$choose` or rule, a rule on a parameter that no run has, and an alternative that brings a key that's already set beside it.
- A value in a rule is a plain one, or one in `$in` or `$not_in`, and not a bound. It's looked for in all the combinations of the present settings, excluded or not, whatever the rule's other conditions say.
- Warnings of a forgotten `$` come first, one for each path, in sorted order, with hidden characters as escapes. They're for every parameter that's written in the present settings, even if no run gets it. A path that's only in a rule, a default or an earlier run gets none.
- The other warnings go rule by rule: paths in sorted order, `$in` before `$not_in`, and each list in its own order. A rule that matches nothing gets a warning after those.
- Equal values in one list get one warning, with the first spelling. It shows the value as JSON on one line, with its keys sorted. Hidden characters in the value or the path are shown as escapes.
- JSON is refused if it repeats a key, has half a surrogate pair or an exponent of over 15 digits, or nests more than 100 levels deep.
- A stray slash or an unclosed comment in the settings is a syntax error, with the words and the position that a `*` there gets. runs.json can't have comments.
- A list of runs is refused if it repeats a number or a run, or if a run file or the table has a number that it doesn't. So is a runs.csv that isn't this command's table.
- After those refusals, runs.csv is refused for its leftmost heading that's repeated or is no listed run's parameter, or else for its first row with too many cells, even empty ones. A heading has to be spelled as the table would spell it. Runs and defaults that only the settings have don't count. In a line whose quotes can't be made out, every comma starts a cell.
- runs.csv is checked again once the run files are written. If an edit has made it wrong by then, it's refused, and the new runs stay pending, as after an interruption.
- A run is marked `"pending": true` in the list until its file is safely written. It counts as new the next time that a study asks for it, so adding that mark by hand brings a deleted file back. A file that's already there has to have its listed settings, with no default added or left out.
- The folder's own runs.json is refused as the settings file, as a wrong command line.
- Commands on the same folder wait for each other, and for an older sweep on the same machine. A dry run in a folder with no runs.lock starts again if a real command begins meanwhile.
- A real command may leave runs.lock behind even if it's refused. It gives that file mode 666 if it's empty and the user owns it.
