# Notes

## Rules that must always hold
1. A run keeps its number as my study grows or shrinks, and no number ever goes to another run, even from two machines.
2. Runs with equal values are one run, whatever the order of their keys or the spelling of their decimals. So are a run that leaves a parameter out and one that sets it to its declared default. Runs that differ in any other way, however slightly, are never merged.
3. I get every combination that I asked for, once, and none that I excluded. A parameter inside an unchosen alternative never creates extra runs.
4. Lists that vary together have equal lengths, and never get out of step.
5. Only new runs get files. A run file is never overwritten, and an interrupted command loses no run.
6. The table tells every run from every other. A cell is empty exactly when its run lacks that parameter, even by default, and each number in it is its run's value, or that value correctly rounded.
7. I'm warned about a value in a rule exactly when no combination has it at that path.
8. Neither a warning nor `--digits` changes which runs I get, their numbers, their files or runs.json. `--digits` changes no warning or count either.
9. A default is recorded no later than the numbers that depend on it, and then no command drops or changes it. Declaring one never changes an earlier run's number, listed settings or file.
10. No command erases a column that I added to runs.csv under a name of my own.

## Other rules
### Settings
- JSON is refused if it repeats a key, has half a surrogate pair or an exponent of over 15 digits, or nests more than 100 levels deep.
- A stray slash or an unclosed comment is a syntax error, with the words and the position that a `*` there gets.
- Keys that start with `$` are reserved for marks, and an unknown one is refused. So is one that names an alternative, or is inside a value that a rule compares with.
- A link's name holds across the whole file, even in different alternatives.
- An empty `$vary`, `$choose` or rule is refused.
- A rule on a parameter that no run has is refused. But if only nested links keep that parameter out of every run, the rule gets a warning and isn't refused.

### Warnings
- Those of a forgotten `$` come first, one for each path, in sorted order. They're for every parameter that's written in the present settings, even if no run gets it. A path that's only in a rule, a default or an earlier run gets none.
- The others go rule by rule: paths in sorted order, `$in` before `$not_in`, and each list in its own order. A rule that matches nothing gets its warning after those.
- A rule's value is looked for in the present settings alone, whatever the rule's other conditions say. Equal values in one list get one warning, which shows the first spelling as JSON on one line, with its keys sorted.
- A character that can't be seen is shown as its JSON escape, both in a warning and in the printed table.

### Defaults
- A path has just one spelling, so `["gas"]` and `galaxies[01].gas` are malformed. So is a path that no run could have: one that starts with a list item, has a key that starts with `$`, or is over 100 levels deep.
- A default that doesn't apply to a run adds none of the objects on its way. So `gas.clouds[0].mass` doesn't make `{}` and `{"gas": {}}` one run.
- A refusal names one mistake. A dropped or changed default comes first, then a misspelled one, and then two runs that would be equal. It doesn't create a missing folder.
- runs.json has its defaults in sorted order, each as it was first spelled. It has no `"defaults"` if there are none.

### Runs
- Numbers are compared exactly. The string "1" differs from the number, and a list's order matters.
- New runs are numbered with keys and alternatives in sorted order, and values as listed. The last variation changes fastest.
- A run file spells its numbers as the settings did when the run was first numbered.
- A run is marked `"pending": true` in the list until its file is safely written. It counts as new the next time that a study asks for it, so adding that mark by hand brings a deleted file back. A file that's already there has to have its listed settings, with no default added or left out.
- The notice of a failed print gives each batch once, in rising order.

### Tables
- A path gets no column if every run that has it has a nonempty list or object there.
- A top-level parameter named run, file, batch or in_study gets a dot before its heading.
- A value has its first spelling, unless it's rounded. A string is in JSON's quotes unless it's a plain word.
- Significant digits are counted from a number's first nonzero digit to its last. A rounded number has no trailing zeros after its point. It's plain if its rounded size is at least 0.001 and below a million, and otherwise like 1e6 or -1.23e-4.
- Runs whose rows would have equal values once rounded keep in full each number on which any two of them differ. 0.30 and 0.3 are equal there too, and a run counts even if it has left the study. All other cells are rounded, so a value can be in full in one row and rounded in another.

### The folder
- runs.json is refused if it has a comment, gives a run a key that starts with `$`, repeats a number or a run, or lacks a number that a run file or the table has. In the table, a number that follows a lone CR isn't seen.
- A runs.csv that isn't this command's table is refused. After all those refusals, it's refused for its leftmost wrong heading, or else for its first row with too many cells, even empty ones. A heading has to be spelled as the table would spell it. In a line whose quotes can't be made out, every comma starts a cell.
- If runs.csv is only refused at its second check, once the run files are written, the new runs stay pending, as after an interruption.
- The folder's own runs.json is refused as the settings file, as a wrong command line.
- A command also waits for an older sweep on the same machine, which locks only the folder. A dry run in a folder with no runs.lock starts again if a real command begins meanwhile.
- A real command may leave runs.lock behind even if it's refused. It gives that file mode 666 if it's empty and the user owns it.
