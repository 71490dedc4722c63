# Notes

## Open questions
- **What format are the settings in?** The spec doesn't say. Settings and run files are JSON, and the settings may have comments.
- **Where does the list of earlier runs come from?** The command keeps it in the output folder. It can also be written by hand, for runs that were made another way.
- **Is a run the same once a new parameter is added at the simulator's default?** The command can't know the defaults, so it isn't: runs are compared by all their values. Adding the parameter to the earlier runs in runs.json keeps their numbers.
- **Should a written run's file have to agree with the list?** Only numbers are compared, so that run files and the list can be edited. Another study's runs.json is therefore accepted if it has all the folder's numbers, and those then stand for its runs. Comparing values would catch that, and refuse those edits.
- **Should a rule that matches nothing stop the command?** It only warns, since a study may shrink away from a rule. So a misspelled value lets unwanted runs take numbers, with no warning at all if another value in its `$in` matches.
- **Is a run done once it's written, or once it's printed?** Once it's written. If printing fails, the next command doesn't print those runs, and `batch` in runs.csv says which they were. Waiting for the print could report and write a run twice.
- **Is there a largest study?** There's no limit, and the whole study is held in memory, even in a dry run. A million small runs take about 1 GB.

## Rules that must always hold
1. A run keeps its number as my study grows or shrinks, and no number ever goes to another run.
2. Runs with equal values are one run, whatever the order of their keys or the spelling of their decimals. Runs that differ, however slightly, are never merged.
3. I get every combination that I asked for, once, and none that I excluded. A parameter inside an unchosen alternative never creates extra runs.
4. Lists that vary together have equal lengths, and never get out of step.
5. Only new runs get files. A run file is never overwritten, and an interrupted command loses no run.
6. The table tells every run from every other.

## Other rules
- New runs are numbered on from the highest number in the list, starting at 1. Gaps aren't filled.
- They're numbered with keys and alternatives in sorted order, and values as listed. The last variation changes fastest.
- Numbers are compared exactly, so 1, 1.0 and 10e-1 are equal, as are 0 and -0. The string "1" is different, and a list's order matters.
- A run file spells its numbers as the settings did when the run was first numbered. The table uses each value's first spelling.
- The table puts a string in JSON's quotes unless it's a plain word. A top-level parameter named run, file, batch or in_study gets a dot before its heading. In the printed table, a character that can't be seen is shown as its JSON escape.
- Keys that start with `$` are reserved for marks, and an unknown one is refused. So is one that names an alternative, is inside a value that a rule compares with, or is in the settings of a run in the list.
- A link's name holds across the whole file, so its lists have equal lengths even in different alternatives.
- These likely slips are refused: a link with one list, an empty `$vary`, `$choose` or rule, a rule on a parameter that no run has, and an alternative that brings a key that's already set beside it. A rule that matches nothing only gets a warning.
- JSON is refused if it repeats a key, has half a surrogate pair or an exponent of over 15 digits, or nests more than 100 levels deep.
- A list of runs is refused if it repeats a number or a run, or if a run file or the table has a number that it doesn't. So is a runs.csv that isn't this command's table.
- A run is marked `"pending": true` in the list until its file is safely written. It counts as new the next time that a study asks for it, so adding that mark by hand brings a deleted file back.
- The folder's own runs.json is refused as the settings file, as a wrong command line.
- Commands on the same folder wait for each other.
