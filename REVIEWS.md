# Reviews

## 2027-01-08, at f60ed0e
One minor bug. Apart from the gaps below, nothing lost a run or gave a wrong number, file or cell.

### What was tried
- About 24,000 drawn steps of growing and shrinking studies, each as a dry run and a real one,
  against a separate model. They mixed nested marks, links, rules, defaults and `--digits`. Every
  run file, number, table cell, count of new and earlier runs and count of warnings agreed.
- Odd keys and strings, a byte-order mark, 15-digit exponents, 100 levels of nesting, roundings that
  carry to 0.001 and 1e6, and wrong values of N.
- A list or a table that's cut short, out of date or a link. Linked settings and folders, a study
  inside another, settings from a pipe, and the command's own output as its settings.
- Twenty commands at once, twelve interruptions, a folder replaced while in use, a full or closed
  standard output, and low limits on open files and on file size.
- Dry runs of a million runs, 5,000 keys, 20,000 linked lists, 500 defaults and 10,000 rules.

### Bugs
1. **Minor: a rule on a parameter that a link keeps out of every run isn't refused.**

       {"disk": {"$link": "k", "$vary": [
          {"gas": {"$link": "k", "$vary": [null, {"fraction": 0.2}]}}, {}]},
        "$exclude": [{"disk.gas.fraction": {"$above": 0.1}}]}

   The two combinations are `{"disk": {"gas": null}}` and `{"disk": {}}`. NOTES.md says that a rule
   on a parameter that no run has is refused, so the command should exit with 1 and write nothing,
   as it does for `disk.gas.other`. It warned that the rule matches no run, gave both runs permanent
   numbers and files, and exited with 0.

### For the owner to decide
Each of these was seen and could hurt a user. README.md or NOTES.md names all but the last two.

1. **Another program's file can be taken for a run's.** While 8,000 runs were being written, I made
   a run-8000.json that held the word `other`. The command succeeded, and reported 8,000 new runs.
   That run never got its settings, and the next command noticed nothing.
2. **Another study's runs.json is accepted.** With the list for `a` of 7 and 8 copied over the one
   for 1 and 2, those two were written again as runs 3 and 4, and runs.csv gave 7 and 8 for files
   that hold 1 and 2. A run file that's edited by hand isn't noticed either.
3. **A wrong default skips runs.** After two runs without `gas`, declaring 0.2 and varying it over 0
   and 0.2 wrote only the runs with 0. If the simulator uses 0, nothing ever tries 0.2.
4. **Rules don't see defaults, but the tables do.** With a default `gas` of 0 and the rule
   `{"gas": 0}`, an alternative that leaves `gas` out was written, and its row showed 0. There was
   no warning, since the rule matched a run of another alternative.
5. **An interruption can hide runs or repeat them.** After an interrupt during the print, the next
   command said "0 new", so a queue that's fed from the print misses those runs. After one during
   the writing, 3,000 files that I moved away were all written again.
6. **Columns added to runs.csv are lost.** A `result` column that I filled in was gone after the
   next command, with no warning, though a mere blank line at the end gets the file refused.
7. **`--digits` can leave the ticket's own example long.** Run `[0.30000000000000004, 0.5]`, and
   tidy it to `[0.3, 0.5]`. From then on run 1 shows in full with `--digits 3`, and nothing says
   why. This is the open question in NOTES.md.
8. **A bound passes over a number in quotes.** With `[1e10, "5e11", 1e12]`, the rule
   `{"$above": 1e11}` left in the run with "5e11", with no warning.
9. **Thousands of rules are slow on a large study.** A dry run of 100,000 combinations took 0.3 s
   with no rules, 7 s with 1,000 rules that each exclude one run, and 101 s with 10,000. A million
   with 1,000 rules took 92 s. It isn't counted as a bug, since few studies would be that large.

### What's called proved
In a scratch copy, two slips left all 163 claims proved, and a test caught each. README.md now
calls both jobs only tested.
- Skipping numbers after a list is read, so that run 51 followed run 2.
- Dropping the first character of every run file in the last step that writes it.

## 2027-01-08, second review, at 0542761
Two minor bugs, neither of which touches a run's number or file. The code is as the first review
saw it, so its bug and gaps still stand, and aren't repeated here.

### What was tried
- 1,025 commands, each with one system call failed or the program killed there, and then run again.
  The folder always ended up byte for byte right. So did the run files after 32 kills by signal.
- 3,000 drawn files with comments, trailing commas, and keys and strings that look like them. Run
  files and runs.csv read back rightly in Python, a shuffled and reformatted runs.json repeated no
  run, and headings worked as paths in rules. 10,000 damaged copies of the example gave no panic.
- Lists written by hand with unknown, repeated, null and out-of-range fields. Umasks, a hard-linked
  copy of the folder, odd folder and file names, and a full or closed standard error.
- Large runs, really written and read back: 20,000 keys, a list of 20,000 numbers, and a runs.json
  of 1.1 GB and of 2.2 GB. The slowest command took 84 s, and the largest 15 GB of memory.

### Bugs
1. **Minor: a run that has a parameter can get an empty cell for it.**

       {"gas": {"$vary": [null, {"fraction": 0.2}]}}

   README.md says that an empty cell means that the run has no such parameter. Run 2 has `gas`, and
   the rule `{"gas": {"$not_in": [null]}}` matches it, so its cell shouldn't be empty. It is, so a
   filter for runs with no `gas` finds just the one that has some. `[[], [1, 2]]` does the same.

       run,file,batch,in_study,gas,gas.fraction
       1,run-0001.json,1,yes,null,
       2,run-0002.json,1,yes,,0.2

2. **Minor: a fraction or an unclosed comment is refused with a false reason.**

       {"mass_ratio": {"$vary": [1, 1/3]}}
       {"a": 1, /* "b": 2}

   Each is rightly refused, and should be called a syntax error. The message is "must be JSON, which
   doesn't allow comments, but has a '/' at byte …". README.md says that settings may have comments,
   and they may, so a user who takes theirs out is no better off with the first file.

### For the owner to decide
Each of these was seen and could hurt a user. README.md or NOTES.md touches on 3, 4 and 5.

1. **Two machines that share a folder may give two runs one number.** NOTES.md says that commands on
   one folder wait for each other, but `stet doc io.lock` warns that on NFS and SMB a folder's lock
   may hold only on one machine, which matters on a cluster. I had no such disk, so I used strace to
   make the lock do nothing and to delay one command. Commands for `a` of 1 and of 2 both printed
   run-0002.json and exited with 0. The file held 2, and runs.json and runs.csv said 1.
2. **A forgotten `$` repeats the study.** After two runs, adding `"exclude": [{"angle": 0}]` wrote
   both again as runs 3 and 4, with the rule as a parameter and no warning.
3. **Respelling a number can't mend a run file.** If a simulator wants a whole number, changing
   `1e6` to `1000000` gives "0 new". Deleting the file and marking it pending wrote `1e6` again.
4. **Running again after an interruption may not be enough.** I killed a command after its first
   file, changed the settings, ran it again as README.md says, and moved the files away. When that
   first run came back into the study, its file was written a second time.
5. **A disk error at the very end hides the new runs.** When the last sync failed, the command said
   only "runs.json: the system reported an error", and exited with 3. The next said "0 new", so
   neither printed them. README.md warns of this only for a command that's stopped.
6. **One run with a long list makes every later command large.** 10,000 small runs took 13 MB. With
   one more alternative that brings a profile of 10,000 numbers, they took 5.5 GB, and runs.csv was
   100 MB, nearly all commas. With that alternative taken out again, a command still took 1.7 GB.
7. **Settings that are a link out of the output folder are refused.** With study.json linked to
   ../shared.json, `sweep study.json runs` works, but `sweep study.json .` exits with 3, and tells
   the user to edit package.stet.
8. **Two different runs can look the same in the table.** `"caf\u00e9"` and `"cafe\u0301"` are two
   runs, and both print as "café". The keys `"mass"` and `"mass "` get headings that look alike.
