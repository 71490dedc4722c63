# Notes

## Open questions
- **What format are the settings in?** The spec doesn't say. Settings and run files are JSON, and the settings may have comments.
- **Where does the list of earlier runs come from?** The command keeps it in the output folder. It can also be written by hand, for runs that were made another way.

## Rules that must always hold
1. A run keeps its number as my study grows or shrinks, and no number ever goes to another run.
2. Runs with equal values are one run, whatever the order of their keys or the spelling of their decimals. Runs that differ, however slightly, are never merged.
3. I get every combination that I asked for, once, and none that I excluded. A parameter inside an unchosen alternative never creates extra runs.
4. Lists that vary together have equal lengths, and never get out of step.
5. Only new runs get files. A run file is never overwritten, and an interrupted command loses no run.
6. The table tells every run from every other.
