# Reviews

## 2027-01-07, at 55f6d0a: no bug found
What was tried, all through the built program:
- 12,000 generated catalogs of 1 to 20 faults, against a separate plain program. They had fixes,
  openings, ties, zeros, CR LF, byte-order marks, 16 KB lines, and names such as `---`, `go to 2`,
  `solved` and `--first`. Every script and summary matched, and each output read back as a flawless
  current script. So did the totals, verdicts, table figures and flaws of random current scripts.
- Pipes, a link, the program piped into itself, a file given twice over, an output pasted below its
  catalog, files cut at every byte, UTF-16, a closed output, and odd values for `--first`.
- About 190 catalogs of twenty faults, made to be slow. The worst took 7 s with 10,000 checks, and
  2.3 s with 1,000 checks and 100 fixes. A current script of 200,000 steps took 0.1 s.

### For the owner to decide
README.md or NOTES.md allows each of the first five, but they could hurt a user. The worst is first.
1. **An answer that begins with `# ` is dropped without a warning.** With the answers
   `# of beeps is 3: jam`, `a drop: ink` and `nothing: *`, the script has no line for the beeps. It
   says `nothing: fix jam, cable` and "No check separates: jam, cable", and exits with 0.
2. **An opening step can vanish without a word.** If "Do you accept the terms?" has `yes: *`, then
   `--first "Do you accept the terms?"` gives a script that never asks it, though the summary says
   "with this opening". The ticket says that customers meet the opening. This is NOTES.md's open
   question.
3. **With `--first`, a broken current script can get a good verdict.** For the faults jam and ink,
   the one-line script `fix jam` gets "The current script takes less effort, by 8." Its wrong fix for
   ink is listed only below the table. Without `--first`, the verdict blames the flawed endings.
4. **A current script that sends cured customers on is called flawless.** A fix's `solved: go to 2`
   is read as "stop", so the effort of step 2 isn't counted for them, and no flaw is listed.
5. **One fix can make a large catalog slow.** 10,000 checks with up to twenty answers, and a single
   fix with `cures: *`, took 22 s. NOTES.md promises seconds for only 1,000 checks if there are fixes.
6. **If `--current` is given twice, the first is ignored,** even if there's no such file. The report
   doesn't say which file it compared.
