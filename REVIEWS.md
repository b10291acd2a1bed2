# Reviews

## 2027-01-07, at 55f6d0a: no bug found
What was tried, all through the built program:
- 12,000 generated catalogs of 1 to 20 faults, against a separate plain program. They had fixes,
  openings, ties, zeros, CR LF, byte-order marks, 16 KB lines, and names such as `---`, `go to 2`,
  `solved` and `--first`. Every script and summary matched, and each output read back as a flawless
  current script. So did the totals, verdicts, table figures and flaws of random current scripts.
- Pipes, a link, the program piped into itself, a file given twice over, an output pasted below its
  catalog, files cut at every byte, UTF-16, a closed output, and odd values for `--first`.
- About 190 catalogs of twenty faults, made to be slow. The worst took 7 s with 10,000 checks, and
  2.3 s with 1,000 checks and 100 fixes. A current script of 200,000 steps took 0.1 s.

### For the owner to decide
README.md or NOTES.md allows each of the first five, but they could hurt a user. The worst is first.
1. **An answer that begins with `# ` is dropped without a warning.** With the answers
   `# of beeps is 3: jam`, `a drop: ink` and `nothing: *`, the script has no line for the beeps. It
   says `nothing: fix jam, cable` and "No check separates: jam, cable", and exits with 0.
2. **An opening step can vanish without a word.** If "Do you accept the terms?" has `yes: *`, then
   `--first "Do you accept the terms?"` gives a script that never asks it, though the summary says
   "with this opening". The ticket says that customers meet the opening. This is NOTES.md's open
   question.
3. **With `--first`, a broken current script can get a good verdict.** For the faults jam and ink,
   the one-line script `fix jam` gets "The current script takes less effort, by 8." Its wrong fix for
   ink is listed only below the table. Without `--first`, the verdict blames the flawed endings.
4. **A current script that sends cured customers on is called flawless.** A fix's `solved: go to 2`
   is read as "stop", so the effort of step 2 isn't counted for them, and no flaw is listed.
5. **One fix can make a large catalog slow.** 10,000 checks with up to twenty answers, and a single
   fix with `cures: *`, took 22 s. NOTES.md promises seconds for only 1,000 checks if there are fixes.
6. **If `--current` is given twice, the first is ignored,** even if there's no such file. The report
   doesn't say which file it compared.

## 2027-01-07, at e97e095, a second review: no bug found
This one looked where the first didn't. What was tried, all through the built program:
- 20,000 damaged catalogs, half of them across the quick reader's buffer edge. Each gave the same
  output and exit code from a file and from a pipe. Neither those nor 20,000 damaged current scripts
  caused a panic.
- 1,800 runs while the catalog was being renamed over, overwritten, or emptied and written again.
  None gave a mix of the two versions.
- Signals during a long run, limits on memory, stack and output size, a non-blocking output with a
  slow reader, and odd file names.
- Writers' slips: headings that are commented out, Unicode spaces and line breaks, a colon in an
  answer, a stray `---`, and odd step numbers.
- A million checks, 40,000 `--first` options, a check with 500,000 answers, and names of over 1 MB,
  each in under half a second. A current script's total of 10^20 was exact.
- 88 catalogs of 10,000 checks, built to weaken the search's bounds. See point 2.

### For the owner to decide
These are in addition to the six above. The worst is first.
1. **Commenting out just a fix's first line can make `cures` an answer to the check above it.** With
   the faults jam, ink and cable, and the lines below, the script asks "Light on?" and has
   `yes: fix ink` and `cures: fix jam`. So a customer with a jam is sent to fix the ink. The report
   says "The checks tell every fault apart", and the exit code is 0. README.md's format allows this.

       check 1: Light on?
         no: cable
         yes: *

       # fix 5: Clear it.
         cures: jam

2. **One easy check can make a catalog of the promised size take 16 s.** Take twenty equally frequent
   faults, no fixes, and 9,999 checks of effort 30. Each gives seven random faults an answer apiece,
   and has `*` for the rest. That takes 5 ms, but 16 s once a check of effort 1 that singles out one
   fault is added. Similar catalogs took up to 19 s, or 28 s beside two other runs. That isn't
   minutes, but NOTES.md promises "within seconds", and README.md's table gives 2 to 7 s for 10,000
   checks that fill the whole table.
3. **Invisible characters in pasted text can change the catalog without a warning.** A second `jam`
   that ends with a no-break space is a new fault, so the script shows "jam" under both `yes` and `no`.
   A `fault` line that follows a comment and U+2028, which some editors show as a line break, is
   dropped. NOTES.md allows both, as names match exactly and only LF or CR LF ends a line.
4. **Two statements are slightly too broad,** though neither was seen to give a wrong script.
   NOTES.md allows no control character in a line but a tab, yet a form feed or a spare CR at a line's
   edge counts as a space. README.md says that running out of memory gives 102, and it does once the
   program has started. With an address space of 12 or 16 MB it gives 101, and with 8 MB, SIGSEGV.
