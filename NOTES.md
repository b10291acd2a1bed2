# Notes

## Open questions
None.

## Rules that must always hold
1. If any fix cures my fault, the script has me try one that does, and stops there. Either way, if I
   answer truthfully, my ending names my fault.
2. I'm never asked a question that narrows nothing, or told to try a fix that can't help.
3. A `fix a, b` ending lists only faults that have no fix. It lists several only if no check tells
   them apart, and the report names them.
4. No script that cures every curable fault, and narrows the rest as far as checks allow, has a
   lower total effort, weighted by the frequencies. With `--first`, that's among the scripts with
   the same opening: from where it leaves off, no way of going on has a lower total.
5. The comparison is honest: its totals are exact and include every fix that's tried, and it says
   when the current script fails a fault. If a verdict says that the current script takes less
   effort, and any of its endings is flawed, the verdict says that too.
6. With twenty faults, I have my answer within seconds. That covers 10,000 checks without fixes, or
   1,000 checks and 100 fixes. More are still accepted.
7. I meet the opening's steps in the order given, and before any other step. I skip just those that
   rule 2 forbids, and I stop if one cures me.
8. Every step that I give to `--first` is either in the script or named as left out, and never both.

## Other rules
- A frequency or an effort may be 0. Neither may be above 10^17, and nor may the total frequency
  times the largest effort of a check or a fix, so that totals fit in 64 bits. Larger ones are
  refused.
- The script goes on until no check narrows the suspects and no fix cures any, even for a fault
  whose frequency is 0. Only a listed fix may be tried early.
- A `cures` line has `*` or at least one fault, and no fault twice. A fix's text can't repeat a
  question or another fix, and the message names the later of the two lines.
- The script leaves out answers that no remaining suspect gives. If there's nothing to ask, it's one
  unnumbered line, such as `fix paper jam`.
- Names, questions and answers match exactly, apart from the spaces around them, and can't be
  repeated. A fault's name can't have a comma or be `*`, and an answer can't have a colon, begin
  with `#` or be exactly `cures`. An answer may list no faults.
- An indented line that has a colon, and begins with `#` and no space, is refused, as in `#1: jam`.
- Files are UTF-8, and may begin with a single byte-order mark. Only LF or CR LF ends a line. Within
  a line, even a comment, the only control character allowed is a tab, though a form feed or a
  spare CR at a line's edge counts as a space. U+2028 and U+2029 count as control characters. Below
  a script's `---`, any UTF-8 will do.
- In the comparison's table, a tab or a text-direction override in a fault's name is shown as U+FFFD.
- The current script's steps are numbered 1, 2, 3 and so on, and it starts at step 1. Several
  branches may share a step. A step or a branch that no fault reaches isn't a flaw.
- In the current script, a fix's step may have `solved` once, and `not solved` once. Even after
  `solved:`, a control character is refused. A fix that cures none of the suspects "rules nothing
  out", but one that's tried at an ending isn't a step, so it's never reported.
- A fix's `solved: go to N` is refused even if there's no step N, or nobody reaches that line. N is
  any run of digits, with or without a `+`, after some spaces or tabs. `go to -1`, `go to 2.` and
  `Go to 2` are other text, and are ignored.
- If a fault's easiest fixes tie, an ending uses the first listed. A cured customer's ending is
  never wrong or vague, and "also lists" counts only faults without a fix.
- Flaws in the current script are reported, and the exit code is still 0. If some fault never reaches
  an ending, that script has no total.
- With `--first`, the summary says "with this opening" even if every step of it was skipped.
- A mistake in the catalog's text is reported before a wrong `--first`, and that before a mistake in
  the current script. Two TEXTs that differ only in the spaces around them count as given twice.
- Averages and percentages are rounded to two places, with halves going up. Totals are exact.
