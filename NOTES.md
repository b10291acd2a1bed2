# Notes

## Rules that must always hold
1. If any fix cures my fault, the script has me try one that does, and stops there. Otherwise I reach
   a `fix a, b` ending, whose faults have no fix. It lists several only if no check tells them apart,
   and the report names them. Either way, if I answer truthfully, my ending names my fault, even one
   whose frequency is 0.
2. I'm never asked a question that narrows nothing, or told to try a fix that can't help.
3. No script that cures every curable fault, and narrows the rest as far as checks allow, has a
   lower total effort, weighted by the frequencies. With `--first`, that's among the scripts with
   the same opening: from where it leaves off, no way of going on has a lower total.
4. I meet the opening's questions and fixes in the order given, and before any other. I skip just
   those that rule 2 forbids, and I stop if one cures me. Each is either in the script or named as
   left out, and never both.
5. The comparison is honest: its totals are exact and include every fix that's tried, and it says
   when the current script fails a fault. If a verdict says that the current script takes less
   effort, and any of its endings is flawed, the verdict says that too.
6. With twenty faults, I have my answer within seconds. That covers 10,000 checks without fixes, or
   1,000 checks and 100 fixes.

## Other rules
**Both files**
- A file is UTF-8, and may begin with a single byte-order mark.
- A form feed or a spare CR at a line's edge counts as a space, and not as a control character.

**The catalog**
- A frequency or an effort may be from 0 to 10^17.
- No fault's name is repeated, nor an answer within its check, nor a fault within a list. No two
  checks or fixes have the same text, and the message names the later of the two lines.
- A fault's name can't have a comma or be `*`, and an answer can't have a colon.
- An answer may list no faults, but a `cures` line has `*` or at least one.

**The printed script**
- It leaves out answers that no remaining suspect gives. If there's nothing to ask or try, it's one
  unnumbered line, such as `fix paper jam`.
- Only a fix that the catalog lists is ever tried before the suspects have been narrowed.
- With `--first`, the summary says "with this opening" even if all of the opening was left out.

**The current script**
- Its steps are numbered 1, 2, 3 and so on, and it starts at step 1. Several branches may share a
  step. A fix's step may have `solved` once, and `not solved` once.
- If a fault's easiest fixes tie, an ending uses the first listed.
- A step or a branch that no fault reaches isn't a flaw. A fix's step that cures none of the suspects
  "rules nothing out", but a fix that's tried at an ending is never reported.
- A cured customer's ending is never wrong or vague, and "also lists" counts only faults without a
  fix.
- Flaws don't change the exit code. If some fault never reaches an ending, the script has no total.
- In the comparison's table, a tab or a text-direction override in a fault's name is shown as U+FFFD.

**The command line**
- A mistake in the catalog's text is reported before a wrong `--first`, and that before a mistake in
  the current script.
- If `--current` is given twice, the first is ignored.
