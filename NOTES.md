# Notes

## Open questions
- Does "solves each reachable subset once in a flat table" call for solving even the subsets that
  can't be in the shortest script? We take it to mean that none is solved twice. The search skips
  those that a lower bound rules out, and may come back to one that it had only bounded. Its table is
  indexed by a hash of the mask. If it gives up, every reachable subset is solved afresh, in a table
  that's indexed by the mask. The script is the same either way.
- Can a fault give different answers to one check, as in "sometimes it beeps"? The spec speaks of
  "any fault's answers", so each fault gives exactly one. A fault that varies has to be listed as
  two.
- May a script give up early, where asking on would cost more than trying several fixes? The spec
  gives fixes no effort, so a script that asks nothing would always win. A script therefore goes on
  until no check can narrow the suspects, even for a fault whose frequency is 0.
- How many checks does "within seconds" cover? We accept any number. A help center's 20,000 take
  milliseconds, but where many scripts nearly tie, each 10,000 can add about 6 s. The alternatives
  are a limit on checks, or more cores at the cost of a slower usual run.
- Should an indented line such as `# of beeps is 3: paper jam` be refused? It looks just like an
  answer that's been commented out, so it's a comment, and its faults go to the answer that has `*`.
  The alternative is to allow a colon only in comments that aren't indented.
- Is a step or a branch of the current script that no fault reaches a flaw? It costs no customer
  anything, so it isn't reported, even if it loops or gives a wrong fix.

## Rules that must always hold
1. If I answer truthfully, the script takes me to an ending that includes my fault.
2. I'm never asked a question that can't narrow down what's wrong.
3. An ending lists several faults only if no check tells them apart, and the report names them.
4. No script that these checks allow has a lower total effort, weighted by the frequencies.
5. The comparison is honest: its totals are exact, and it says when the current script fails a fault.
6. With twenty faults, I have my answer within seconds.

## Other rules
- A frequency or an effort may be 0. Neither may be above 10^17, and nor may the total frequency
  times the largest effort, so that the search's totals fit in 64 bits. Larger ones are refused.
- If two checks give the same total, the easier one is asked, and then the one that's listed first.
- The script leaves out answers that no remaining suspect gives. If there's nothing to ask, it's one
  unnumbered line, such as `fix paper jam`.
- Names, questions and answers match exactly, apart from the spaces around them, and can't be
  repeated. A fault's name can't have a comma or be `*`, and an answer can't have a colon or begin
  with `#`. An answer may list no faults.
- An indented line that has a colon, and begins with `#` and no space, is refused, as in `#1: jam`.
- Files are UTF-8, and may begin with a single byte-order mark. Only LF or CR LF ends a line. Within
  a line, even a comment, the only control character allowed is a tab. Below a script's `---`, any
  UTF-8 will do.
- In the comparison's table, a tab or a text-direction override in a fault's name is shown as U+FFFD.
- The current script's steps are numbered 1, 2, 3 and so on, and it starts at step 1. Several
  branches may share a step.
- Flaws in the current script are reported, and the exit code is still 0. If some fault never reaches
  an ending, that script has no total.
- Averages and percentages are rounded to two places, with halves going up. Totals are exact.
