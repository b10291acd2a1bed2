# helpscript
helpscript is a command for the people who write a help center's troubleshooting scripts. You give it
a catalog, which lists the faults that customers have, the checks that tell those faults apart, and
any fixes that customers can try. It prints the numbered script that gets them to the right fix with
the lowest average effort. It also names the faults that no check separates, and can compare its
script with the one that you use today.

## A first script
Run `stet build` in this folder, which writes the command to tmp/main. Then give it a catalog.
examples/printer.txt has seven reasons why a printer won't print, and six checks:

    $ tmp/main examples/printer.txt
    1. What does the power light show?
       nothing: fix unplugged
       it blinks: go to 2
       it's steady: go to 3
    2. Does the printer's screen show an ink drop?
       yes: fix out of ink
       no: fix paper jam
    3. Does your computer list the printer as ready?
       no: fix printer is offline
       yes: go to 4
    4. Restart your computer. Does it print now?
       yes: fix stuck print queue
       no: fix old driver, corrupt driver
    ---
    Shortest script: average effort 5.38, total 538 over 100 cases
    No check separates: old driver, corrupt driver

A customer starts at step 1, and follows their answers until they reach an ending, such as
`fix unplugged`. The faults that still fit their answers along the way are called the suspects.

The summary is below the `---`. To get its total, each fault's frequency is multiplied by the effort
that a customer with that fault spends, and the results are added up. No other script that narrows
the faults down as far has a lower total. The last line says that it would take a new check to tell
the two driver faults apart.

## Comparing it with your current script
Add `--current` and the file that has your script. The comparison follows the summary:

    $ tmp/main examples/printer.txt --current examples/printer-current.txt
    1. What does the power light show?
       nothing: fix unplugged
       it blinks: go to 2
       it's steady: go to 3
    2. Does the printer's screen show an ink drop?
       yes: fix out of ink
       no: fix paper jam
    3. Does your computer list the printer as ready?
       no: fix printer is offline
       yes: go to 4
    4. Restart your computer. Does it print now?
       yes: fix stuck print queue
       no: fix old driver, corrupt driver
    ---
    Shortest script: average effort 5.38, total 538 over 100 cases
    No check separates: old driver, corrupt driver

    Current script: average effort 13.92, total 1392 over 100 cases
    The shortest script saves 854, or 61.35%.

    Fault               Frequency  Current  Shortest
    printer is offline         34       14         5
    paper jam                  22       16         4
    out of ink                 18       16         4
    unplugged                  12       10         1
    stuck print queue           8        9        14
    old driver                  4       14        14
    corrupt driver              2       14        14

    Flaws in the current script:
    - corrupt driver: gets the wrong fix, for old driver

The table gives the effort that one customer with each fault spends. The flaws that can be listed are
wrong or vague endings, missing answers, loops, and steps that rule nothing out.

## Writing a catalog
A catalog is a text file. This is how examples/printer.txt begins:

    # Frequencies are tickets in the last quarter. Efforts are roughly tens of seconds.
    fault 34: printer is offline
    fault 22: paper jam
    fault 18: out of ink
    fault 12: unplugged
    fault 8: stuck print queue
    fault 4: old driver
    fault 2: corrupt driver

    check 1: What does the power light show?
      nothing: unplugged
      it blinks: paper jam, out of ink
      it's steady: *

    check 6: Open the back cover. Is any paper stuck?
      yes: paper jam
      no: *

List up to twenty faults, each with its frequency, and any number of checks, each with its effort and
its question. Frequencies and efforts are whole numbers, in any units that you like. Indent each
answer below its check, and list the faults that give it. Every fault gives exactly one answer to each
check, and `*` stands for all the rest. A line that begins with `#` is a comment.

### Fixes
A fix is something that a customer can try, and it can stand wherever a check can. It has an effort,
and one `cures` line that lists its faults, or has `*` for all. A catalog may have any number of
fixes, and a fault may have several, or none. examples/router.txt has one:

    fault 5: stale session
    fault 2: outage
    fault 1: bad cable
    fault 1: bad socket

    fix 2: Restart the router.
      cures: stale session

    check 3: Is your area on the outage map?
      yes: outage
      no: *

    check 1: Do you accept the terms?
      yes: *

Restarting cures most of these customers, so it's less bother to try that before asking anything:

    $ tmp/main examples/router.txt
    1. Restart the router.
       solved: done (stale session)
       not solved: go to 2
    2. Is your area on the outage map?
       yes: fix outage
       no: fix bad cable, bad socket
    ---
    Shortest script: average effort 3.33, total 30 over 9 cases
    No check separates: stale session, bad cable, bad socket

Everyone who reaches a fix pays its effort, and those it cures stop. Only faults without a fix end
with a free `fix a, b`. "No check separates" is about checks alone.

## Choosing the opening
`--first TEXT` opens the script with one of the catalog's questions or fixes, whatever its effort.
Give it several times for several of them, in order. Each branch then goes on by the shortest way:

    $ tmp/main examples/router.txt --first "Do you accept the terms?" --first "Is your area on the outage map?"
    1. Is your area on the outage map?
       yes: fix outage
       no: go to 2
    2. Restart the router.
       solved: done (stale session)
       not solved: fix bad cable, bad socket
    ---
    Shortest script with this opening: average effort 4.56, total 41 over 9 cases
    Left out of the opening, as it would help nobody: Do you accept the terms?
    No check separates: stale session, bad cable, bad socket

A branch skips an opening question that narrows nothing there, and an opening fix that cures none of
its suspects. Each one that's nowhere in the script gets a "Left out" line, in the order given. One
that only some branches skip gets none.

A TEXT has to match exactly, apart from the spaces around it, and can't be given twice, even with
other spaces around it. If it begins with a dash, write `--first=TEXT`.

`--current` compares with the script that's printed, so a current script without the opening may take
less effort. If any fault has a wrong or vague ending in it, even one that never occurs, that verdict
adds "but some of its endings are flawed". A step that rules nothing out isn't a flawed ending.

## Writing down your current script
Write it as the command prints a script, with the catalog's questions, answers, fixes and faults, as
examples/printer-current.txt does. Everything from `---` on is ignored, so an earlier output will do.

Cured customers always stop at a fix, so its `solved` line is optional. If what follows the colon is
just `go to`, some spaces or tabs, and any run of digits with or without a `+`, the script is refused,
even if there's no such step or nobody reaches that line. Any other text is ignored, such as
`go to the survey`, `go to -1`, `go to 2.` or `Go to 2`. Under a check, an answer called `solved` is
an ordinary answer.

At a `fix a, b` ending, a customer pays to try each named fault's easiest fix, in the order written,
until cured. They skip faults without one, and fixes that they've already tried.

## Take care with comments and pasted text
These slips can change a catalog without any message:
- An indented line that begins with `#` and a space is always a comment, even
  `# of beeps is 3: paper jam`. Any faults that it lists go to the answer that has `*`.
- To comment out a check, comment out all its lines. If you do just the first, its answers go to the
  check above, and that isn't always refused.
- Names, questions and answers match exactly, apart from the plain spaces and tabs around them. A
  no-break space counts as part of a name, so a pasted `jam` that ends with one is a different fault.

These are refused, with the number of the line:
- A check can't have an answer called `cures`, so commenting out just a fix's first line is caught.
- An answer can't begin with `#`, so an indented line such as `#1: jam` is refused. If you meant a
  comment, put a space after the `#`.
- Only LF or CR LF ends a line. Within one, every control character but a tab is refused, and so are
  U+2028 and U+2029, which some editors show as line breaks. That holds even in a comment, both in a
  catalog and above a current script's `---`.

NOTES.md has the smaller rules, such as which characters a name may have.

## Exit codes
The command exits with 0 when it has printed a script, 1 for a mistake in a file, 2 for a wrong option
or a file that can't be read, and 3 if its output was lost. Running out of memory gives 102, but only
once the program has started. With too little memory to start, it may give 101 or die of a signal.

## How long it takes
A usual catalog is solved at once. It takes seconds if there are thousands of checks and many scripts
nearly tie, or if a large catalog has any fix at all. These times vary with the machine.

| Twenty faults, and | Time | Memory |
|-|-|-|
| a help center's 40 to 1,000 checks | 0.9 ms, half of it starting up | 1 MB |
| 20,000 such checks | 11 ms | 3.5 MB |
| 1,000 checks where many scripts nearly tie, as when effort grows with the number of answers | 0.1 to 2 s | 2.5 MB |
| 10,000 of those | 2 to 7 s | 13 MB |
| 20,000 of those | 4 to 13 s | 18 MB |
| 9,999 equally hard checks that each single out seven of the equally frequent faults, and one easy check that singles out one | 15 to 18 s, or more on a busy machine | 21 MB |
| 100 fixes, and 1,000 checks with up to five answers | 1 to 2 s | 10 MB |
| 100 fixes, and 1,000 checks with up to twenty | 2 to 6 s | 12 MB |
| a single fix, and 10,000 checks with up to twenty answers | 8 to 22 s | 14 MB |

## What's proved
The compiler proves the statements below. They're about the tuned code that runs, and hold for any
catalog.

**The shortest script** (src/planner.stet)
- If any fix cures a fault, the script has that customer try one that does, and stops there.
- Following any fault's answers leads to an ending that includes that fault.
- A `done` ending lists just the suspects that were cured there. A `fix a, b` ending lists just those
  that are left: none of them has a fix, and no check tells them apart.
- Every question narrows the suspects, and every fix cures some of them.
- No script that cures every curable fault, and narrows the rest as far as checks allow, has a lower
  total, even one that shares or repeats steps, or tries fixes at its endings. With `--first`, it's
  the lowest among the scripts that have the same opening.
- Every customer meets the opening's questions and fixes in the order given, and before any other,
  until they're cured. They skip a question that narrows nothing for them, and a fix that cures none
  of their suspects.
- The opening has the question or fix that each `--first` names. It's refused exactly when a TEXT
  isn't in the catalog, or is given twice (src/opening.stet).
- Where the program has a choice of checks or fixes that give the same total, it takes the easier
  one, then a fix before a check, and then the one that's listed first (src/costs.stet).
- Planning always ends, and never panics, given enough memory and stack. It refuses a catalog only
  if the total frequency times the largest effort is above 10^17.

**The printed script** (src/report.stet, src/script_file.stet)
- A customer who goes by the text alone, finding each step by its number and each answer by its
  label, takes a shortest script's steps for the same effort, and is told its ending's faults. Each
  of those steps helps. The ending says `done` exactly when their fault has a fix.
- That's the only script that the command prints, and it's for the catalog that was read and the
  opening that was asked for. It doesn't exit with 0 if the text couldn't be written (src/main.stet).

**Reading a catalog** (src/catalog_file.stet, src/quick_reader.stet)
- The plain reader accepts exactly the valid files, and gives the faults, checks, answers and fixes
  that they list. It always ends, and never panics. No valid file has U+2028 or U+2029, or a check
  with the answer `cures`.
- The quick reader accepts no UTF-8 file that the plain one refuses, and gives the same catalog.
- In every catalog, each fault has one answer to each check, and that answer has a label.

**The figures and findings** (src/script.stet, src/audit.stet, src/catalog.stet)
- Two faults are grouped as inseparable exactly when no check tells them apart.
- A script's total, and each fault's effort, are what its customers spend, including the fixes that
  they try at its endings. It has no total exactly when some fault never reaches an ending. Following
  it always ends, even if it has a loop.
- Every flaw that's found in the current script is real, with the right faults and step. Every fault
  that the script fails is found, and so is every step that rules nothing out when a customer
  first comes to it.
- If the current script has the lower total and fails any fault, the comparison says "some of its
  endings are flawed" (src/report.stet).
- A question or fix of the opening gets a "Left out" line exactly when it's nowhere in the script
  (src/report.stet). Putting those lines in the summary, in order, is only tested.
- Averages and percentages are rounded to the nearest hundredth, with halves going up
  (src/report.stet).

The proofs trust the compiler, and some of the standard library.

## What's only tested
These jobs have tests, but no proof:
- Getting a file's bytes to a reader (src/main.stet). The readers' proofs start from the bytes that
  they're given.
- That the quick reader ends, doesn't panic as it refills its buffer, and accepts ordinary files. If
  it declined them all, the program would only be slower.
- That a file which isn't UTF-8 is refused.
- Reading the current script, since the proofs about it start from the script in memory. That
  includes the rules that cured customers stop at its fixes, that `solved: go to 2`, U+2028 and
  U+2029 are refused, and that an ending has its faults' easiest fixes tried in the order written.
- Working out the averages, the saving, its percentage and the rest of the verdict from the proved
  totals. That includes never calling a sound script's endings flawed.
- The words below `---`, and that each proved figure or finding is put in the right sentence or
  column. They're compared with a customer who reads only the text, on generated scripts.
- That printing and comparing finish without a panic. Their claims say what they give when they do.
- Reading the command line, the messages for mistakes, the exit codes, and the speed.

The tests also compare the planner with a plain version, the search with the full table, and the two
readers with each other. They run each `tmp/main` command on this page too, and compare its output.

## What's checked at run time
A current script's totals are kept in 128 bits. One that overflowed would stop the program, so it's
never silently wrong.

## For programmers
`stet prove --thorough` proves the claims, and `stet test --thorough --scripts` runs all the tests.
The tests in src/command/ run the whole command, and the scripts in test/ give the built one large
inputs.

In the code, an *action* is a check or a fix, and its *prompt* is the question or the fix's text. A
*step* is one of a script's numbered steps.

To review the claims, start with src/catalog_format.stet for a catalog's text, src/script.stet for
following a script, and src/customer.stet for following a printed one. The other words that they use
are defined beside the claims, or in src/catalog.stet, which says what it means for an action to help
or to cure.

A set of suspects is a 20-bit mask, and what's known about it is kept in a flat table.
- src/search.stet starts from all the faults, or from each set that an opening leaves, and solves
  only the sets that could be in the shortest script. Lower bounds (src/bounds.stet, src/shapes.stet)
  usually rule out all but a few dozen.
- If they rule out too little, src/full_table.stet solves every reachable set, eight at a time.
  It also solves every catalog that has fixes, since the bounds only count questions.
- src/quick_reader.stet reads a catalog in one pass. It leaves pipes, fixes, mistakes and unusual
  layouts, such as a fault that's listed after a check, to src/catalog_file.stet, which is several
  times slower.

It uses one core, because just linking in threads would add a third to a usual run. Filling the table
takes about twice as long on a processor without AVX-512.
