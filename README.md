# helpscript
Builds the troubleshooting script that gets customers to the right fix with the lowest average
effort. It also names the faults that no check separates, and compares the script with the one in use.

    stet build
    tmp/main examples/printer.txt
    tmp/main examples/printer.txt --current examples/printer-current.txt
    tmp/main examples/printer.txt --first "Can you print from your phone?"

It exits with 1 for a mistake in a file, 2 for a wrong option or a file that can't be read, and 3 if
its output was lost. Running out of memory gives 102.

## The catalog
List up to twenty faults with their frequencies, and any number of checks with their efforts. Both
are whole numbers. Indent each answer, and list the faults that give it. Every fault gives exactly
one answer to each check, and `*` stands for all the rest. A line that begins with `#` is a comment.
If you indent one, put a space after the `#`: an answer can't begin with `#`, so an indented line with
a colon, such as `#1: jam`, is refused. Beware that an indented `# ` line is always a comment, even
`# of beeps is 3: paper jam`, so any faults that it lists go to the answer that has `*`.

    fault 6: paper jam
    fault 3: unplugged
    fault 1: old driver
    fault 1: corrupt driver

    check 1: Is the power light on?
      no: unplugged
      yes: *

    check 4: Is any paper stuck?
      yes: paper jam
      no: unplugged, old driver, corrupt driver

That catalog gives:

    1. Is the power light on?
       no: fix unplugged
       yes: go to 2
    2. Is any paper stuck?
       yes: fix paper jam
       no: fix old driver, corrupt driver
    ---
    Shortest script: average effort 3.91, total 43 over 11 cases
    No check separates: old driver, corrupt driver

To comment out a check, comment out all its lines. If you do just the first, its answers go to the
check above, and that isn't always refused. An answer can't be called `cures`, so the same slip with
a fix always is.

Names match exactly, apart from the plain spaces and tabs around them. A no-break space counts as
part of a name, so a pasted `jam` that ends with one is a different fault. Only LF or CR LF ends a
line. Within one, every control character but a tab is refused, and so are U+2028 and U+2029, which
some editors show as line breaks. That holds even in a comment, both here and in the current script.

## Fixes
A fix can stand wherever a check can. It has an effort, and one `cures` line that lists its faults,
or has `*` for all. A fault may have several fixes, or none. Add these to the catalog above:

    fix 2: Plug it in.
      cures: unplugged
    fix 5: Clear the paper path.
      cures: paper jam
    fix 8: Reinstall the driver.
      cures: corrupt driver, old driver

Now it's less bother to clear the paper path than to ask about it:

    1. Is the power light on?
       no: go to 2
       yes: go to 3
    2. Plug it in.
       solved: done (unplugged)
    3. Clear the paper path.
       solved: done (paper jam)
       not solved: go to 4
    4. Reinstall the driver.
       solved: done (old driver, corrupt driver)
    ---
    Shortest script: average effort 6.64, total 73 over 11 cases
    No check separates: old driver, corrupt driver

Everyone who reaches a fix pays its effort, and those it cures stop. Only faults without a fix end
with a free `fix a, b`. "No check separates" is about checks alone.

## Choosing the opening
`--first TEXT` opens the script with one of the catalog's questions or fixes, whatever its effort.
Give it several times for several steps, in order. Each branch then goes on by the shortest way. For
the catalog with fixes above, `--first "Plug it in." --first "Is any paper stuck?"` gives:

    1. Plug it in.
       solved: done (unplugged)
       not solved: go to 2
    2. Is any paper stuck?
       yes: go to 3
       no: go to 4
    3. Clear the paper path.
       solved: done (paper jam)
    4. Reinstall the driver.
       solved: done (old driver, corrupt driver)
    ---
    Shortest script with this opening: average effort 9.09, total 100 over 11 cases
    No check separates: old driver, corrupt driver

A branch skips an opening question that narrows nothing there, and an opening fix that cures none of
its suspects. Each opening step that's nowhere in the script gets a line straight after the summary's
first, in the order given. One that only some branches skip gets none.

    Left out of the opening, as it would help nobody: Do you accept the terms?

A TEXT has to match exactly, apart from the spaces around it, and can't be given twice, even with
other spaces around it. If it begins with a dash, write `--first=TEXT`.

`--current` compares with the script that's printed, so a current script without the opening may take
less effort. If any fault has a wrong or vague ending in it, even one that never occurs, that verdict
adds "but some of its endings are flawed". A step that rules nothing out isn't a flawed ending.

## The current script
Write it as the command prints it, with the catalog's questions, answers, fixes and faults.
Everything from `---` on is ignored, so an earlier output will do. The comparison gives both scripts'
efforts, in total and for each fault. It also lists the current one's flaws: wrong or vague endings,
missing answers, loops, and steps that rule nothing out.

Cured customers always stop at a fix, so its `solved` line is optional. If what follows the colon is
just `go to`, some spaces or tabs, and any run of digits with or without a `+`, the script is refused,
even if there's no such step or nobody reaches that line. Any other text is ignored, such as
`go to the survey`, `go to -1`, `go to 2.` or `Go to 2`. Under a check, an answer called `solved` is
an ordinary answer.

At a `fix a, b` ending, a customer pays to try each named fault's easiest fix, in the order written,
until cured. They skip faults without one, and fixes that they've already tried.

## Speed
A set of suspects is a 20-bit mask, and what's known about it is kept in a flat table.
- src/search.stet starts from all the faults, or from each set that an opening leaves, and solves
  only the sets that could be in the shortest script. Lower bounds (src/bounds.stet, src/shapes.stet)
  usually rule out all but a few dozen.
- If they rule out too little, src/full_table.stet solves every reachable set, eight at a time.
  It also solves every catalog that has fixes, since the bounds only count questions.
- src/quick_reader.stet reads a catalog in one pass. It leaves pipes, fixes, mistakes and unusual
  layouts, such as a fault that's listed after a check, to src/catalog_file.stet, which is several
  times slower.

| Twenty faults, and | Time | Memory |
|-|-|-|
| a help center's 40 to 1,000 checks | 0.9 ms, half of it starting up | 1 MB |
| 20,000 such checks | 11 ms | 3.5 MB |
| 1,000 checks where many scripts nearly tie, as when effort grows with the number of answers | 0.1 to 2 s | 2.5 MB |
| 10,000 of those, which fill the whole table | 2 to 7 s | 13 MB |
| 20,000 of those | 4 to 13 s | 18 MB |
| 100 fixes, and 1,000 checks with up to five answers | 1 to 2 s | 10 MB |
| 100 fixes, and 1,000 checks with up to twenty | 2 to 6 s | 12 MB |

It uses one core, because just linking in threads would add a third to a usual run. Filling the table
takes about twice as long on a processor without AVX-512.

## What's proved
The claims are about the tuned code that runs, and hold for any catalog. To review them, start with
src/catalog_format.stet for a catalog's text, src/script.stet for following a script, and
src/customer.stet for following a printed one. The other words that they use are defined beside the
claims, or in src/catalog.stet, which says what it means for a step to help or to cure.

**The shortest script** (src/planner.stet)
- If any fix cures a fault, the script has that customer try one that does, and stops there.
- Following any fault's answers leads to an ending that includes that fault.
- A `done` ending lists just the suspects that were cured there. A `fix a, b` ending lists just those
  that are left: none of them has a fix, and no check tells them apart.
- Every question narrows the suspects, and every fix cures some of them.
- No script that cures every curable fault, and narrows the rest as far as checks allow, has a lower
  total, even one that shares or repeats steps, or tries fixes at its endings. With `--first`, it's
  the lowest among the scripts that have the same opening.
- Every customer meets the opening's steps in the order given, and before any other, until they're
  cured. They skip a question that narrows nothing for them, and a fix that cures none of their
  suspects.
- The opening has the question or fix that each `--first` names. It's refused exactly when a TEXT
  isn't in the catalog, or is given twice (src/opening.stet).
- Where the program has a choice of steps that give the same total, it takes the easier one, then a
  fix before a check, and then the one that's listed first (src/costs.stet).
- Planning always ends, and never panics, given enough memory and stack. It refuses a catalog only
  if the total frequency times the largest effort is above 10^17.

**The printed script** (src/report.stet, src/script_file.stet)
- A customer who goes by the text alone, finding each step by its number and each answer by its
  label, takes a shortest script's steps for the same effort, and is told its ending's faults. Each
  of those steps helps. The ending says `done` exactly when their fault has a fix.
- That's the only script that the command prints, and it's for the catalog that was read and the
  opening that was asked for. It doesn't exit with 0 if the text couldn't be written (src/main.stet).

**Reading a catalog** (src/catalog_file.stet, src/quick_reader.stet)
- The plain reader accepts exactly the valid files, and gives the faults, checks, answers and fixes
  that they list. It always ends, and never panics. No valid file has U+2028 or U+2029, or a check
  with the answer `cures`.
- The quick reader accepts no UTF-8 file that the plain one refuses, and gives the same catalog.
- In every catalog, each fault has one answer to each check, and that answer has a label.

**The figures and findings** (src/script.stet, src/audit.stet, src/catalog.stet)
- Two faults are grouped as inseparable exactly when no check tells them apart.
- A script's total, and each fault's effort, are what its customers spend, including the fixes that
  they try at its endings. It has no total exactly when some fault never reaches an ending. Following
  it always ends, even if it has a loop.
- Every flaw that's found in the current script is real, with the right faults and step. Every fault
  that the script fails is found, and so is every step that rules nothing out when a customer
  first comes to it.
- If the current script has the lower total and fails any fault, the comparison says "some of its
  endings are flawed" (src/report.stet).
- An opening step gets a "Left out" line exactly when it's nowhere in the script (src/report.stet).
  Putting those lines in the summary, in order, is only tested.
- Rounding is to the nearest hundredth, with halves going up (src/report.stet).

The proofs trust the compiler, and some of the standard library.

## What's only tested
- Getting a file's bytes to a reader (src/main.stet). The readers' proofs start from the bytes that
  they're given.
- That the quick reader ends, doesn't panic as it refills its buffer, and accepts ordinary files. If
  it declined them all, the program would only be slower.
- That a file which isn't UTF-8 is refused.
- Reading the current script, since the proofs about it start from the script in memory. That
  includes the rules that cured customers stop at its fixes, that `solved: go to 2`, U+2028 and
  U+2029 are refused, and that an ending has its faults' easiest fixes tried in the order written.
- Working out the averages, the saving, its percentage and the rest of the verdict from the proved
  totals. That includes never calling a sound script's endings flawed.
- The words below `---`, and that each proved figure or finding is put in the right sentence or
  column. They're compared with a customer who reads only the text, on generated scripts.
- That printing and comparing finish without a panic. Their claims say what they give when they do.
- Reading the command line, the messages for mistakes, the exit codes, and the speed.

The tests also compare the planner with a plain version, the search with the full table, and the two
readers with each other.

## What's checked at run time
A current script's totals are kept in 128 bits. One that overflowed would stop the program, so it's
never silently wrong.
