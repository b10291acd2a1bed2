# helpscript
Builds the troubleshooting script that gets customers to the right fix with the lowest average
effort. It also names the faults that no check separates, and compares the script with the one in use.

    stet build
    tmp/main examples/printer.txt
    tmp/main examples/printer.txt --current examples/printer-current.txt

It exits with 1 for a mistake in a file, 2 for a wrong option or a file that can't be read, and 3 if
its output was lost. Running out of memory gives 102.

## The catalog
List up to twenty faults with their frequencies, and any number of checks with their efforts. Both
are whole numbers. Indent each answer, and list the faults that give it. Every fault gives exactly
one answer to each check, and `*` stands for all the rest. A line that begins with `#` is a comment.
If you indent one, put a space after the `#`.

    fault 6: paper jam
    fault 3: unplugged
    fault 1: old driver
    fault 1: corrupt driver

    check 1: Is the power light on?
      no: unplugged
      yes: *

    check 4: Is any paper stuck?
      yes: paper jam
      no: unplugged, old driver, corrupt driver

That catalog gives:

    1. Is the power light on?
       no: fix unplugged
       yes: go to 2
    2. Is any paper stuck?
       yes: fix paper jam
       no: fix old driver, corrupt driver
    ---
    Shortest script: average effort 3.91, total 43 over 11 cases
    No check separates: old driver, corrupt driver

## The current script
Write it as the command prints it, with the catalog's questions, answers and faults. Everything from
`---` on is ignored, so an earlier output will do. The comparison gives both scripts' efforts, in
total and for each fault. It also lists the current one's flaws: wrong or vague endings, missing
answers, loops, and questions that rule nothing out.

## Speed
A set of suspects is a 20-bit mask, and what's known about it is kept in a flat table.
- src/search.stet starts from all the faults, and solves only the sets that could be in the shortest
  script. Lower bounds (src/bounds.stet, src/shapes.stet) usually rule out all but a few dozen.
- If they rule out too little, src/full_table.stet solves every reachable set, eight at a time.
- src/quick_reader.stet reads a catalog in one pass. It leaves pipes, mistakes and unusual layouts,
  such as a fault that's listed after a check, to src/catalog_file.stet, which is several times slower.

| Twenty faults, and | Time | Memory |
|-|-|-|
| a help center's 40 to 1,000 checks | 0.9 ms, half of it starting up | 1 MB |
| 20,000 such checks | 11 ms | 3.5 MB |
| 1,000 checks where many scripts nearly tie, as when effort grows with the number of answers | 0.1 to 2 s | 2.5 MB |
| 10,000 of those, which fill the whole table | 2 to 7 s | 13 MB |
| 20,000 of those | 4 to 13 s | 18 MB |

It uses one core, because just linking in threads would add a third to a usual run. Filling the table
takes about twice as long on a processor without AVX-512.

## What's proved
The claims are about the tuned code that runs, and hold for any catalog. Three files say what their
words mean, and are the ones to review: src/catalog_format.stet for a catalog's text, src/script.stet
for following a script, and src/customer.stet for following a printed one.

**The shortest script** (src/planner.stet)
- Following any fault's answers leads to an ending that includes that fault. An ending lists just
  the suspects who are left, and no check could tell them apart.
- Every question narrows the suspects.
- No script that takes everyone to such an ending has a lower total, even one that shares steps or
  repeats a question. This covers the search, its three bounds, its memo and the full table.
- Where checks give the same total, the easier one is chosen, and then the one that's listed first
  (src/costs.stet).
- Planning always ends, and never panics, given enough memory and stack. It refuses a catalog only
  if the total frequency times the largest effort is above 10^17.

**The printed script** (src/report.stet, src/script_file.stet)
- A customer who goes by the text alone, finding each step by its number and each answer by its
  label, is asked a shortest script's questions and told its fix, for the same effort. Each of those
  questions narrows the suspects.
- The command prints no script but that text, for the catalog that a reader gave. It doesn't exit
  with 0 if the text couldn't be written (src/main.stet).

**Reading a catalog** (src/catalog_file.stet, src/quick_reader.stet)
- The plain reader accepts exactly the valid files, and gives the faults, checks and answers that
  they list. It always ends, and never panics.
- The quick reader accepts no UTF-8 file that the plain one refuses, and gives the same catalog.
- In every catalog, each fault has one answer to each check, and that answer has a label.

**The figures and findings** (src/script.stet, src/audit.stet, src/catalog.stet)
- Two faults are grouped as inseparable exactly when no check tells them apart.
- A script's total, and each fault's effort, are what its customers spend. It has no total exactly
  when some fault never reaches an ending. Following it always ends, even if it has a loop.
- Every flaw that's found in the current script is real, with the right faults and step. Every fault
  that the script fails is found, and so is every question that rules nothing out when a customer
  first comes to it.
- Averages and percentages are rounded to the nearest hundredth, with halves going up.

The proofs trust the compiler, and some of the standard library.

## What's only tested
- Getting a file's bytes to a reader (src/main.stet). The readers' proofs start from the bytes that
  they're given.
- That the quick reader ends, doesn't panic as it refills its buffer, and accepts ordinary files. If
  it declined them all, the program would only be slower.
- That a file which isn't UTF-8 is refused.
- Reading the current script. The proofs about it start from the script in memory.
- The words below `---`, and that each proved figure or finding is put in the right sentence or
  column. They're compared with a customer who reads only the text, on generated scripts.
- That printing and comparing finish without a panic. Their claims say what they give when they do.
- The messages for mistakes, the exit codes, and the speed.

The tests also compare the planner with a plain version, the search with the full table, and the two
readers with each other.

## What's checked at run time
A current script's totals are kept in 128 bits. One that overflowed would stop the program, so it's
never silently wrong.
