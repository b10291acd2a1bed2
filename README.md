# helpscript
Builds the troubleshooting script that gets customers to the right fix with the lowest average
effort. It also names the faults that no check separates, and compares the script with the one in use.

    stet build
    tmp/main examples/printer.txt
    tmp/main examples/printer.txt --current examples/printer-current.txt

It exits with 1 for a mistake in a file, 2 for a wrong option or a file that can't be read, and 3 if
its output was lost.

## The catalog
List up to twenty faults with their frequencies, and any number of checks with their efforts. Both
are whole numbers. Indent each answer, and list the faults that give it. Every fault gives exactly
one answer to each check, and `*` stands for all the rest. A line that begins with `#` is a comment.

    fault 6: paper jam
    fault 3: unplugged
    fault 1: old driver
    fault 1: corrupt driver

    check 1: Is the power light on?
      no: unplugged
      yes: *

    check 4: Is any paper stuck?
      yes: paper jam
      no: unplugged, old driver, corrupt driver

That catalog gives:

    1. Is the power light on?
       no: fix unplugged
       yes: go to 2
    2. Is any paper stuck?
       yes: fix paper jam
       no: fix old driver, corrupt driver
    ---
    Shortest script: average effort 3.91, total 43 over 11 cases
    No check separates: old driver, corrupt driver

## The current script
Write it as the command prints it, with the catalog's questions, answers and faults. Everything from
`---` on is ignored, so an earlier output will do. The comparison gives both scripts' efforts, in
total and for each fault. It also lists the current one's flaws: wrong or vague endings, missing
answers, loops, and questions that rule nothing out.

## Speed
A set of suspects is a 20-bit mask, and what's known about it is kept in a flat table.
- src/search.stet starts from all the faults, and solves only the sets that could be in the shortest
  script. Lower bounds (src/bounds.stet, src/shapes.stet) usually rule out all but a few dozen.
- If they rule out too little, src/full_table.stet solves every reachable set, eight at a time.
- src/quick_reader.stet reads a catalog in one pass. It leaves pipes, mistakes and unusual layouts,
  such as a fault that's listed after a check, to src/catalog_file.stet, which is several times slower.

| Twenty faults, and | Time | Memory |
|-|-|-|
| a help center's 40 to 1,000 checks (TICKET.md) | 0.9 ms, half of it starting up | 1 MB |
| 20,000 such checks | 11 ms | 3.5 MB |
| 1,000 checks where many scripts nearly tie, as when effort grows with the number of answers | 0.1 to 0.5 s | 2.5 MB |
| 10,000 of those, which fill the whole table | 2 to 4 s | 13 MB |

It uses one core, because just linking in threads would add a third to a usual run. Filling the table
takes about twice as long on a processor without AVX-512.

## What's proved
Whenever a script is built, for any catalog:
- Following any fault's answers leads to an ending that includes that fault.
- An ending lists just the suspects who are left, and no check could tell them apart.

That every question narrows the suspects is checked on every run: the search proposes each question,
and the program would stop with a panic if one didn't. So it's proved that no finished script has one.

These are about the script in memory. Following a current script is also proved to end, even if the
script has a loop.

## What's only tested
- That a script is built at all, that its total effort is the lowest possible, and how ties are broken.
  It's compared with a plain version on twenty faults and forty checks, on nine faults and a hundred,
  and with a Huffman code on over 1,000 checks. The search and its bounds are also compared with the
  full table.
- That the quick reader gives the plain reader's catalog, on generated and damaged files.
- Reading the files, printing the script, naming the inseparable faults, and the comparison.

Totals are checked at run time, so one is never silently wrong from overflow.
