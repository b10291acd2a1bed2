# helpscript
Builds the troubleshooting script that gets customers to the right fix with the lowest average
effort. It also names the faults that no check separates, and compares the script with the one in use.

    stet build
    tmp/main examples/printer.txt
    tmp/main examples/printer.txt --current examples/printer-current.txt

It exits with 1 for a mistake in a file, 2 for a wrong option or a file that can't be read, and 3 if
its output was lost.

## The catalog
List up to twenty faults with their frequencies, and any number of checks with their efforts. Both
are whole numbers. Indent each answer, and list the faults that give it. Every fault gives exactly
one answer to each check, and `*` stands for all the rest. A line that begins with `#` is a comment.

    fault 6: paper jam
    fault 3: unplugged
    fault 1: old driver
    fault 1: corrupt driver

    check 1: Is the power light on?
      no: unplugged
      yes: *

    check 4: Is any paper stuck?
      yes: paper jam
      no: unplugged, old driver, corrupt driver

That catalog gives:

    1. Is the power light on?
       no: fix unplugged
       yes: go to 2
    2. Is any paper stuck?
       yes: fix paper jam
       no: fix old driver, corrupt driver
    ---
    Shortest script: average effort 3.91, total 43 over 11 cases
    No check separates: old driver, corrupt driver

## The current script
Write it as the command prints it, with the catalog's questions, answers and faults. Everything from
`---` on is ignored, so an earlier output will do. The comparison gives both scripts' efforts, in
total and for each fault. It also lists the current one's flaws: wrong or vague endings, missing
answers, loops, and questions that rule nothing out.

## Speed
A set of suspects is a 20-bit mask, which is also its index in a flat table. src/reachable.stet finds
the sets that answers can leave, and src/costs.stet solves each once, from the smallest up, on all
cores. With all million sets reachable, four cores took under 0.1 s for 100 yes-or-no checks, 0.4 s
for 1,000 and 4 s for 10,000, in under 30 MB.

## What's proved
Whenever a script is built, for any catalog:
- Following any fault's answers leads to an ending that includes that fault.
- Every question on the way narrows the suspects.
- An ending lists just the suspects who are left, and no check could tell them apart.

These are about the script in memory. Following a current script is also proved to end, even if the
script has a loop.

## What's only tested
- That a script is built at all, and that its total effort is the lowest possible. It's compared with
  a plain version on up to twenty faults and forty checks, and with a Huffman code on over 1,000 checks.
- Reading the files, printing the script, naming the inseparable faults, and the comparison.

Arithmetic is checked at run time, so a total is never silently wrong from overflow.
