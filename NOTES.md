# Notes

## Open questions
- Can a fault give different answers to one check, as in "sometimes it beeps"? The spec speaks of
  "any fault's answers", so each fault gives exactly one. A fault that varies has to be listed as
  two.
- May a script give up early, where asking on would cost more than trying several fixes? The spec
  gives fixes no effort, so a script that asks nothing would always win. A script therefore goes on
  until no check can narrow the suspects, even for a fault whose frequency is 0.

## Rules that must always hold
1. If I answer truthfully, the script takes me to an ending that includes my fault.
2. I'm never asked a question that can't narrow down what's wrong.
3. An ending lists several faults only if no check tells them apart, and the report names them.
4. No script that these checks allow has a lower total effort, weighted by the frequencies.
5. The comparison is honest: its totals are exact, and it says when the current script fails a fault.
6. With twenty faults, I have my answer within seconds.
