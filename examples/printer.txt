# Frequencies are tickets in the last quarter. Efforts are roughly tens of seconds.
fault 34: printer is offline
fault 22: paper jam
fault 18: out of ink
fault 12: unplugged
fault 8: stuck print queue
fault 4: old driver
fault 2: corrupt driver

check 1: What does the power light show?
  nothing: unplugged
  it blinks: paper jam, out of ink
  it's steady: *

check 6: Open the back cover. Is any paper stuck?
  yes: paper jam
  no: *

check 3: Does the printer's screen show an ink drop?
  yes: out of ink
  no: *

check 4: Does your computer list the printer as ready?
  no: printer is offline, unplugged
  yes: *

check 9: Restart your computer. Does it print now?
  yes: stuck print queue
  no: *

check 12: Can you print from your phone?
  yes: stuck print queue, old driver, corrupt driver
  no: *
