fault 5: stale session
fault 2: outage
fault 1: bad cable
fault 1: bad socket

fix 2: Restart the router.
  cures: stale session

check 3: Is your area on the outage map?
  yes: outage
  no: *

check 1: Do you accept the terms?
  yes: *
