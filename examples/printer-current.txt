1. Restart your computer. Does it print now?
   yes: fix stuck print queue
   no: go to 2
2. What does the power light show?
   nothing: fix unplugged
   it blinks: go to 3
   it's steady: go to 4
3. Open the back cover. Is any paper stuck?
   yes: fix paper jam
   no: fix out of ink
4. Does your computer list the printer as ready?
   no: fix printer is offline
   yes: fix old driver
