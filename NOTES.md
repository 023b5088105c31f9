# Notes

## Open questions about the spec
1. **Does a lasting license keep an edition that came out before it began?** The spec says "whatever
   was published while they paid", and that's taken literally. Such an edition is delivered while
   the license is in force, but isn't kept. So a document that was never revised in that time goes
   when the license ends.
2. **What if a customer has written in a delivered file, and may no longer hold its edition?** Their
   notes win. The file stays, and every run reports it until a person moves it.
3. **Does a withdrawal override a lasting right?** Yes. The edition is also taken out of the trees
   that already have it, and the customer gets the newest other edition that they may hold.

## Rules that must always hold
1. I hold the newest edition that any of my licenses allows, and no edition that none allows.
2. When one of my licenses ends, I lose nothing that another still covers.
3. I'm never sent a withdrawn edition.
4. My own notes are never changed or lost, even those that I wrote in a delivered file.
5. Every change to my tree is explained in exactly one statement, even if a run is cut short.
6. Nothing that I put in my tree can make the program touch a file outside it.
