# Notes

## Open questions
- **What if dusk is brought forward during a visit?** The brief says both that climbing always ends
  by dusk and that a visit underway is never moved. The visit keeps its time, and its climbing
  permission is cut short.
- **What if a landlord shortens their hours, or a cabinet changes hands, during a visit?** The visit
  stands as it is. Only the passes that haven't been used yet change.
- **Can work run past midnight?** No. A pass lies within one date, so a night's work is two jobs.

## Rules that must always hold
1. A pass never falls outside its landlord's hours.
2. An engineer always has the entered travel time to get to each pass.
3. Nobody is allowed to climb after dusk, or before dawn.
4. Once a pass is replaced or withdrawn, its gate code never opens a gate again.
5. A visit that is underway is never moved.
6. A pass covers only the cabinets of its job's carrier.
7. A change to the day never loses a job: it keeps a pass, or is listed as withdrawn, with why.
