# Notes

## Open questions
- **Must a cooperative's villages adjoin each other?** The spec doesn't say so, so they needn't.
  Their officer then also needs the villages between them, and some districts have no valid plan.
- **Should a long search give up?** Joining up scattered cooperatives is NP-hard, and the spec gives no
  time limit, so the search has none. After 1,000 dead ends it names the trouble spot on standard
  error, and carries on until it has an answer or is interrupted.
- **Should there be a list of cooperatives?** There's none to check the villages' sheet against. So a
  misspelled name is a second cooperative, which may go to another officer, and `N/A` or `none` is a
  cooperative like any other. A fourth sheet would let both be refused.
- **Should officers swap villages?** The spec only has moves, so the plan can stop at a gap that a swap
  would narrow. It was wider than the narrowest possible in 7 of 100 generated districts of up to 11
  villages.
- **What makes an old plan invalid?** We took it to mean breaking rule 1, 2 or 3. The old module can
  split a cooperative whose villages don't adjoin. The new plan keeps it whole, even if that takes a
  wider gap than the old plan's.
- **Changed from what?** Changed assignments are counted from the old module's plan for the same
  input, valid or not. Today's real assignments aren't an input.
- **Can officers share a depot?** We assumed not. Each depot is in a village of its own, which stays
  with its officer and counts toward that officer's sacks.

## Rules that must always hold
1. Every village has exactly one officer, and no officer loses their depot.
2. Every village can reach its depot by road without leaving its territory.
3. No cooperative is split between officers.
4. The gap between the heaviest and the lightest workload is never wider than a valid old plan's.
5. A district is never refused as impossible when it has a valid plan.
6. The report's sacks, gaps and changed assignments are those of the plans that it shows.

## Other rules
- A workload is the sum of a territory's expected sacks. Roads run both ways, and have no length.
- Names and column headings match whatever their case, their invisible characters and the spaces around
  them. Any run of spaces between words counts as one. A cell that looks blank is blank.
- Extra columns and empty rows are ignored, and so are repeated roads and a road from a village to
  itself.
- These are refused: a needed column that's missing or repeated, a row with more or fewer cells than the
  header, a village or officer that's listed twice, an unknown village, sacks that aren't a whole number
  of 0 or more or whose total passes 2^63 - 1, no officers, a shared depot, and a village with no route
  to any depot.
- A cluster moves only if that brings the two officers' loads closer, and the taker can reach all of
  it. It goes to the lightest such officer. Moves go on until none is left, even those that leave the
  overall gap as it is.
- Moves are made in rounds. Each takes first the move that most lowers the heavier of its two loads.
- When the old plan is valid, clusters are moved from both the growth and the old plan. The narrower
  gap wins, and a tie goes to the one that began from the old plan.
- The same sheets always give the same plan. The order of their rows breaks ties.
