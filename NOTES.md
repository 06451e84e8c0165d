# Notes

## Open questions
None.

## Rules that must always hold
1. Every village has exactly one officer, and no officer loses their depot.
2. Every village can reach its depot by road without leaving its territory.
3. No cooperative is split between officers.
4. The gap between the heaviest and the lightest workload is never wider than a valid old plan's.
5. A district is never refused as impossible when it has a valid plan.
6. The report's sacks, gaps and changed assignments are those of the plans that it shows.
7. A villages sheet with placeholders gets exactly the answer that it would with those cells blank.
8. With a list of cooperatives, no report is given while a village names one that isn't on it.
9. A list that's accepted changes nothing in the answer, whatever its order or its spelling.
10. No plan that's reported or saved takes more villages from their current officers than the limit
    allows, and a valid current plan is never refused for the limit.
11. A saved sheet, given to `--current` with the same district, reads back as the plan that was reported.
12. A save never overwrites, and never leaves part of a sheet. A run with no plan saves nothing.
13. Evening out the workloads never takes a held village from its officer.
14. The order in which villages are held changes nothing in the plan.
15. If some valid plan leaves every held village with its current officer, the new plan does.
16. A repair never hands over more villages than a whole handover that makes the plan valid and keeps
    every hold.
17. The report names every held village that's handed over, and calls no other hold lost.
18. A limit is never refused when the plan that's made without it is within it.

With `--current`, that sheet is the old plan in all of these, whatever the limit.

## Other rules
- A workload is the sum of a territory's expected sacks. Roads run both ways, and have no length.
- Officers don't share a depot. Each depot is in a village of its own, which counts toward its
  officer's sacks.
- A cooperative's villages needn't adjoin. Their officer then also needs the villages between them, and
  some districts have no valid plan.
- Names and column headings match whatever their case, their invisible characters and the spaces around
  them. Any run of spaces between words counts as one. A cell that looks blank is blank.
- Extra columns and empty rows are ignored, and so are repeated roads and a road from a village to
  itself.
- A placeholder matches as a name does, and only as the whole cell. It's only blank below the villages
  sheet's `cooperative` heading, so a village or an officer may have such a name. A row with nothing
  else in it is an empty row.
- These are refused: a needed column that's missing or repeated, a row with more or fewer cells than the
  header, a village or officer that's listed twice, an unknown village, sacks that aren't a whole number
  of 0 or more or whose total passes 2^63 - 1, no officers, a shared depot, and a village with no route
  to any depot.
- The list of cooperatives is checked before any other sheet is opened. It's refused for a repeated name,
  a placeholder, or a blank name in a row that isn't empty.
- A listed cooperative needn't have a village, and a list with only its heading allows no cooperatives.
  The report spells a cooperative as the villages sheet first does. Spellings are never guessed at.
- An old plan is invalid just when it breaks rule 1, 2 or 3. The new plan keeps those rules, even if
  that takes a wider gap than an invalid old plan's.
- Changed assignments are counted from the old plan, valid or not. Without `--current`, that's the old
  module's plan for the same input.
- The search for a valid plan doesn't give up. After 1,000 dead ends it names the trouble spot on
  standard error, and carries on until it has an answer or is interrupted.
- Officers don't swap villages. The gap needn't be the narrowest possible.
- A cluster moves only if that brings the two officers' loads closer, the taker can reach all of it, it
  has no held village, and the plan stays within any limit on changes. It goes to the lightest such
  officer. Moves go on until none is left, even those that leave the overall gap as it is.
- Moves are made in rounds. Each takes first the move that most lowers the heavier of its two loads.
- When the old module's plan is valid, clusters are moved from both it and the growth. The narrower
  gap wins, and a tie goes to the one that began from the old plan.
- The current sheet is opened once the others have been accepted. A village that it repeats is refused
  even with a blank officer. The order of its rows changes nothing.
- A whole handover has to beat the usual repair that has the same holds. In a tie between whole handovers,
  a cooperative's place in the villages sheet is that of its first village.
- The usual repair hands over the depots first, and then sees which villages still reach theirs. The
  preferences below are its own, and a whole handover ignores them.
- A split cooperative's villages are counted as the current sheet has them, cut off or not. A tie goes
  by the officers sheet. If the preferred officer can't have it, the one with the next most is tried.
  Where two cooperatives can't both have their way, the first in the villages sheet does.
- An officer isn't preferred if they could only get to the cooperative through villages that another
  officer would still reach without it.
- A cooperative with one officer stays with them if it can, so long as they still reach some of it.
- A village with no officer goes first to an officer whose cut-off villages it would join up again.
- The repair drops a preference that it hasn't met after 100 dead ends, and never refuses for that. From
  then on, another officer's cut-off villages bar the way to a cooperative too.
- Held names are checked before any plan is looked for. An unknown one is shown as it was given, and a
  village with no officer as the villages sheet spells it.
- In a repair, holds come before every preference, even for the officer with most of a cooperative, and
  the search to keep one doesn't give up. Holds that the usual repair would keep anyway don't alter it.
- A held village that's cut off gets a road back, even through another officer's connected villages.
- Of holds that can't all be kept, those that the usual repair would keep anyway come first, and then the
  order of the villages sheet decides. A held village that the repair hands over isn't moved again.
- A hold is never dropped to meet the limit. If the repair that keeps it passes the limit, and so does the
  plan that's made with the same holds and no limit, that's exit code 5.
- A district with no valid plan gets exit code 1, whatever the limit.
- The sheet is saved once there's a plan, and before the report. It stays if the report is then lost.
- The same sheets always give the same plan. The order of the villages, roads and officers breaks ties.
- The speed that README.md gives is enough.
