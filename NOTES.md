# Notes

## Rules that must always hold
Comments in the code cite these by number. With `--current`, that sheet is the old plan in all of them,
whatever the limit.

1. Every village has exactly one officer, and no officer loses their depot.
2. Every village can reach its depot by road without leaving its territory.
3. No cooperative is split between officers.
4. The gap between the heaviest and the lightest workload is never wider than a valid old plan's.
5. A district is never refused as impossible when it has a valid plan.
6. The report's sacks, gaps and changed assignments are those of the plans that it shows.
7. A villages sheet with placeholders gets exactly the answer that it would with those cells blank.
8. With a list of cooperatives, no report is given while a village names one that isn't on it. A list
   that's accepted changes nothing in the answer, whatever its order or its spelling.
9. No plan that's reported or saved takes more villages from their current officers than the limit
   allows. A limit is never refused if the current plan is valid, or if the plan that's made with the same
   holds and no limit is within it.
10. A saved sheet, given to `--current` with the same district, reads back as the plan that was reported.
    A save never overwrites, and never leaves part of a sheet. A run with no plan saves nothing.
11. If some valid plan leaves every held village with its current officer, the new plan does. Evening out
    the workloads never moves a held village, and the order of the holds changes nothing in the plan. The
    report names every held village that's handed over, and calls no other hold lost.
12. A repair never hands over more villages than a whole handover that makes the plan valid and keeps
    every hold.

## Other rules
These are the ones that neither SPEC.md nor README.md gives.

### Reading the sheets
- Names and column headings match whatever their case, their invisible characters and the spaces around
  them. Any run of spaces between words counts as one. A cell that looks blank is blank. Spellings are never
  guessed at, and the report spells a cooperative as the villages sheet first does.
- Extra columns and empty rows are ignored, and so are repeated roads and a road from a village to itself.
- A placeholder matches as a name does. It's only blank below the villages sheet's `cooperative` heading,
  so a village or an officer may have such a name. A row with nothing else in it is an empty row.
- These are refused: a needed column that's missing or repeated, a row with more or fewer cells than the
  header, a village or officer that's listed twice, an unknown village or officer, sacks that aren't a whole
  number of 0 or more or whose total passes 2^63 - 1, no officers, a shared depot, and a village with no
  route to any depot.
- The list of cooperatives is refused for a blank name in a row that isn't empty. A listed cooperative
  needn't have a village, and a list with only its heading allows no cooperatives.
- A village that the current sheet repeats is refused even with a blank officer. The order of that sheet's
  rows changes nothing.
- The list of cooperatives is checked before any other sheet is opened, and the current sheet is opened once
  the others have been accepted. Held names are checked next, before any plan is looked for. An unknown one
  is shown as it was given, and a village with no officer as the villages sheet spells it.

### Making the plan
- The same sheets always give the same plan. The order of the villages, roads and officers breaks ties.
- Roads have no length. A depot's own village counts toward its officer's sacks.
- A cluster only goes to an officer who can reach all of it, and officers don't swap villages.
- Moves are made in rounds. Each takes first the move that most lowers the heavier of its two loads. A move
  is made even if it leaves the overall gap as it is.
- The search for a valid plan, or to keep a hold, names its trouble spot after 1,000 dead ends.
- A district with no valid plan gets exit code 1, whatever the limit.
- The sheet is saved before the report is written, and stays if the report is then lost.

### Repairing a current plan
- A whole handover has to beat the usual repair that has the same holds, and ignores that repair's
  preferences. In a tie between whole handovers, a cooperative's place in the villages sheet is that of its
  first village. One impossible hold rules out every whole handover.
- The usual repair hands over the depots first, and then sees which villages still reach theirs.
- A split cooperative's villages are counted as the current sheet has them, cut off or not. If the preferred
  officer can't have it, the one with the next most is tried. Where two cooperatives can't both have their
  way, the first in the villages sheet does.
- An officer isn't preferred if they could only get to the cooperative through villages that another
  officer would still reach without it.
- A cooperative with one officer stays with them if it can, so long as they still reach some of it.
- A village with no officer goes first to an officer whose cut-off villages it would join up again.
- The repair drops a preference that it hasn't met after 100 dead ends, and never refuses for that. From
  then on, another officer's cut-off villages bar the way to a cooperative too.
- Holds come before every preference, and none is dropped to meet the limit. The road back to a held village
  may run through another officer's connected villages. Holds that the usual repair would keep anyway don't
  alter it. Of holds that can't all be kept, those come first, and then the villages sheet's order decides.
