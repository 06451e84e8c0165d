# Connected cocoa buying districts

Evens out the sacks that a cocoa buyer's field officers handle, while keeping each territory
connected by road and each cooperative with one officer.

The old Python module, `legacy/territories.py`, grows territories outward from the depots and then
trades single border villages. This command calls it, keeps its growth, and moves whole *clusters*:
a village, its cooperative, and every village that reaches the depot only through those.

## Running it
Building needs Python 3.11 or later and a C compiler. Keep `main.foreign` beside the program.

    stet build
    tmp/main example/villages.csv example/roads.csv example/officers.csv

| CSV file | Columns | |
|-|-|-|
| villages | `village,sacks,cooperative` | If there's no cooperative, leave it blank or write a placeholder. |
| roads | `from,to` | Two villages. A road runs both ways. |
| officers | `officer,depot` | The depot is a village. List one that stands alone as a village with 0 sacks. |
| `--cooperatives FILE` | `cooperative` | Optional. Every cooperative, once each, and no placeholders. |
| `--current FILE` | `village,officer` | Optional. Today's territories. A village that's left out, or whose officer is blank, has none yet. |

The placeholders are `N/A`, `#N/A`, `NA`, `none`, `nil` and `-`, in capitals or not. One has to be the whole
cell, so `Na Nkabom` is a cooperative.

A misspelled cooperative is only caught with a list. With `--cooperatives`, a village that names one
that isn't listed is bad input. Without it, any other text names a cooperative, so `Kuapa Adom` and
`Kuapa Adon` are two, and may go to different officers.

In the example, the old module can't hand over Asawinso, since two more villages lie behind it. The
[report](example/report.txt) begins like this, and ends with the new territories in full:

    WORKLOAD GAP
    Old plan: 750 sacks
    New plan: 120 sacks

    EXPECTED SACKS
    Officer      Depot    Old plan  New plan
    Ama Owusu    Wiawso       1200       780
    Kofi Mensah  Bekwai        450       870
    Yaw Boateng  Juaboso       750       750

    CHANGED ASSIGNMENTS
    Village   Sacks  Old officer  New officer
    Asawinso    180  Ama Owusu    Kofi Mensah
    Boako       150  Ama Owusu    Kofi Mensah
    Punikrom     90  Ama Owusu    Kofi Mensah

The gap is the heaviest workload less the lightest. The new one needn't be the narrowest possible.
The exit code is 0 for a report, 1 if no valid plan exists, 2 for bad input, 3 if the report or the
saved sheet couldn't be written, 4 if the Python module failed, and 5 if the repair and the plan that's
made with no limit both pass `--max-changes`. It's also 2 if Python can't start, as when `main.foreign` is missing.

A thousand villages usually take under a second, and 10,000 take at most 40 seconds, often just a few.
These districts of 10,000 were found to take longer:

| Shape | Time |
|-|-|
| A strip 10 villages wide, with eight depots close together. Half of the time is the old module's. | 1 minute |
| A strip 5 wide with some roads missing, where one officer starts with nearly all of it | 1 minute |
| One cooperative of 3,000 villages, scattered among the rest | 5 minutes |

Repairing a current plan usually adds seconds, even if a split cooperative costs an officer thousands of
villages. These repairs of 10,000 took longer:

| Current plan | Time |
|-|-|
| A third of the villages are held. | up to 1 minute |
| One road of 10,000 villages in single file is cut off, to join up a neighbour's cooperative. | 1 minute |
| The officers were drawn at random. | 2 minutes |
| A junction changes cooperative, so that its old one has to be joined up a long way round. | 3 minutes |

## From one season to the next
Save this season's plan, and start from it when next season's sacks are known:

    tmp/main example/villages.csv example/roads.csv example/officers.csv --save first.csv
    tmp/main example/villages-next.csv example/roads.csv example/officers.csv \
        --current first.csv --max-changes 3 --save second.csv

In the second report the old plan is `first.csv`, so the changed assignments are the handovers to
arrange. Three villages go back to Ama Owusu, and the gap falls from 620 sacks to 220. With a limit of 2
nothing changes, since those three can only move together.

- `--current FILE` takes the place of the old module's plan and growth.
- `--max-changes N` needs `--current`. At most N villages end with an officer other than that sheet's. A
  village that had no officer is listed as changed from `(none)`, but doesn't count.
- `--save FILE` never overwrites, so give each season a new name. If it can't save, there's no report.

A current plan that's no longer valid is marked so, and repaired before any cluster moves. In the usual
repair, each depot goes to its officer. A village that still reaches its depot stays, unless keeping a
cooperative whole takes it or cuts it off. For a split cooperative, the officer who has most of it is
preferred, and in a tie the first in the officers sheet. The remaining villages join neighbouring territories.

A *whole handover* gives one cooperative, or one village that has none, to one officer, and changes nothing
else. If one makes the plan valid, keeps every hold and hands over fewer villages than the usual repair,
it's the repair instead. Villages are counted as for the limit, and the fewest wins. A tie goes by the
villages sheet, and then the officers sheet.

**Other repairs still needn't be the smallest possible,** as when a sheet has two wrong rows, or a hold
can't be kept.

A repair counts toward the limit but doesn't depend on it. If it passes the limit, evening out may still
give enough villages back, so you get the plan that's made with no limit if that one is within it. Otherwise
it's exit code 5, which doesn't mean that no plan is within the limit. The message gives the repair's count,
and that limit would be enough.

## Holding a village
If an officer has advanced fertiliser to a village on credit, `--hold` keeps it with them:

    tmp/main example/villages-next.csv example/roads.csv example/officers.csv \
        --current first.csv --hold Boako --hold Surano

Both stay with Kofi Mensah, who has them in `first.csv`. A cluster with a held village in it doesn't move,
so he keeps Asawinso and Punikrom too, and the gap stays at 620 sacks where it would have fallen to 220.
A held village's sacks still count, and the saved sheet doesn't mark it, so name it on each run. Names
match as they do in the sheets. `--hold` needs `--current`, and a village that's unknown, or has no officer
in that sheet, is bad input.

A repair puts holds first. A held village's officer gets its whole cooperative, whoever has most of it,
and if it's cut off, the villages on a road to it. Those handovers count toward the limit.

**A hold can be impossible, if the current plan isn't valid.** The village may now be another officer's
depot, or in one cooperative with a village that's held for someone else. There's still a valid plan, and
the exit code is 0. But the report then has one more section, after the workload gap, which lists each
held village that's handed over:

    HOLDS NOT KEPT
    Village  Sacks  Old officer  New officer
    Juaboso    180  Ama Owusu    Yaw Boateng

Standard error names each one too:

    cocoa-districts: --hold: Juaboso can't stay with Ama Owusu, and goes to Yaw Boateng

The search for a road to a held village is the one that's described next, and has no time limit. With up
to five held villages listed under a random officer, 3 of 200 generated districts had no answer after 10
seconds. A long search names the hold, so that you can stop it and check that row of the current sheet.

## Scattered cooperatives
The old module may split a cooperative whose villages don't adjoin. The report then marks the old
plan as not valid, and the command searches for villages that join each cooperative up. The new gap
may then be the wider one.

That search is exact, and has no time limit. Where cooperatives tied to different depots have to
cross each other, it may not finish in any useful time, even with 50 villages. Of 3,000 generated
districts of 30 to 400 villages, most with scattered cooperatives, 12 had no answer after 10 seconds. A
search that meets many dead ends names the trouble spot on standard error, so that you can stop it and
check the roads and memberships there.

## What's proved, checked and tested
**Proved,** whatever plans Python returns:
- The new plan is valid. Every village has exactly one officer, and can reach that officer's depot by roads
  within the territory. Officers keep their depots, and no cooperative is split.
- A district of any size that has a valid plan is never refused as impossible, or for a village with no
  road to a depot.
- The old plan is called valid exactly when it keeps those same rules, and then the new gap is no
  wider than the old. Otherwise it does have the fault that was found.
- A cluster is a village and just those that have to leave with it. Every village that its officer
  could give up has one, though it needn't be worked out if it's too heavy to move.
- A cluster only moves if that brings two officers' loads closer, and goes to the lightest such officer
  that the limit allows. The moves come to an end, and leave no such move that the limit and holds allow.
- Without `--current`, if the old module's plan is valid, clusters are moved from both it and the growth.
  The narrower gap wins, and a tie goes to the one that began from the old plan.
- A valid old plan with no move left is only changed for a narrower gap.
- The new plan takes no more villages from their current officers than the limit allows, and a valid
  current plan is never refused for the limit.
- A limit is only refused if the plan that's made with the same holds and no limit passes it too.
- A repair never hands over more villages than a whole handover that makes the plan valid and keeps every
  hold.
- Just the villages that you name are held, whatever their order and however often you name them.
- Evening out the workloads never moves a held village.
- If some valid plan keeps all of the holds, as a valid current plan does, then so does the new plan. If
  even one hold is impossible, which of the others the repair keeps is only tested.
- The lost holds are just the held villages whose officer differs, once each and in the villages sheet's
  order.
- Both plans' sacks and gaps are right. The changed villages are those whose officer differs, once each.
- Apart from the help, standard output only gets the report. A run only succeeds if that was written.
- The only file that's written is a new one, made from the plan that's reported. With `--save`, there's no
  report until it has been saved.
- With `--cooperatives`, there's only a report if every cooperative that was read is on the list.

The proofs begin with the sheets and options as they were read, and end with the plans and their figures.
Reading them, matching names, and putting the answer into the report and the saved sheet are only tested.
Nor is it proved that the program never crashes, or that the search ends, whether it's joining up
cooperatives, repairing a current plan or keeping a hold.

**Checked on every run** that needs that search. The rules above rely on these checks. If one fails, the
program crashes with exit code 101, and gives neither a plan nor a refusal:
- The plan that the search finds, or the repaired plan, is valid.
- The repaired plan keeps each hold that the search found a way to keep.
- Each dead end that the search meets is real, so it rules out no valid plan.

**Only tested:**
- That the search gets to its answer. It's compared with every plan of districts of up to 12 villages,
  and run on 190 districts of 100 to 225 villages and eight officers, built to have a plan or none. On
  100 more, whose cooperatives overlap, it has to answer within 1,000 dead ends.
- That its plan stays close to the growth, and which village a refusal names.
- The order of the moves, with a limit and holds or without, and how rows break ties, against a slow
  model that makes the whole plan.
- Which whole handover wins a tie, and that the usual repair stands if it's as small, against a slow model.
- Which villages the usual repair keeps, who gets a split cooperative, and that a hold is only lost if it
  can't be kept along with those that are. That's compared with every valid plan of districts of up to 10
  villages.
- The speed of repairs and of evening out, on the built program with up to 10,000 villages.
- How held names match, and that the report and the warnings show each lost hold.
- That a saved sheet reads back as the same plan, on generated names with commas, quotes and line breaks.
- That a save never overwrites or leaves part of a sheet, with a simulated full disk, kill, power cut
  and second run.
- That placeholders give the same answer as blank cells, and that a list with every village's cooperative
  is accepted and changes nothing. Both are compared on generated sheets.
- Reading the CSV files and the limit, the Python module and the call to it, the report's words and
  layout, and the exit codes.
