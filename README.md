# Connected cocoa buying districts

A cocoa buyer gives each field officer a depot and a territory of villages around it, and some officers end
up with far more sacks than others. This command evens out their workloads. It keeps each territory connected
by road and each cooperative with one officer, and reports which villages should change hands.

It builds on an old Python module, `legacy/territories.py`, which grows territories outward from the depots
and then trades single border villages. A village can't be traded alone if others are reached through it. So
this command moves a whole *cluster* at once: a village, its cooperative, and every village that reaches the
depot only through those.

## Planning a district
Building needs Python 3.11 or later and a C compiler. Run these from the top of the project:

    stet build
    tmp/main example/villages.csv example/roads.csv example/officers.csv

The [report](example/report.txt) begins like this, and ends with the new territories in full:

    WORKLOAD GAP
    Old plan: 750 sacks
    New plan: 120 sacks

    EXPECTED SACKS
    Officer      Depot    Old plan  New plan
    Ama Owusu    Wiawso       1200       780
    Kofi Mensah  Bekwai        450       870
    Yaw Boateng  Juaboso       750       750

    CHANGED ASSIGNMENTS
    Village   Sacks  Old officer  New officer
    Asawinso    180  Ama Owusu    Kofi Mensah
    Boako       150  Ama Owusu    Kofi Mensah
    Punikrom     90  Ama Owusu    Kofi Mensah

An officer's workload is the sum of their villages' expected sacks, and the *gap* is the heaviest workload less
the lightest. The old plan is the old module's, which can't hand over Asawinso, since two more villages lie
behind it. The new plan moves all three. Its gap needn't be the narrowest possible.

A plan is *valid* if every village has exactly one officer, every officer has their own depot, every village
can reach its depot by roads within its territory, and no cooperative is split. The new plan is always valid.
If the old plan isn't, the report says why and still counts the changes from it, and the new gap may be the
wider one.

If you move the program, keep `main.foreign` beside it.

## From one season to the next
Save this season's plan, and start from it when next season's sacks are known:

    tmp/main example/villages.csv example/roads.csv example/officers.csv --save first.csv
    tmp/main example/villages-next.csv example/roads.csv example/officers.csv \
        --current first.csv --max-changes 3 --save second.csv

In the second report the old plan is `first.csv`, so the changed assignments are the handovers to
arrange. Three villages go back to Ama Owusu, and the gap falls from 620 sacks to 220. With a limit of 2
nothing changes, since those three can only move together.

- `--save FILE` also writes the new plan as a sheet. It never overwrites, so give each season a new name. If it
  can't save, there's no report.
- `--current FILE` starts from the plan in that sheet, and doesn't use the old module.
- `--max-changes N` sets a limit, and needs `--current`. At most N villages end with an officer other than that
  sheet's. A village that had no officer is listed as changed from `(none)`, but doesn't count.

### Holding a village
If an officer has advanced fertiliser to a village on credit, `--hold` keeps it with them:

    tmp/main example/villages-next.csv example/roads.csv example/officers.csv \
        --current first.csv --hold Boako --hold Surano

Both stay with Kofi Mensah, who has them in `first.csv`. A cluster with a held village in it doesn't move,
so he keeps Asawinso and Punikrom too, and the gap stays at 620 sacks where it would have fallen to 220.
A held village's sacks still count, and the saved sheet doesn't mark it, so name it on each run. Names
match as they do in the sheets. `--hold` needs `--current`, and a village that's unknown, or has no officer
in that sheet, is bad input.

## Writing your own sheets
Each sheet is a CSV file with a row of headings. The first three are always needed, in this order.

| Sheet | Columns | What to write |
|-|-|-|
| villages | `village,sacks,cooperative` | If a village has no cooperative, leave that blank or write a placeholder. |
| roads | `from,to` | Name the villages at the two ends. A road runs both ways. |
| officers | `officer,depot` | The depot is a village. List one that stands alone as a village with 0 sacks. |
| `--cooperatives FILE` | `cooperative` | List every cooperative once, and no placeholders. |
| `--current FILE` | `village,officer` | Give today's territories. A village that's left out, or whose officer is blank, has none yet. |

The placeholders are `N/A`, `#N/A`, `NA`, `none`, `nil` and `-`, in capitals or not. One has to be the whole
cell, so `Na Nkabom` is a cooperative.

A misspelled cooperative is only caught with a list. With `--cooperatives`, a village that names one
that isn't listed is bad input. Without it, any other text names a cooperative, so `Kuapa Adom` and
`Kuapa Adon` are two, and may go to different officers.

A cooperative's villages needn't adjoin. The old module may split one that's scattered, and the command then
searches for villages that join it up, and gives those to the same officer. Some districts have no valid plan,
as when two officers would both need one junction.

[NOTES.md](NOTES.md) has the finer rules, such as how names match and how ties are broken.

## Exit codes
| Code | Meaning |
|-|-|
| 0 | The report was written. |
| 1 | The district has no valid plan. |
| 2 | The input is bad, or Python can't start, as when `main.foreign` is missing. |
| 3 | The report or the saved sheet couldn't be written. |
| 4 | The old Python module failed. |
| 5 | Repairing the current plan takes more changes than `--max-changes` allows, and so does the plan that's made with no limit. |

## When the current plan is no longer valid
A road may wash out, a village may join a cooperative, or a new officer may arrive. The report then marks the
current plan as not valid, and the command repairs it before any cluster moves.

In the *usual repair*, each depot goes to its officer. A village that still reaches its depot stays, unless
keeping a cooperative whole takes it or cuts it off. For a split cooperative, the officer who has most of it is
preferred, and in a tie the first in the officers sheet. The remaining villages join neighbouring territories.

A *whole handover* gives one cooperative, or one village that has none, to one officer, and changes nothing
else. If one makes the plan valid, keeps every hold and hands over fewer villages than the usual repair,
it's the repair instead. Villages are counted as for the limit, and the fewest wins. A tie goes by the
villages sheet, and then the officers sheet.

**Other repairs needn't be the smallest possible,** as when a sheet has two wrong rows, or a hold can't be kept.

### Repairs and the limit
A repair counts toward the limit but doesn't depend on it. If it passes the limit, evening out may still
give enough villages back, so you get the plan that's made with no limit if that one is within it. Otherwise
it's exit code 5, which doesn't mean that no plan is within the limit. The message gives the repair's count,
and that limit would be enough.

### Repairs and holds
A repair puts holds first. A held village's officer gets its whole cooperative, whoever has most of it,
and if it's cut off, the villages on a road to it. Those handovers count toward the limit.

**A hold can be impossible, if the current plan isn't valid.** The village may now be another officer's
depot, or in one cooperative with a village that's held for someone else. There's still a valid plan, and
the exit code is 0. But the report then has one more section, after the workload gap, which lists each
held village that's handed over:

    HOLDS NOT KEPT
    Village  Sacks  Old officer  New officer
    Juaboso    180  Ama Owusu    Yaw Boateng

Standard error names each one too:

    cocoa-districts: --hold: Juaboso can't stay with Ama Owusu, and goes to Yaw Boateng

## How long it takes
A thousand villages usually take under a second. Most districts of 10,000 take no more than 40 seconds, and
often just a few. These shapes of 10,000 villages are the exceptions that have been found:

| Shape | Time |
|-|-|
| A strip is 10 villages wide, with eight depots close together. Half of the time is the old module's. | 1 minute |
| A strip is 5 wide with some roads missing, and one officer starts with nearly all of it. | 1 minute |
| One cooperative of 3,000 villages is scattered among the rest. | 5 minutes |

Repairing a current plan usually adds seconds, even if a split cooperative costs an officer thousands of
villages. These repairs of 10,000 villages took longer:

| Current plan | Time |
|-|-|
| A third of the villages are held. | up to 1 minute |
| One road of 10,000 villages in single file is cut off, to join up a neighbour's cooperative. | 1 minute |
| The officers were drawn at random. | 2 minutes |
| A junction changes cooperative, so that its old one has to be joined up a long way round. | 3 minutes |

**Two searches have no time limit,** because they go on until they have an exact answer. Each tries one route
after another, and backs out of any *dead end*, which is a choice of routes that no valid plan can have.

- One joins up scattered cooperatives. Where cooperatives tied to different depots have to cross each other, it
  may not finish in any useful time, even with 50 villages. Of 3,000 generated districts of 30 to 400
  villages, most with scattered cooperatives, 12 had no answer after 10 seconds.
- The other finds a road to a held village. With up to five held villages listed under a random officer, 3 of
  200 generated districts had no answer after 10 seconds.

A search that meets many dead ends names the trouble spot or the hold on standard error, and carries on. You can
stop it, and check the roads and memberships there, or that row of the current sheet.

## What's proved, and what's only tested
### Proved
The compiler proves these for every district, whatever plans the Python module returns.

About the new plan:
- The new plan is valid.
- A district of any size that has a valid plan is never refused as impossible, or for a village with no
  road to a depot.
- The old plan is called valid exactly when it is, and then the new gap is no wider than the old. Otherwise it
  does have the fault that was found.

About evening out the workloads:
- A cluster is a village and just those that have to leave with it. Every village that its officer
  could give up has one, though it needn't be worked out if it's too heavy to move.
- A cluster only moves if that brings two officers' workloads closer, and goes to the lightest such officer
  that the limit allows. The moves come to an end, and leave no such move that the limit and holds allow.
- Without `--current`, if the old module's plan is valid, clusters are moved from that plan, and also from the
  territories as the module grew them before its trades, if those are valid. The narrower gap wins, and a tie
  goes to the one that began from the old plan.
- A valid old plan with no move left is only changed for a narrower gap.

About limits, repairs and holds:
- The new plan takes no more villages from their current officers than the limit allows, and a valid
  current plan is never refused for the limit.
- A limit is only refused if the plan that's made with the same holds and no limit passes it too.
- A repair never hands over more villages than a whole handover that makes the plan valid and keeps every
  hold.
- Just the villages that you name are held, whatever their order and however often you name them.
- Evening out the workloads never moves a held village.
- If some valid plan keeps all of the holds, as a valid current plan does, then so does the new plan. If
  even one hold is impossible, which of the others the repair keeps is only tested.
- The lost holds are just the held villages whose officer differs, once each and in the villages sheet's
  order.

About the report and the saved sheet:
- Both plans' sacks and gaps are right. The changed villages are those whose officer differs, once each.
- Apart from the help, standard output only gets the report. A run only succeeds if that was written.
- The only file that's written is a new one, made from the plan that's reported. With `--save`, there's no
  report until it has been saved.
- With `--cooperatives`, there's only a report if every cooperative that was read is on the list.

The proofs begin with the sheets and options as they were read, and end with the plans and their figures.
It isn't proved that the program never crashes, or that it always finishes joining up cooperatives, repairing a
current plan or keeping a hold.

### Checked on every run
When the program joins up cooperatives or repairs a plan, it checks its own work, and the proofs above rely on
these checks. If one fails, the program crashes with exit code 101, and gives neither a plan nor a refusal.
- The plan that it ends with is valid.
- A repaired plan keeps each hold that the program had found a way to keep.
- Each route that it gives up as a dead end really is one, so it overlooks no valid plan.

### Only tested
- Tests cover reading the sheets and the limit, matching names, the Python module and the call to it, the
  report's words and layout, and the exit codes. They also check that the report and the warnings show each
  lost hold.
- The joining up of cooperatives is compared with every plan of districts of up to 12 villages. It has to finish
  on 190 districts of 100 to 225 villages and eight officers, built to have a plan or none. On 100 more, whose
  cooperatives overlap, it has to answer within 1,000 dead ends.
- Examples show that joining them up stays close to the old module's territories, and which village a refusal
  names.
- The order of the moves, with a limit and holds or without, is compared with a slow, plain version of the
  rules. So is how rows break ties, which whole handover wins a tie, and that the usual repair stands if it's as
  small.
- The usual repair is compared with every valid plan of districts of up to 10 villages. That checks which
  villages it keeps, who gets a split cooperative, and that a hold is only lost if it can't be kept along with
  those that are.
- Repairs and evening out are timed on the built program, with up to 10,000 villages.
- A saved sheet has to read back as the same plan, on generated names with commas, quotes and line breaks.
- A save must never overwrite or leave part of a sheet, with a simulated full disk, kill, power cut or second
  run.
- On generated sheets, placeholders have to give the same answer as blank cells, and a list with every village's
  cooperative has to be accepted and change nothing.

To run the proofs and the tests, use `stet prove --thorough` and `stet test --thorough --scripts`.
