# Reviews

## 2027-01-08, after `--hold`
One bug, of speed. I saw no invalid plan, wrong figure, lost file or panic.

### What I tried
- 4,000 districts of up to 10 villages, with damaged current plans, holds and limits, against every
  valid plan. I checked refusals, warnings, the order of holds, and that a saved sheet reads back.
- Several thousand districts of 40 to 500 villages, and some hundreds of 1,000 to 10,000, a season
  later: a closed road, a new officer, a moved depot, a new member of a cooperative, a mistyped or missing row.
- Odd text in the sheets, held names and the limit: Twi letters, accents, invisible and control
  characters, other encodings and line endings, stray quotes, and numbers at the edge of their range.
- Sheets cut short, doubled, piped and linked, a save onto an input or a link, and six saves at once.

### Bug: one split cooperative can make a repair take many minutes, in silence
This script writes a square of Ama's villages, which reach her depot through J. J is now in a cooperative
with Kofi's K, next door. That's the only cooperative, and the only fault in the current plan.

    import sys
    s = int(sys.argv[1]); V = range(s * s)
    def sheet(name, *rows): open(name + ".csv", "w").write("\n".join(rows) + "\n")
    sheet("v", "village,sacks,cooperative", *(f"V{i},10," for i in V),
          "A,10,", "J,10,Adom", "K,10,Adom", "B,10,")
    sheet("r", "from,to", "A,J", "J,K", "K,B", "J,V0",
          *(f"V{i},V{i-1}" for i in V if i % s), *(f"V{i},V{i-s}" for i in V if i >= s))
    sheet("o", "officer,depot", "Kofi,B", "Ama,A")
    sheet("c", "village,officer", "A,Ama", "J,Ama", "K,Kofi", "B,Kofi", *(f"V{i},Ama" for i in V))

Run it with a side, and then `tmp/main v.csv r.csv o.csv --current c.csv`.

**The right answer** is that Kofi gets J and the square, within seconds. README.md says that a repair
usually adds seconds, and that even a wholly random sheet of 10,000 villages took two minutes. No
cooperative is scattered and nothing is held, so its warnings about long searches don't apply.

**What it did:** it gave that plan, where it finished, and printed nothing while it worked.

| Side | Villages | With `--current` | Without | With `--current`, and A, J, K and B listed first |
|-|-|-|-|-|
| 32 | 1,028 | 5 s | 0.3 s | 0.4 s |
| 55 | 3,029 | 73 s | 0.6 s | 1.6 s |
| 70 | 4,904 | 250 s | 1 s | 4 s |
| 100 | 10,004 | stopped at 570 s | 3.5 s | 17 s |

It isn't only this shape. In a generated district of 10,000 villages and 20 officers, one village joined
a cooperative three villages away, and the repair alone took 91 s. That was the worst of 80. Three
districts of 500 villages, with scattered cooperatives and one new member, took 12 to 17 s, against
0.2 s without `--current`.

### For the owner to decide
Each of these follows README.md or NOTES.md, and could still hurt.
1. **One cell in the cooperative column can hand over most of a territory.** With a side of 32 above,
   Kofi wins the tie for being listed first, and takes 1,025 villages from Ama. Giving K to Ama would be
   one handover, for the same gap. In a generated district, one new member cost 359 handovers among 500
   villages. Should the number of handovers count in who gets a split cooperative?
2. **Exit code 5 can refuse a limit that's easy to meet.** That same run with `--max-changes 1` is refused,
   and names 1,025 changes. With Ama listed first it succeeds. The message doesn't say which cooperative
   or village is the cause.
3. **An impossible hold still gives exit code 0, and a saved sheet.** Save the example's plan, move Yaw
   Boateng's depot to Surano, and run from that plan with `--hold Boako`. Boako goes to Ama Owusu, and only
   standard error says that it was held. Someone who reads just the report won't know that a debt is at
   risk. This is the first open question in NOTES.md.
4. **Two holds can keep a run of 49 villages going for minutes, or longer.** Take a 7 by 7 grid of roads
   with depots at the top corners, and give each officer their own side. Swap the officers of the bottom
   corners, and hold both. There was no answer in 120 s, though either hold alone takes 0.1 s. Two
   cooperatives that cross in that way do the same. Both runs warn that they may take very long.
5. **Without `--cooperatives`, a misspelling splits a cooperative with no warning.** In the example,
   `Nkabon` for `Nkabom` is taken as a second cooperative, which is free to go to another officer. So
   `Farmers' Union` and `Farmers’ Union`, which differ only in the apostrophe, are two as well.

## 2027-01-08, a second look
One more bug of speed, in evening out the workloads. I saw no invalid plan, wrong hold, lost file or panic.
The bug and the questions above are still open.

### What I tried
- The time that the moves take, on 3,000 and 10,000 villages: squares, strips, one long road and scattered
  villages, with depots close together or far apart, a new officer, and an empty current sheet.
- Whether a repair takes more than its rules allow, on districts of 30 to 400 villages, which are too large
  for brute force. In 4,500, I damaged a known valid plan, mostly by leaving out rows, and those gaps cost
  no connected village its officer. In 4,500 with other faults, I used holds to try to win back a sample of
  the villages that were handed over, and the cooperatives that a preferred officer lost. None came back.
- 1,080 districts of 60 to 2,000 villages with one far-flung cooperative. All got an answer within 5 s, and
  each of the 234 refusals named a village of that cooperative.
- Signals during a run, closed and full outputs, a linked or moved program, stray Python settings and
  modules, odd paths to save to, repeated options, sheets in the wrong place, and spreadsheet habits.

### Bug: evening out 10,000 villages can take minutes, with no cooperative and nothing to repair
This script writes a grid of the given width and height, with an officer at each given village. In its
current sheet the first officer has all but the other depots, as when a district is first shared out.

    import sys
    w, h, *depots = map(int, sys.argv[1:]); V = range(w * h)
    def sheet(name, *rows): open(name + ".csv", "w").write("\n".join(rows) + "\n")
    sheet("v", "village,sacks,cooperative", *(f"V{i},{20 + i * i % 379}," for i in V))
    sheet("r", "from,to", *(f"V{i},V{i-1}" for i in V if i % w), *(f"V{i},V{i-w}" for i in V if i >= w))
    sheet("o", "officer,depot", *(f"O{d},V{d}" for d in depots))
    sheet("c", "village,officer", *(f"V{i},O{i if i in depots else depots[0]}" for i in V))

Run it, and then `tmp/main v.csv r.csv o.csv`, with or without `--current c.csv`.

**The right answer** is a report within about 40 s. README.md says that 10,000 villages take 3 to 40 seconds,
and NOTES.md makes that the rule. Its exceptions are for cooperatives, repairs and holds. There are none
here, and every old plan is valid.

**What it did:** it gave a report with a narrow gap, and printed nothing while it worked. I timed three runs
at once, on four cores.

| Arguments | District | Without `--current` | With |
|-|-|-|-|
| `10 1000 981 1041 1031` | 10,000 in a strip, three depots close together | **214 s** | |
| `10 1000 981 5041 9031` | the same, with the depots far apart | 4.5 s | |
| `100 100 0 9999` | 10,000 in a square, a new second officer | 2.4 s | **108 s** |
| `25 400 0 9999` | 10,000 in a strip, a new second officer | 1.4 s | **158 s** |
| `25 200 0 4999` | 5,000 of those | 0.8 s | 28 s |
| `25 40 0 999` | 1,000 of those | 0.1 s | 0.4 s |

With random sacks, the first row took 357 s, and the new gap was the same as the old. The old module
alone planned that district in 5 s. It takes a very large district: four irregular ones of 10,000 villages
and eight officers took 34 to 63 s, and no district of 3,000 villages took over 18 s.

### For the owner to decide
None of these breaks a rule in README.md or NOTES.md, and each could still hurt.
1. **One washed-out road can cost a neighbour nearly all of their territory.** Ama has her depot A, and the
   cooperative of P and Q. Kofi has his depot B, K, and 50 villages behind K. The roads are A–P, P–K, Q–K
   and K–B, since P–Q has gone. Ama gets K and all 50, and `--max-changes 2` is refused. Giving P and Q to
   Kofi is two handovers for the same gap, as `--hold K` shows. An officer is passed over for a *split*
   cooperative that they can only get to through another's villages. Should that go for a whole one too?
2. **A row that's missing from the current sheet escapes the limit.** Delete Asawinso, Boako and Punikrom
   from README.md's `first.csv`, and run the next season with `--max-changes 0`. All three go from Kofi
   Mensah to Ama Owusu, with exit code 0. The report does mark the old plan, and lists them from `(none)`.
3. **A hold lasts for one run.** Save the plan of a run with `--hold Boako`, and start from that without the
   option. Boako is handed over, and nothing recalls the debt. Should a sheet be able to carry the holds?
4. **Other ways to write "no cooperative" still tie villages together,** unless there's a list: `0`, `--`,
   `no`, `N/A.`, `#REF!` and the long dash `–`. In the example, `–` for Wiawso and Asawinso leaves the gap at
   750 sacks and not 120, with no warning. In every blank cell, it gets exit code 1 and "look near Wiawso".
5. **Ditto marks typed into a CSV file can hide a row.** Give the example's roads a `note` column, and put
   a bare `"` in it for `Boako,Punikrom` and the next row. That's one quoted cell by the rules of CSV, so the
   road from Asawinso to Surano is lost, and the gap stays at 750 with no warning.
