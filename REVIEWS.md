# Reviews

## 2027-01-08, after `--hold`
One bug, of speed. I saw no invalid plan, wrong figure, lost file or panic.

### What I tried
- 4,000 districts of up to 10 villages, with damaged current plans, holds and limits, against every
  valid plan. I checked refusals, warnings, the order of holds, and that a saved sheet reads back.
- Several thousand districts of 40 to 500 villages, and some hundreds of 1,000 to 10,000, a season
  later: a closed road, a new officer, a moved depot, a new member of a cooperative, a mistyped or missing row.
- Odd text in the sheets, held names and the limit: Twi letters, accents, invisible and control
  characters, other encodings and line endings, stray quotes, and numbers at the edge of their range.
- Sheets cut short, doubled, piped and linked, a save onto an input or a link, and six saves at once.

### Bug: one split cooperative can make a repair take many minutes, in silence
This script writes a square of Ama's villages, which reach her depot through J. J is now in a cooperative
with Kofi's K, next door. That's the only cooperative, and the only fault in the current plan.

    import sys
    s = int(sys.argv[1]); V = range(s * s)
    def sheet(name, *rows): open(name + ".csv", "w").write("\n".join(rows) + "\n")
    sheet("v", "village,sacks,cooperative", *(f"V{i},10," for i in V),
          "A,10,", "J,10,Adom", "K,10,Adom", "B,10,")
    sheet("r", "from,to", "A,J", "J,K", "K,B", "J,V0",
          *(f"V{i},V{i-1}" for i in V if i % s), *(f"V{i},V{i-s}" for i in V if i >= s))
    sheet("o", "officer,depot", "Kofi,B", "Ama,A")
    sheet("c", "village,officer", "A,Ama", "J,Ama", "K,Kofi", "B,Kofi", *(f"V{i},Ama" for i in V))

Run it with a side, and then `tmp/main v.csv r.csv o.csv --current c.csv`.

**The right answer** is that Kofi gets J and the square, within seconds. README.md says that a repair
usually adds seconds, and that even a wholly random sheet of 10,000 villages took two minutes. No
cooperative is scattered and nothing is held, so its warnings about long searches don't apply.

**What it did:** it gave that plan, where it finished, and printed nothing while it worked.

| Side | Villages | With `--current` | Without | With `--current`, and A, J, K and B listed first |
|-|-|-|-|-|
| 32 | 1,028 | 5 s | 0.3 s | 0.4 s |
| 55 | 3,029 | 73 s | 0.6 s | 1.6 s |
| 70 | 4,904 | 250 s | 1 s | 4 s |
| 100 | 10,004 | stopped at 570 s | 3.5 s | 17 s |

It isn't only this shape. In a generated district of 10,000 villages and 20 officers, one village joined
a cooperative three villages away, and the repair alone took 91 s. That was the worst of 80. Three
districts of 500 villages, with scattered cooperatives and one new member, took 12 to 17 s, against
0.2 s without `--current`.

### For the owner to decide
Each of these follows README.md or NOTES.md, and could still hurt.
1. **One cell in the cooperative column can hand over most of a territory.** With a side of 32 above,
   Kofi wins the tie for being listed first, and takes 1,025 villages from Ama. Giving K to Ama would be
   one handover, for the same gap. In a generated district, one new member cost 359 handovers among 500
   villages. Should the number of handovers count in who gets a split cooperative?
2. **Exit code 5 can refuse a limit that's easy to meet.** That same run with `--max-changes 1` is refused,
   and names 1,025 changes. With Ama listed first it succeeds. The message doesn't say which cooperative
   or village is the cause.
3. **An impossible hold still gives exit code 0, and a saved sheet.** Save the example's plan, move Yaw
   Boateng's depot to Surano, and run from that plan with `--hold Boako`. Boako goes to Ama Owusu, and only
   standard error says that it was held. Someone who reads just the report won't know that a debt is at
   risk. This is the first open question in NOTES.md.
4. **Two holds can keep a run of 49 villages going for minutes, or longer.** Take a 7 by 7 grid of roads
   with depots at the top corners, and give each officer their own side. Swap the officers of the bottom
   corners, and hold both. There was no answer in 120 s, though either hold alone takes 0.1 s. Two
   cooperatives that cross in that way do the same. Both runs warn that they may take very long.
5. **Without `--cooperatives`, a misspelling splits a cooperative with no warning.** In the example,
   `Nkabon` for `Nkabom` is taken as a second cooperative, which is free to go to another officer. So
   `Farmers' Union` and `Farmers’ Union`, which differ only in the apostrophe, are two as well.
