# Reviews

## 2027-01-06, after waivers were added
**No bug was found.**

### What was tried
- 20,000 random scenarios through `run --trace story` and `fees`, with many tied times, 1 to 7
  reconcilers, up to 30 faults, holds, repeated waivers and up to 100% loss. A separate model checked
  the tables, the balances, `Waived:` and who saved what and when. Neither it nor the audit objected.
- Each way to refuse a `waive` line, a waiver as its reconciler crashes, a return at the deadline and
  a second later, a wrong pairing that reverses a fee, odd option values, and replay.
- An empty scenario, a repeated ride, names that are keywords or aren't ASCII, CR LF, a byte-order
  mark, a file cut short, a link, a pipe, `run`'s own output as input, and output to a full disk.
- A million rides (105 s, 6 GB), 200,000 waivers, a million crashes, 100 reconcilers, and a hold while
  a station is offline for a year. Every rule held.

### For the owner to decide
None of these breaks a written rule, but each could hurt a user. The first two can mislead someone
who's choosing a hold. QUIET stands for `--loss 0 --repeat 0 --delay 0s --crashes 0`.

1. **One late waiver can hide most of the wrong fees.** Take `generate --rides 6000 --bikes 200
   --outages 0`, and add `ride zed bz s1 0:00`. `fees --deadline 45m --crashes 20` counts 472 fees for
   rides that were in time. Add `waive bz 0:00 r1 720:00`, and it counts 36. Seeds 2 and 3 give 379
   against 27, and 366 against 20. The story shows the 20 crashes spread over the month, with only one
   during the rides. NOTES.md says that a waiver may change how chance falls, but this is no change of
   luck. Should a waiver's time stretch the span of the random crashes?
2. **A very busy city charges riders who were in time, with nothing down.** On `generate --rides 100000
   --bikes 20000 --riders 20000 --stations 2000 --outages 0`, which peaks at 36,000 rides an hour,
   `fees --crashes 0` counts 52,720 such fees. For 51,240 of them, the bicycle was back about 80 minutes
   or more before the deadline. With 3,000 bicycles and 300 stations it counts 40, but 11,879 with
   `--delay 5m --loss 0 --repeat 0`. All are reversed, and `--hold 1h` prevents them in the first city.
   Neither README.md nor NOTES.md says that reconcilers can fall hours behind. Should they keep up?
3. **My waiver can get another rider charged, even with no chance involved.** With QUIET and
   `--reconcilers 2`, Ann is charged, and then refunded, only if the last line is there. NOTES.md
   allows it, since her final balance is the same.

       ride ann b1 h 0:00 m 1:59
       ride bob b2 h 0:10
       cut r1 r2 1:00 1:58
       waive b2 0:10 r2 1:30

4. **A ride line that loses its return is read as a lost bicycle, with no warning.** In
   `ride ann b1 h 0:00 #2 0:15`, the station `#2` starts a comment, so Ann owes 100.00. A file that's cut
   short just after a ride's first time does the same.
5. **A waiver drops out of the totals if the stolen bicycle turns up.** `ride ann b1 h 0:00 m 5:00` with
   `waive b1 0:00 r2 3:00` gives `Waived: 0 (0.00).`, though it was the waiver that gave the fee back.
   This is the first open question in NOTES.md.
6. **One fault still gets a rider who was in time charged, and later refunded.** Without a hold,
   `ride ann b1 h 0:00 m 0:10` with `offline r2 0:05 6:00` does it. With `--hold 1h`, so does
   `ride ann b1 h 0:00 m 0:20` with `offline m 0:15 6:00`. Both were run with QUIET, and both are as the
   ticket for holds asks.
7. **Some allowed runs are costly,** as README.md warns. With a hold, 100,000 rides take 145 s at
   20,000 stations, and 60 s at 300 stations with `--crashes 200`. Thirty rides with
   `--reconcilers 100 --delay 24h` take 51 s and 6.5 GB.

## 2027-01-06, a second look
**Two bugs were found.** Both are about who gets charged without a hold. In both, each wrong fee is
reversed, and the final trips and balances are right. QUIET is as above.

### Bugs
1. **A reconciler that's catching up charges riders who were in time, while it talks to peers that have
   their returns.** This makes 256 rides of 20 minutes, which r3 sleeps through:

       (seq 256 | sed 's/.*/ride p& b& h 0:00 m 0:20/'; echo 'crash r3 0:00 5:00') | docktrips fees -

   - The right answer is no fees. Every reconciler that was up had each return long before its deadline.
     r3 had no undock, and only hears of the rides from peers that have their returns too. NOTES.md lets
     a restarted reconciler charge such a ride only "until they next talk".
   - The program prints `Fees: 256 (0 lost, 0 late, 256 in time).`, and says that every rule held. With
     128 rides it charges none, and with 129 it charges 2. It's the same with QUIET.
   - On `generate --rides 6000 --bikes 200 --outages 0`, `fees` counts 2 rides that were in time. Add
     `crash r3 0:00 48:00`, and it counts 3,733. r3 charges them over 34 minutes, and 3,171 of them after
     it has had facts from both peers and both have had its ack. Seeds 2 and 3 give 3,719 and 3,777.
   - The owner has accepted that a reconciler "goes by what it knows, and waits for no other". But that
     answer had talking put a fee right, and here talking brings it on. `--hold 1h` prevents these fees.
2. **The order of a scenario's lines decides who is charged, in a way that no seed does.** Run `fees` on
   this with QUIET and `--reconcilers 2`, and again with the two rides swapped:

       ride ann b1 h 0:00 m 0:20
       ride bob b2 h 0:00 p 0:20
       cut r1 r2 0:00 5:00

   - The right answer is the same table both times, since QUIET leaves nothing to chance. NOTES.md says
     that the order of the lines "only changes how chance falls, as another seed would".
   - The program charges just Ann on each of seeds 1 to 1,000. Swapped, it charges just Bob on each.
   - It can change the total, too. Take the first bug's rides with `seq 100`, no crash, and
     `cut r1 r2 0:00 5:00` and `cut r1 r3 0:00 5:00`. Add `ride x bx h 0:00 p 0:20` and
     `ride y by h 0:00 q 0:20`. With QUIET, there are 2 fees if those two rides come first, and 101 if
     they come last. Twelve shuffles of a 6,000-ride day with one crash only gave 315 or 316.

Both tickets ask that earlier runs print what they did, seed for seed. Mending either bug in the code
would change some of those runs.

### What was tried
- 6,000 random scenarios with up to 25 reconcilers, up to 95% of the links cut, nodes that go down again
  and again, and deadlines and holds a microsecond either side of a tie. The audit never objected.
- The same scenarios on the builds from before waivers and, without a hold, from before holds. The output
  and traces were the same, byte for byte. On 1,500 of them, `sweep`'s totals were the sums of its runs,
  with negative and wrapping seeds too, and `--trace` changed no result.
- Reordered lines, a reconciler that's down for the whole day, invisible characters in names, escape
  codes in errors, a folder as the file, closed input and output, and more ways to write a fee or a time.
- Holds on 100,000 rides at 300 stations, with half of the stations offline, seven reconcilers or short
  deadlines. Every rule held.

### For the owner to decide
The numbers go on from the last review's.

8. **A short scenario can make a bad network look harmless.** The network settles an hour after the
   scenario's last time, which may be before any deadline. So `ride ann b1 h 0:00 m 0:20` with `--loss 90`
   is charged on none of 300 seeds. Add `ride bob b2 h 9:00 m 9:20`, and Ann is charged on 67. Likewise,
   `ride ann b1 h 0:00` with `--hold 1h --loss 100 --crashes 1000` meets no loss or crash during its
   hold. Should random faults last until every deadline and hold has passed?
9. **A held fee can come much later than 30 minutes while its station looks for a reconciler.** Take
   `ride ann b1 h 0:00`, with `crash rN 0:00 9:00` for r1 to r49, and QUIET, `--reconcilers 100` and
   `--hold 1h`. The station and 51 reconcilers are up throughout, but the 2:00 fee is charged at 3:52:30.
   NOTES.md allows it, since the undock is only at its station. The ticket for holds doesn't name that case.
10. **An invisible character makes a second bicycle or rider, with no warning.** Write
    `ride ann b1 h 0:00 m 1:00` and `ride bob b1 h 0:10 m 0:50`, with a zero-width or no-break space after
    Bob's `b1`. It's accepted, and the table seems to show overlapping trips on one bicycle.
11. **More messages can be lost than sent.** `ride ann b1 h 0:00 m 0:20` with `crash r2 0:00 48:00` prints
    `1192 sent, 1272 lost, 106 repeated`. No page says that `lost` counts repeated copies too.
12. **A short deadline misses the ticket's "well under a minute" for holds,** as README.md warns. On
    `generate --rides 100000 --stations 300`, `fees --hold 1h --deadline 15m` took 93 s, with three other
    runs beside it for the first 20 s.
