# Reviews

## 2027-01-06, after waivers were added
**No bug was found.**

### What was tried
- 20,000 random scenarios through `run --trace story` and `fees`, with many tied times, 1 to 7
  reconcilers, up to 30 faults, holds, repeated waivers and up to 100% loss. A separate model checked
  the tables, the balances, `Waived:` and who saved what and when. Neither it nor the audit objected.
- Each way to refuse a `waive` line, a waiver as its reconciler crashes, a return at the deadline and
  a second later, a wrong pairing that reverses a fee, odd option values, and replay.
- An empty scenario, a repeated ride, names that are keywords or aren't ASCII, CR LF, a byte-order
  mark, a file cut short, a link, a pipe, `run`'s own output as input, and output to a full disk.
- A million rides (105 s, 6 GB), 200,000 waivers, a million crashes, 100 reconcilers, and a hold while
  a station is offline for a year. Every rule held.

### For the owner to decide
None of these breaks a written rule, but each could hurt a user. The first two can mislead someone
who's choosing a hold. QUIET stands for `--loss 0 --repeat 0 --delay 0s --crashes 0`.

1. **One late waiver can hide most of the wrong fees.** Take `generate --rides 6000 --bikes 200
   --outages 0`, and add `ride zed bz s1 0:00`. `fees --deadline 45m --crashes 20` counts 472 fees for
   rides that were in time. Add `waive bz 0:00 r1 720:00`, and it counts 36. Seeds 2 and 3 give 379
   against 27, and 366 against 20. The story shows the 20 crashes spread over the month, with only one
   during the rides. NOTES.md says that a waiver may change how chance falls, but this is no change of
   luck. Should a waiver's time stretch the span of the random crashes?
2. **A very busy city charges riders who were in time, with nothing down.** On `generate --rides 100000
   --bikes 20000 --riders 20000 --stations 2000 --outages 0`, which peaks at 36,000 rides an hour,
   `fees --crashes 0` counts 52,720 such fees. For 51,240 of them, the bicycle was back about 80 minutes
   or more before the deadline. With 3,000 bicycles and 300 stations it counts 40, but 11,879 with
   `--delay 5m --loss 0 --repeat 0`. All are reversed, and `--hold 1h` prevents them in the first city.
   Neither README.md nor NOTES.md says that reconcilers can fall hours behind. Should they keep up?
3. **My waiver can get another rider charged, even with no chance involved.** With QUIET and
   `--reconcilers 2`, Ann is charged, and then refunded, only if the last line is there. NOTES.md
   allows it, since her final balance is the same.

       ride ann b1 h 0:00 m 1:59
       ride bob b2 h 0:10
       cut r1 r2 1:00 1:58
       waive b2 0:10 r2 1:30

4. **A ride line that loses its return is read as a lost bicycle, with no warning.** In
   `ride ann b1 h 0:00 #2 0:15`, the station `#2` starts a comment, so Ann owes 100.00. A file that's cut
   short just after a ride's first time does the same.
5. **A waiver drops out of the totals if the stolen bicycle turns up.** `ride ann b1 h 0:00 m 5:00` with
   `waive b1 0:00 r2 3:00` gives `Waived: 0 (0.00).`, though it was the waiver that gave the fee back.
   This is the first open question in NOTES.md.
6. **One fault still gets a rider who was in time charged, and later refunded.** Without a hold,
   `ride ann b1 h 0:00 m 0:10` with `offline r2 0:05 6:00` does it. With `--hold 1h`, so does
   `ride ann b1 h 0:00 m 0:20` with `offline m 0:15 6:00`. Both were run with QUIET, and both are as the
   ticket for holds asks.
7. **Some allowed runs are costly,** as README.md warns. With a hold, 100,000 rides take 145 s at
   20,000 stations, and 60 s at 300 stations with `--crashes 200`. Thirty rides with
   `--reconcilers 100 --delay 24h` take 51 s and 6.5 GB.
