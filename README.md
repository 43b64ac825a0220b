# docktrips

docktrips simulates the computers behind a bike-share system, to show who would be charged when they
fail. Stations report each bicycle that's taken or returned. The reports go to *reconcilers*, which
are servers that pair them into trips and keep riders' accounts. A reconciler charges a fee if it knows
of no return by a deadline, and reverses the fee once if the return turns up. There's no leader:
reconcilers agree by telling each other all that they know.

The simulated network loses, delays and repeats messages. Stations and reconcilers, together called
nodes, crash and restart with only what they saved. Each run is audited against the real rides.

## Running a scenario
A scenario is a file that says what really happens. These are the lines of scenarios/late-return.txt:

```
ride ann b1 harbor 0:00 market 0:15
ride bob b1 market 0:30 pier 0:50
ride cy b2 pier 0:20 market 0:40
ride dee b3 harbor 1:00
offline market 0:10 3:00
crash r2 2:00 2:30
```

Build the program with `stet release -o out/docktrips`, and run it:

```
$ out/docktrips run scenarios/late-return.txt
bike  rider  from    undocked  to      returned  fee
b1    ann    harbor   0:00:00  market   0:15:00  -
b1    bob    market   0:30:00  pier     0:50:00  -
b2    cy     pier     0:20:00  market   0:40:00  reversed
b3    dee    harbor   1:00:00  -              -  charged

rider    owes
ann      0.00
bob      0.00
cy       0.00
dee    100.00

Messages: 169 sent, 66 lost, 12 repeated. Crashes: 3.
Every reconciler agrees, and every rule held.
```

Cy was back in time, but the market station was offline until after the two-hour deadline, so Cy was
charged and then refunded. Dee never came back, and owes the fee. Two of the crashes were added at
random, and the same `--seed` replays the same run. Add `--trace story` to watch it unfold.

There are three other commands. `fees` makes the same run, and lists every trip that was ever charged.
`sweep` tries many seeds, and names the first that breaks a rule. `generate` makes up a scenario. Each
command's `--help` lists its options, such as the deadline, the fee and how bad the network is. The exit
code is 0 if every rule held, 1 if one broke, and 2 for bad input or a failure to read or write.

## Writing a scenario
The lines may come in any order, and `#` starts a comment. A time is H:MM or H:MM:SS from the start. A
node is a station that some ride names, or one of the reconcilers r1, r2 and so on.

```
ride ann b1 harbor 0:00 market 0:15   # Ann takes b1 from harbor, and returns it to market.
ride bob b1 market 0:30               # Bob never returns it.
offline market 0:10 3:00              # No message gets in or out of this node.
cut r1 r2 1:00 4:00                   # No message gets between these two.
crash r3 2:00 2:30                    # This node stops, and then restarts.
waive b1 0:30 r2 6:00                 # At r2 at 6:00, staff waive the fee for b1's 0:30 trip.
```

A waiver gives the rider that trip's fee back once it's charged, and `run` shows the fee as `waived`.

## Holding a fee
A *hold* makes a reconciler check that a bicycle is really missing before it charges. It begins at the
trip's deadline, and lasts as long as `--hold` says. The reconciler checks by gathering *word*, which is
a node's statement of all that it knew at some time. It then charges only on one of two grounds:

1. Word from every station, given after the deadline, shows that the bicycle wasn't back by then.
2. The hold has ended, and word given since by more than half of the reconcilers shows no return.

Use `fees` to choose a hold. In the example, it lists Cy as `in-time`, but with `--hold 2h` it lists only
Dee. Its `hold` column says whether a fee was first charged `during` the hold or `after` it.

## What may surprise you
- The count of `lost` messages includes repeated copies, so it can be more than `sent`.
- Names are compared exactly, invisible characters included. Two that look alike may be two bicycles.
- If most reconcilers come back together after a hold has ended, their word to each other is a ground.
  So they may charge riders who were in time, until the returns reach them and the fees are reversed.

## Time and memory
With three reconcilers, 100,000 rides take about 10 seconds and up to 1 GB. A million take about a minute
and up to 7 GB. Every resend and restart is simulated, so long faults, long delays, many crashes and
many held fees add to that. For instance, 30 rides with `--reconcilers 100 --delay 24h` take about a
minute and 6.5 GB, and a run with several options near their limits may not fit in memory.

## What is proved
These hold for any rides, faults and seed, even with a crash between any two saves or sends. They assume
that a disk never loses or damages a record. They also rely on two things that every run checks, and stops
if they fail: that time never runs backwards, and that in the end every node is up with nothing to do.

- If a run ends, every reconciler has every report and waiver, and all have the same trips and balances.
  Each trip with no return has been charged, and each charged trip with a return has been reversed.
- A node resends a report until it's on a reconciler's disk, and still has all that it saved after a
  restart. A message with reports in it keeps none of its sender's newer ones back.
- A bicycle's trips never overlap. A trip is paired with a return exactly when that's the next known
  report for its bicycle.
- A trip is charged at most once and reversed at most once, and only reversed if it was charged. A
  rider's balance is the fee times their charges that aren't reversed or waived.
- Saving a waiver changes no trip, and nobody else's balance.
- A reconciler only decides to charge a trip that's past its deadline with no known return, and with a
  hold only on one of the two grounds. It only decides to reverse a fee whose trip has a return. It
  copies other reconcilers' fees and reversals without judging them.
- After each event, a reconciler has made every such charge and reversal, and it asks to be woken as
  soon as the next deadline has passed.
- If a return was on its station's disk by the deadline, a reconciler that lacks it has no ground to
  charge during the hold. Nor has it one afterwards, if most reconcilers had the return when the hold ended.

## What is only tested
The audit checks these on every run, and tests try them with random rides, faults and seeds:

- The final trips are the real rides and no others, and each balance is right for the fee, the
  deadline and the waivers that you gave.
- No fee comes early, and none is reversed while the bicycle is still out. No reversal comes late, and
  nor does a fee without a hold.
- A rider who was in time isn't charged during a hold, nor afterwards if most reconcilers had the return
  when it ended. The proof above covers the grounds, but not this whole rule.
- When `--loss`, `--delay` and `--crashes` are all zero, a held fee is charged within 30 minutes of when
  a ground can be had.

Tests alone check that a run ends without a panic, that it replays exactly, and that the simulator keeps
time and causes faults as described. They also check how soon reports get round, and that a reconciler
that's catching up doesn't charge for a ride whose return its source had. Reading scenarios and
options, printing, speed and the audit itself are only tested too.

## Where things are
The nodes' rules are in src/rules/, starting from station.stet and reconciler.stet, and they do no input
or output. The audit is in src/audit/, and has to stay apart from them. The rest of src/ is the simulator
and the command line. NOTES.md has the rules that must always hold, and the finer points of behavior.
