# docktrips

Simulates a bike-share system. Stations report undocks and returns, and several reconcilers pair the
reports into trips, charge a fee when a return is missing at the deadline, and reverse it once when
the return turns up. The network loses, delays and repeats messages, and nodes crash and restart
with only what they saved. Each run is audited against the rides that really happened.

## Running it
Build it with `stet release -o out/docktrips`. Then:

    out/docktrips run scenarios/late-return.txt --deadline 90m --fee 25
    out/docktrips run scenarios/late-return.txt --trace story
    out/docktrips generate --rides 200 | out/docktrips sweep - --runs 100 --loss 50 --crashes 20

`run` prints the trips, the balances and the audit's verdict. `--trace story` also shows rides,
faults, rebuilt trips and fees as they happen, and `--trace all` adds every message and save. `sweep`
tries many seeds, and names the first that breaks a rule. `generate` makes up a scenario. The same
file, options and `--seed` replay a run exactly. Each command's `--help` lists its options. The exit
code is 0 if every rule held, 1 if one broke, and 2 for bad input or a file that can't be used.

A scenario has these lines, in any order. `#` starts a comment. A time is H:MM or H:MM:SS from the
start, and a node is a station that some ride names, or a reconciler: r1, r2 and so on.

    ride ann b1 harbor 0:00 market 0:15   # rider, bicycle, where and when it's taken and returned
    ride bob b1 market 0:30               # never returned
    offline market 0:10 3:00              # none of its messages get in or out
    cut r1 r2 1:00 4:00                   # no message gets between these two
    crash r3 2:00 2:30                    # it stops, and restarts from its disk

With three reconcilers, 100,000 rides take about 5 seconds and 650 MB, and a million about 95
seconds and 9 GB.

## How the nodes agree
There's no leader. A reconciler keeps a log of facts: reports, charges and reversals. It saves each
before it acknowledges it or passes it on, and resends its log to each peer until that's acknowledged,
as stations do with theirs. Trips and balances depend only on the set of facts, so reconcilers agree
once each has heard from the rest. A charge or a reversal is named by its trip, so if several
reconcilers make one, they've made the same fact, and it counts once.

The nodes' rules are in src/station.stet and src/reconciler.stet, and the modules that those import.
They do no I/O: each event returns what to save and what to send. NOTES.md has the rules that must
hold, and what was decided where the spec is silent.

## What's checked
Proved, for any reports in any order:
- A bicycle's trips never overlap. Each undock has a trip, which is paired with a return exactly when
  that's the next report in time for the bicycle.
- A reconciler's ledger has at most one charge and one reversal for a trip, and no reversal without
  its charge. A rider's balance is the fee times their charges that aren't reversed, so it's never
  negative.
- The fee rule says to charge exactly when an uncharged trip has no return and is past its deadline,
  and to reverse exactly when a charged trip has a return. That a reconciler asks it at the right
  times, and does as it says, is only tested.
- Two ledgers with the same facts and fee have the same trips for each bicycle and the same balance
  for each rider. That every fact reaches every reconciler is only tested.
- When a reconciler takes in a batch, each fact is in its log already or is among that step's saves.
  That saves come before sends, and that a restart restores them, is only tested.

Audited on every run, and tested with random rides, faults and seeds: no fee is early, repeated or
charged by a reconciler that has the return, and once the network settles every reconciler has the
real trips, the right balances and the same charges and reversals.

Only tested: replay, reading scenarios, the simulator, the audit itself and what's printed.
