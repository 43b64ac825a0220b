# docktrips

Simulates a bike-share system. Stations report undocks and returns, and several reconcilers pair the
reports into trips, charge a fee when a return is missing at the deadline, and reverse it once when
the return turns up. Staff may waive a fee. The network loses, delays and repeats messages, and nodes
crash and restart with only what they saved. Each run is audited against the rides that really happened.

## Running it
Build it with `stet release -o out/docktrips`. Then:

    out/docktrips run scenarios/late-return.txt --deadline 90m --fee 25
    out/docktrips run scenarios/late-return.txt --trace story
    out/docktrips fees scenarios/late-return.txt --hold 1h
    out/docktrips generate --rides 200 | out/docktrips sweep - --runs 100 --loss 50 --crashes 20

`run` prints the trips, the balances and the audit's verdict. `--trace story` also shows rides, faults,
rebuilt trips, holds, fees and waivers as they happen, and `--trace all` adds every message and save.
`sweep` tries many seeds, and names the first that breaks a rule. `generate` makes up a scenario. The
same lines in any order, with the same options and `--seed`, replay a run exactly. Each command's `--help`
lists its options. The exit code is 0 if every rule held, 1 if one broke, and 2 for bad input, a file that
can't be read or output that can't be written. If its reader stops early, as `head` does, it
exits quietly with 141.

Random crashes fall between the first undock and the last trip's deadline. Messages are lost and repeated
until an hour after the scenario's last time, or after that deadline plus any hold if that's later.

`--hold TIME` makes a reconciler check that an overdue bicycle is missing. A trip's hold begins at its
deadline and lasts that long. The fee is charged on one of two grounds:
1. Word from every station, given after the deadline, shows that the bicycle wasn't back by then.
2. The hold has ended, and word given since by more than half of the reconcilers shows no return.

`fees` makes the same run as `run`, and lists each trip that was ever charged, to help choose a hold.
Its `ride` column is `lost`, `late` or `in-time`. Its `hold` column is `during` if any reconciler saved
the fee by the hold's end, `after` if none did, or `-` without a hold.

A scenario has these lines, in any order. `#` starts a comment. A time is H:MM or H:MM:SS from the
start, and a node is a station that some ride names, or a reconciler: r1, r2 and so on.

    ride ann b1 harbor 0:00 market 0:15   # rider, bicycle, where and when it's taken and returned
    ride bob b1 market 0:30               # never returned
    offline market 0:10 3:00              # none of its messages get in or out
    cut r1 r2 1:00 4:00                   # no message gets between these two
    crash r3 2:00 2:30                    # it stops, and restarts from its disk
    waive b1 0:30 r2 6:00                 # at r2 at 6:00, staff waive the fee for b1's 0:30 trip

A waiver is kept even if its reconciler is down, and can't be entered before its trip begins. It gives
the rider that trip's fee back, once it's charged, and `run` then shows the fee as `waived`. A fee is
only given back once, so a second waiver does nothing, and nor does one for a bicycle that comes back:
that fee shows as `reversed`, or `-` if it was never charged. `fees` still lists a waived trip. If the
scenario has a `waive` line, it adds the number and total of the fees that `run` shows as `waived`.

With three reconcilers, 100,000 rides take 7 to 10 seconds and 700 MB, and a million just over a minute
and up to 7 GB, even if one is down all day. Every resend and restart is simulated, so long faults, long
delays and many crashes add to that. A reconciler that's down for a thousand years takes a minute, and 30
rides with `--reconcilers 100 --delay 24h` take about as long, and 6.5 GB. With `--loss 100`, stations
resend until the network settles, so a deadline or hold of a thousand years takes half a minute for each.

With a hold, 100,000 rides at 300 stations take 10 to 15 seconds. A hold costs nothing while no fee is
held, but each overdue trip may take a message to every station. So if those rides are spread over a
year and a half, `--deadline 30m` makes it 50 seconds, and a shorter one more. A fee that's held for a
century takes a minute.

With two waivers for every ride, 100,000 rides take about 10 seconds and 1 GB.

## How the nodes agree
There's no leader. A reconciler keeps a log of facts: reports, charges, reversals and waivers. It
saves each before it acknowledges it or passes it on, and resends its log to each peer until that's
acknowledged, as stations do with theirs. Each message has all that isn't acknowledged, so a reconciler
catches up in one step however far behind it is.

Trips and balances depend only on the set of facts, so reconcilers agree once each has heard from the
rest. A charge, a reversal or a waiver is named by its trip, so if several reconcilers make one, they've
made the same fact, and it counts once.

While a reconciler holds a fee, it asks the stations that it lacks word from, and tells its peers all
the word that it has, its own included. Word comes with every fact that its speaker had and the
receiver may lack. So it can be passed on, and one word serves for every trip. Word isn't saved: a
reconciler that restarts asks again.

The nodes' rules are in src/rules/, and the audit is in src/audit/.
They do no I/O: each event returns what to save and what to send, and src/machine.stet makes the
saves before it lets the sends out. NOTES.md has the rules that must hold, and what was decided where
the spec is silent.

## What's checked
**Proved of a whole run** (src/simulation.stet, src/cluster.stet), for any rides, faults and seed, and
with a crash between any two saves or sends:
- If the run ends, every reconciler has every ride's undock and return and every waiver, and all of
  them have the same trips and balances. Each trip with no return has been charged, and each charged
  trip with a return has been reversed.
- A reconciler only acknowledges facts that are on its disk, and only to their sender. A station only
  stops resending a report once it's on some reconciler's disk, and a reconciler only stops resending
  a fact to a peer once it's on that peer's disk.
- A message's facts run to the end of its sender's log, however long that is. A reconciler's message
  also leaves out nothing earlier that its receiver lacks.
- A node that restarts has each fact that it saved, in its old place in the log, and so all that it
  ever acknowledged. The simulated disk never loses or damages a record.

**Proved of a reconciler's trips and accounts** (src/rules/ledger.stet), for any facts in any order:
- A bicycle's trips never overlap. One whose return is missing is over by the next undock.
- Each undock has a trip, which is paired with a return exactly when that's the next report in time
  for the bicycle. So a ride gets its own return once that's known, unless another report falls inside
  the ride. Until then, it may be paired with a later ride's return. Fees and the printed trips both
  go by this pairing.
- A trip has at most one charge and one reversal. There's no reversal without its charge, and no
  charge without its undock.
- A rider's balance is the fee times their charges that aren't reversed or waived, so it's never
  negative. A waiver counts whether it came before or after the charge.
- Saving a waiver changes no trip, and nobody else's balance. It takes one fee off its rider's balance
  if they owe that trip's fee just then. Its messages can still hold up a report, and so get another
  rider charged for a while. That their final balance is right is only audited.
- Two reconcilers with the same facts and fee have the same trips and balances.

**Proved of fees** (src/rules/fees.stet, src/rules/reconciler.stet), going by what the reconciler knows:
- Whenever it has handled an event, a restart included, it has charged every overdue trip, unless
  there's a hold and it has no ground yet. It has also reversed every charged trip that has a return.
- Without a hold, if it has a trip's undock and the return only arrives after the deadline, it still
  charges the fee, and then reverses it. This doesn't cover a return that arrives with its undock or
  before it, so a late ride may never be charged.
- It only decides to charge a trip that's past its deadline with no return, and with a hold only on
  one of the two grounds. It only decides to reverse a charged trip that has a return. It copies its
  peers' charges and reversals without judging them.
- It asks to be woken no later than a microsecond after a fee falls due, and keeps asking to be woken
  for as long as it holds one.

**Proved of a hold** (src/cluster.stet), whatever is lost, late or down:
- A reconciler that has a node's word, directly or passed on, has saved every fact that the node had
  saved before it spoke.
- If a return was on its station's disk by the deadline, a reconciler that lacks it has no ground to
  charge during the hold. Nor has it one afterwards, if more than half of the reconcilers had saved the
  return when the hold ended. The whole rule, that such a rider isn't charged, is only audited. So is
  how soon a held fee is charged.

**Where the proofs stop.** These are only audited or tested:
- That a run ends, and doesn't panic. The proofs rely on two checks that stop the program if they
  fail: that no node's time runs backwards, and that in the end every node is up with nothing to do.
- That the simulator wakes each node when it asks, and enters each report and waiver at its time.
- That a run has no trips or waivers but the scenario's, and uses the fee, deadline and hold that you gave.

**Audited on every run,** against the real rides, and tested with random rides, faults and seeds:
- No fee is early or repeated, and none is reversed while the bicycle is still out. The first
  reconciler to save a fee doesn't have the return. The rest may be copying it, so that's not asked of them.
- No reversal is late or skipped, and nor is a fee without a hold. At the end of each instant, a
  reconciler that's up has saved all those that its own saved reports call for.
- With a hold, the first reconciler to save a fee has a ground, going by the word that really reached
  it. A ride that was in time isn't charged during the hold, nor afterwards if more than half of the
  reconcilers had its return when the hold ended.
- With a hold, and only if `--loss`, `--delay` and `--crashes` are all zero, no reconciler holds a fee
  for 30 minutes while it could have a ground.
- No reconciler saves a waiver twice, or before staff have entered it.
- Once the network settles, every reconciler has the real trips and no others, every waiver, the right
  balances and the same charges and reversals.

**Only tested:**
- That a reconciler doesn't decide to charge a ride that it first heard of from a node that had its
  return. The proofs above cover what's sent and what's decided, but don't join the two.
- That with nothing lost, down or cut, every reconciler has each report within ten times `--delay`.
- Replay, and that the order of a scenario's lines changes nothing.
- That the simulator's faults happen as described, when random crashes fall and when the network settles.
- Reading scenarios and options, the audit itself, exit codes, speed, and how trips, balances, fees,
  waivers and traces are printed.
