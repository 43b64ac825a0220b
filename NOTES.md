# Notes

## Rules that must always hold
1. No two riders have the same bicycle at the same time: its trips never overlap.
2. My trip ends up with my own return, however late, often or out of order the reports come.
3. I'm charged only if my deadline has passed with no return known, and at most once for a trip. A
   reconciler that's up and has my undock is never late with a reversal, or, without a hold, with the fee.
4. When my missing return turns up, I get the fee back exactly once. I never get back a fee that I
   wasn't charged.
5. No report is lost: a station resends it until a reconciler has saved it. With nothing lost, down or
   cut, every reconciler has it within ten times `--delay` of its timestamp, however many rides there are.
6. If a reconciler first hears of my undock from a station or peer that had my return when it sent that
   message, that reconciler doesn't decide to charge me, however long the backlog. It may still copy a
   peer's fee, and a crash partway through saving is excused.
7. Every run ends, and every reconciler then shows the same trips and balances.
8. The same lines in any order, with the same options and seed, print the same, traces included. Only a
   refusal's message may differ.
9. With a hold, a reconciler only decides to charge me on one of README.md's two grounds. For the second,
   it counts itself, and has all that the others knew of my bicycle. If I'm back by the deadline, I'm
   never charged during the hold, whatever is lost, late or down, nor afterwards if more than half of the
   reconcilers had my return when it ended. A hold changes no final trip or balance. With no random loss,
   delay or crashes, a held fee is charged within 30 minutes of when a ground can be had. That takes a
   reconciler that has the undock, and either every station or more than half of the reconcilers, which
   stay up and in touch. Messages may go by way of reconcilers that are up, but not by way of stations.
10. My waiver is never lost, whatever is down or cut off: in the end every reconciler has it. It changes
    no trip's stations or times, and nobody else's final balance.

## Other rules
### Fees
- There are no fares. A balance is the fees that were charged and haven't been reversed or waived.
- The deadline counts from the undock's timestamp. A return that's known at the deadline itself is in
  time, and the fee is charged, or its hold begins, a microsecond later. If a reconciler learns of an
  undock and its return together, there's no fee however long the ride was.
- Every reconciler has the same deadline and fee for the whole run, and all clocks agree.
- Without a hold, each reconciler goes by what it knows, and waits for no other. One that's cut off,
  or just restarted, charges for an overdue undock that it already had, even if another has the return.
- A fee is reversed when the return arrives, even if the rider really was late. If a wrong pairing
  reversed it, it isn't charged again.
- The next rider's undock ends a trip, but isn't its return, so its fee still falls due.
- Facts may reach a reconciler in any order. A fee also tells it of the trip's undock, and a reversal
  of the fee.
- **Holds.** Each reconciler holds a fee for itself, unless it already has a ground, and the story shows
  it begin again after a restart, since word isn't saved. If it learns of the return first, it doesn't
  charge, whatever time the return shows, though it still copies a peer's fee and then reverses it. It
  asks for word at most every 5 minutes, and passes news on after 10 seconds, so a fee may come some
  minutes after a hold ends. A station's word brings all its reports that the reconciler may lack, even
  acknowledged ones. A hold's last instant is part of it, and word for the second ground has to be given
  after that, so with `--hold 0s` every fee is `after`.
- **Waivers.** Staff write a waiver straight to a reconciler's disk, so the story shows it saved at once,
  even if that reconciler is down. It can't be entered before its trip begins. One that comes before its
  fee waits, and gives the fee back in the moment that it's charged. A fee is only given back once, so a
  second waiver does nothing. Nor in the end does one for a bicycle that comes back: that fee shows as
  `reversed`, or `-` if it was never charged. A waiver tells a reconciler of neither the undock nor the
  fee, so it's never the reason for a fee or a rebuilt trip. But its messages share the network, so adding
  one may change how chance falls, when reports arrive, and which fees are charged and then reversed.

### Scenarios
- Of one bicycle's reports at the same instant, a return comes before an undock. So a ride has to
  last at least a second.
- A scenario is refused if a bicycle is taken while it's still out, which includes any ride after one
  that's never returned. A bicycle may be taken from another station than it was returned to.
- A scenario is UTF-8, and is refused if a line is ended by anything but LF or CR LF.
- Names are single words. A station can't be named r and a number.
- A fault is in force from its first time until just before its second.
- The limits are 100 reconcilers, a fee of 1,000,000, a delay of 24 hours, 8,760,000 hours for a time,
  the deadline or the hold, and a million for `--crashes` and each of `generate`'s counts.

### The simulation
- A dock writes its report straight to its station's disk, so no ride is lost while the station is down.
- Stations take their first reconciler in the order of their names: r1, then r2, and so on round. Names
  sort by their bytes, as bicycles' do, so s10 comes before s2.
- A sender waits 30 seconds for an ack, and twice as long after each resend, up to 5 minutes. A
  station sends each resend to the next reconciler. Each message has all that isn't acknowledged.
- **Random crashes** begin between the first undock and the last trip's deadline, even if that trip is
  returned. With no rides there are none, though a `crash` line still happens. Each lasts up to 35
  minutes, and may stop a node between any two of its saves and sends. Crashes that overlap or meet on
  one node count as one.
- The network settles an hour after the later of the scenario's last time, which may be a waiver's, and
  the last trip's deadline plus any hold, even if that trip is returned. From then on messages are still
  delayed, but none is lost or repeated, and no node crashes. The run ends when nothing is left to do.

### Output
- `--trace story` shows rides, faults, rebuilt trips, holds, fees and waivers. `--trace all` adds every
  message and save.
- `fees` calls each ride `lost`, `late` or `in-time`, and its `hold` column is `-` without a hold. It lists
  a waived trip too. If the scenario has a `waive` line, it adds the number and total of the fees that
  `run` shows as `waived`.
- If its reader stops early, as `head` does, any command exits quietly with 141.
