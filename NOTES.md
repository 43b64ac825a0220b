# Notes

## Open questions about the spec
- **Do rides cost anything?** The spec names one charge, the missing-return fee. So there are no
  fares, and a balance is the fees that were charged and haven't been reversed.
- **Who has to know of a return by the deadline?** Each reconciler goes by what it knows, and waits
  for no other. One that's cut off, or just restarted, may charge for a ride whose return another
  already has. That fee is reversed when they next talk.
- **Is the fee reversed if the rider really was late?** Yes. The spec reverses it when the missing
  return arrives, whatever time the return shows.
- **Does the next rider's undock count as a return?** No. It ends the earlier trip, so that the two
  don't overlap, but that trip's return is still missing and its fee still falls due.
- **Is a fee charged again if a wrong pairing reversed it?** No. Any later return of the bicycle
  shows that it did come back, and a second fee would need a second reversal.
- **Does a run have to fit in memory with several options near their limits?** No. A sender resends
  at least every 5 minutes, so a delay of hours keeps many copies of each batch in flight between each
  pair of reconcilers. A longer wait would cost less, but would hold returns up after an outage.

## Rules that must always hold
1. No two riders have the same bicycle at the same time: its trips never overlap.
2. My trip ends up with my own return, however late, often or out of order the reports come.
3. I'm charged only if my deadline has passed with no return known, and at most once for a trip. A
   reconciler that's up and has my undock is never late with the fee, or with its reversal.
4. When my missing return turns up, I get the fee back exactly once. I never get back a fee that I
   wasn't charged.
5. No report is lost: a station resends it until a reconciler has saved it.
6. Once the network settles, every reconciler shows the same trips and balances.
7. The same scenario, options and seed give the same run.

## Other rules
- The deadline counts from the undock's timestamp. A return that's known at the deadline itself is in
  time, and the fee is charged a microsecond later. If a reconciler learns of an undock and its return
  together, there's no fee however long the ride was.
- Facts may reach a reconciler in any order. A fee also tells it of the trip's undock, and a reversal
  of the fee.
- Every reconciler has the same deadline and fee for the whole run, and all clocks agree.
- Of one bicycle's reports at the same instant, a return comes before an undock. So a ride has to
  last at least a second.
- A scenario is refused if a bicycle is taken while it's still out, which includes any ride after one
  that's never returned. A bicycle may be taken from another station than it was returned to.
- A scenario is UTF-8, and is refused if a line is ended by anything but LF or CR LF.
- Names are single words, compared exactly. A station can't be named r and a number.
- A dock writes its report straight to its station's disk, so no ride is lost while the station is down.
- A sender waits 30 seconds for an ack, and twice as long after each resend, up to 5 minutes. A
  station sends each resend to the next reconciler.
- The network settles an hour after the last time in the scenario. From then on messages are still
  delayed, but none is lost or repeated, and no node crashes. The run ends when nothing is left to do.
- A fault is in force from its first time until just before its second. The order of a scenario's
  lines only changes how chance falls, as another seed would.
- A random crash lasts up to 35 minutes, and may stop a node between any two of its saves and sends.
  Crashes that overlap or meet on one node count as one.
- The limits are 100 reconcilers, a fee of 1,000,000, a delay of 24 hours, 8,760,000 hours for a time
  or the deadline, and a million for `--crashes` and each of `generate`'s counts.
