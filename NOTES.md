# Notes

## Open questions about the spec
- **Do rides cost anything?** The spec names one charge, the missing-return fee. So there are no
  fares, and a balance is the fees that were charged and haven't been reversed.
- **Who has to know of a return by the deadline?** Each reconciler goes by what it knows, and waits
  for no other. One that's cut off, or just restarted, may charge for a ride whose return another
  already has. That fee is reversed when they next talk.
- **Is the fee reversed if the rider really was late?** Yes. The spec reverses it when the missing
  return arrives, whatever time the return shows.
- **Does the next rider's undock count as a return?** No. It ends the earlier trip, so that the two
  don't overlap, but that trip's return is still missing and its fee still falls due.
- **Is a fee charged again if a wrong pairing reversed it?** No. Any later return of the bicycle
  shows that it did come back, and a second fee would need a second reversal.

## Rules that must always hold
1. No two riders have the same bicycle at the same time: its trips never overlap.
2. My trip ends up with my own return, however late, often or out of order the reports come.
3. I'm charged only if my deadline has passed with no return known, and at most once for a trip.
4. When my missing return turns up, I get the fee back exactly once. I never get back a fee that I
   wasn't charged.
5. No report is lost: a station resends it until a reconciler has saved it.
6. Once the network settles, every reconciler shows the same trips and balances.
7. The same scenario, options and seed give the same run.
