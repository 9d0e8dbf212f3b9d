# Notes

## Open questions
SPEC.md is a short brief, so these were decided without the owner.

1. **Should stock that was sent after a clinic's last count be an input?** The brief has only
   reports and a calendar, so such stock isn't known. If a delivery date falls between the count and
   the day of the plan, the item gets a warning that its order may be too large.
2. **What should a clinic get if its shelf was empty on every reported day?** It has no rate of use.
   The order is left open, with a warning, and is never shown as 0. Borrowing other clinics' rates
   would be a guess.
3. **How much should an order cover?** From the next delivery to the one after it, plus a buffer
   that is 30 days unless the user says otherwise.
4. **Can the ordered cartons expire before they're used?** The warehouse's own stock isn't an input,
   so they're taken to outlast both the clinic's stock and the time that the order covers.

## Rules that must always hold
1. Days with an empty shelf never lower the estimated rate of use.
2. Stock that's expected to expire before it's used doesn't count as cover.
3. Different strengths are never combined.
4. Converting packs never gains or loses a tablet.
5. Every tablet that was counted is either expected to be used or shown as likely waste.
6. An order is the fewest whole cartons that keep the clinic supplied for the time that it covers.
7. Reports that contradict each other, or can't be converted, are refused and never guessed at.
