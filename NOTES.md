# Notes

## Open questions about the spec
- **Whose hours caused the overtime?** The spec gives no rule. Charging whoever comes last on Friday
  would make one family pay for the other's late Monday. So each family answers for the overtime
  that its own hours would have made alone, and the rest is halved.
- **Is there one overtime rate?** We take it that there is, in dollars an hour. It's checked against
  the solo and shared rates, but not against wage law, which may ask for more.
- **Who pays for guaranteed hours that weren't worked?** Neither family used them, so each pays
  half, even if one was away all week.
- **May the settled days be paid while a query is open?** We say no. One missing pickup can change
  the overtime, the guarantee and both bills, so there's no statement until it's answered.

## Rules that must always hold
1. The two shares add up to the nanny's pay, to the cent.
2. No minute is paid twice, and no minute of care goes unpaid.
3. Swapping the families' names only swaps their bills, apart from an odd cent.
4. A missing pickup is queried, and never guessed.
5. 5:30 PM is never read as 5:30 in the morning.
6. A family doesn't pay for overtime that only the other family's hours caused.
7. The nanny is paid for at least the guaranteed hours.
