# Notes

## Open questions
SPEC.md is a short brief. These are the answers taken for now.

1. **Who pays what a cap takes off a share?** The apartments that aren't capped, by their weights.
   If nobody is left to pay, the month's bills are refused, and the society doesn't absorb the rest.
2. **Whose is an adjustment after a sale?** The apartment's. Whoever is its resident now sees all of
   its bills, old ones too, and buyer and seller settle between themselves.
3. **Does a percentage of a shared cost have to net to zero too?** No. Each apartment's percentage
   is rounded by itself, so those adjustments can leave a few paise. Only the share adds up to zero.
4. **Are payments, arrears and interest part of it?** No. A bill whose credits exceed its charges has
   a negative total, and nothing is carried forward.

## Rules that must always hold
1. A shared cost is divided to the last paisa, whoever is exempt or capped.
2. I never pay more than the cap, and nothing for a head that I'm exempt from.
3. A bill that I've been issued never changes, and I'm never billed twice for a month.
4. A backdated correction reaches me exactly once, as an adjustment on my next bill.
5. Adjustments that only redistribute a shared cost add up to zero.
6. No other resident sees my bills or my apartment's details.
7. Only the treasurer sets charges and issues bills, and only the secretary changes apartments.
