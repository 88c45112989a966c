# Notes

## Open questions
None.

## Rules that must always hold
1. A shared cost is divided to the last paisa, whoever is exempt or capped, so adjustments that only
   redistribute it add up to zero.
2. I never pay more than the cap, and nothing for a head that I'm exempt from.
3. A bill that I've been issued never changes, and I'm never billed twice for a month.
4. A backdated correction reaches me exactly once, and all of it on my next bill. A run that can't
   hold it all issues nothing.
5. Under whole rupees, my line is less than ₹1 from what it would exactly have come to. It has no
   paise, unless it's a share of a cost that no such lines could add up to within the cap.
6. My balance is all my bills' totals less my unreversed payments, to the paisa. Each payment and
   reversal is on my next bill exactly once, and never changes.
7. However it's sent, a payment with a reference isn't recorded again unless it was reversed.
8. Once adjusted, my interest is the same however late a payment or reversal was recorded.
9. If by each due date I've paid all charges billed so far, I owe no interest, whichever are
   corrected later. If I've paid what the months so far should have come to, then once they're
   corrected I owe none either. A month's charges count by its due date, however late its run.
10. No other resident sees my bills, my payments or my apartment's details, beyond what a share's
    working shows.
11. Only the treasurer sets charges and interest, records and reverses payments, and issues bills.
    Only the secretary changes apartments.
12. A society is never left without an admin, and no route makes or unmakes one. A former admin can
    appoint nobody, and sees no more than any other member in their role.
13. The treasurer can add a head, and set or withdraw its terms, however long the other heads'
    histories and lists are.

## Other rules
### Fields, heads and apartments
- Fields, heads and apartments are never deleted, and a field can't be edited, since that would
  silently rebill the past. Stop a head, or set an apartment's `billed` to false.
- A month is the smallest unit. A change in mid-month isn't prorated.
- A field's default applies in any month before an apartment's first value. A flag counts as 1 or 0
  in a rate or a share.
- An edit is refused if it makes a head a percentage of itself in any month. A head that's stopped,
  or hasn't begun, counts as 0 in a percentage.
- Withdrawing an entry that isn't there gets 404 for a head or for interest. For an apartment's
  detail it succeeds, and changes nothing.
- A `whole_rupees` of null gets 400.

### Runs and bills
- Months are issued in order with no gaps, and at most one month ahead of the date in Mumbai. The
  same goes for a preview. The first run may be for any month up to then, but can't be empty.
- A run is refused whole if its month, or any issued one, can't be worked out. That's so if a payer
  lacks a value that has no default, if nobody is left to pay some of a share, or if a line is over
  ₹100 crore. The society never absorbs the rest of a share. The edit that causes this is accepted,
  since a correction may take several, and the refusal names the head and month.
- Interest of over ₹100 crore refuses the run too. Correct the charges, exempt the apartment or lower
  that month's percent.
- If a run has several of those faults, the refusal names its own month first, then the earliest
  issued month, then interest, and then a quota.
- A flag that has no value and no default doesn't stop a run if the apartment is exempt anyway.
- A run gets `not_yet_due` even if everyone has paid or is exempt, and even if it's also too early.
- A run that an edit overtakes gets 409 `changed`, and can be sent again.
- An apartment that's exempt from a head gets the line at ₹0.00, with the reason. One that has no
  lines and no adjustments gets no bill. One that's no longer billed still gets a bill for its
  adjustments.
- A bill whose credits exceed its charges has a negative total. A credit is carried forward, and
  earns no interest.

### Payments and interest
- A payment may exceed what's owed, be dated before the first run, or be for an apartment that isn't
  billed.
- A reversal can't be undone. Record the payment again, under a new receipt.
- An apartment that's exempt from interest gets no line for it. An adjustment to interest follows the
  others for its month, and has no working if none was due.
- Interest that was given back on an overcharge is charged again if the correction is undone.

### Members
- Anyone may sign up, under a name without an @, and sees nothing until the secretary links them to
  an apartment. Someone who forgets their password signs up under a new name and is linked again.
- A name may look just like another member's, as with a Cyrillic а, so link residents with care.
- Bills, adjustments and payments belong to the apartment. After a sale, whoever is its resident now
  sees them all, old ones too, and buyer and seller settle between themselves.
- A member has one role, and several may hold the same office. A change of role applies even to a
  request that's still arriving.
- The admin only appoints, and that account sees no bills but those of an apartment it's linked to.
- `ADMIN_NAME` is matched whatever its case, and needs no `ADMIN_PASSWORD` if that admin is already
  there. If the other admins' new roles can't be saved, the service doesn't start.
- `GET /members` lists them in the order that they joined, 200 at a time unless `limit` gives 1 to
  1,000. Each page but the last has a `next`, to send as `after`.

### Limits
- Field and head names have lower-case letters, digits and underscores, and apartment ids have
  capitals, digits and hyphens, up to 32. A label has up to 80 characters.
- A field's number has two places and is 0 to 1,000,000. A rate or a percentage has four places, and
  a percentage is at most 1,000, of at most 30 heads. None of these is negative.
- The quotas are 1,000 apartments, 100 heads, 50 fields, and 600 dated entries for each head, for
  each detail and for interest.
