# Notes

## Open questions
None.

## Rules that must always hold
1. A shared cost is divided to the last paisa, whoever is exempt or capped.
2. I never pay more than the cap, and nothing for a head that I'm exempt from.
3. A bill that I've been issued never changes, and I'm never billed twice for a month.
4. A backdated correction reaches me exactly once, and all of it on my next bill. A run that can't
   hold it all issues nothing.
5. Adjustments that only redistribute a shared cost add up to zero.
6. No other resident sees my bills, my payments or my apartment's details, beyond what a share's
   working shows.
7. Only the treasurer sets charges and interest, records and reverses payments, and issues bills.
   Only the secretary changes apartments.
8. A former admin can appoint nobody, and sees no more than any other member in their role.
9. A society is never left without an admin, and no route makes or unmakes one.
10. My balance is all my bills' totals less my unreversed payments, to the paisa. Each payment and
    reversal is on my next bill exactly once, and never changes.
11. Once adjusted, my interest is the same however late a payment or reversal was recorded.
12. If by each due date I've paid all charges billed so far, I owe no interest, whichever are
    corrected later. If I've paid what the months so far should have come to, then once they're
    corrected I owe none either. A month's charges count by its due date, however late its run.
13. Under whole rupees, my line is less than ₹1 from what it would exactly have come to. It has no
    paise, unless it's a share of a cost that no such lines could add up to within the cap.
14. A society that never sets `whole_rupees` gets just the bills that it got before there was one,
    apart from interest on an overcharge, which is given back.
15. However it's sent, a payment with a reference isn't recorded again unless it was reversed.
16. The treasurer can add a head, and set or withdraw its terms, however long the other heads'
    histories and lists are.

## Other rules
- What a cap takes off a share is paid by the apartments that aren't capped, by their weights. If
  nobody is left to pay, the month's bills are refused, and the society doesn't absorb the rest.
- An adjustment belongs to the apartment. After a sale, whoever is its resident now sees all of its
  bills and payments, old ones too, and buyer and seller settle between themselves.
- Only a share's adjustments add up to zero. Each apartment's percentage of one is rounded by
  itself, so those adjustments can leave a few paise, or a few rupees under whole rupees.
- A bill whose credits exceed its charges has a negative total. A credit is carried forward, and
  earns no interest.
- A payment may exceed what's owed, be dated before the first run, or be for an apartment that isn't
  billed. If the apartment gets no bill, its payments wait for the next one that it does get.
- A reversal can't be undone. Record the payment again, under a new receipt.
- Where an earlier release stored a payment twice, `already_recorded` names the first receipt that
  isn't reversed. The payment can be recorded again only once they all are.
- A bill that's issued after its due date bears interest, since a society that enters past months
  needs their real due dates. To spare residents, the treasurer sets that month's percent to 0, and
  sets it back from the next.
- A share that whole rupees can't add up to is accepted, and some line keeps paise (rule 13).
- Under whole rupees, a rate or a percentage that's capped at ₹100.50 comes to ₹100.
- An exemption has neither `whole_rupees` nor the words "in whole rupees", and nor has an adjustment
  with no working. A `whole_rupees` of null gets 400.
- Interest that rounds to ₹0.00 gets no line, and nor does an apartment that's exempt from it. An
  adjustment to interest follows the others for its month, and has no working if none was due.
- Interest that was given back on an overcharge is charged again if the correction is undone.
- Interest of over ₹100 crore refuses the run, as any line does. Correct the charges, exempt the
  apartment or lower that month's percent.
- A run gets `not_yet_due` even if everyone has paid or is exempt, and even if it's also too early.
- A share's working shows the sum of the weights, even where that gives away a neighbor's, since a
  resident can't check their share without it (README.md, "What a share gives away").
- A first run can't be taken back. If it's years early, every month since has to be issued too, and
  if it's late, the months before it are never billed.
- Months are issued in order with no gaps, and at most one month ahead of the date in Mumbai. The
  same goes for a preview. The first run may be for any month up to then, but can't be empty.
- Nothing is ever charged for a month before the first run, however far back a correction is dated.
- Withdrawing an apartment's detail from a month that has no entry succeeds, and changes nothing.
- A month is the smallest unit. A change in mid-month isn't prorated.
- A run is refused whole if its month, or any issued one, can't be worked out: a payer lacks a value
  that has no default, a share can't be collected, or a line is over ₹100 crore. The edit that causes
  this is accepted, since a correction may take several, and the refusal names the head and month.
- A flag that has no value and no default doesn't stop a run if the apartment is exempt anyway.
- A run that an edit overtakes gets 409 `changed`, and can be sent again.
- A field's default applies in any month before an apartment's first value. A field can't be edited,
  since that would silently rebill the past. A flag counts as 1 or 0 in a rate or a share.
- An edit is refused if it makes a head a percentage of itself in any month. A head that's stopped,
  or hasn't begun, counts as 0 in a percentage.
- An exempt apartment gets the line at ₹0.00, with the reason. One that has no lines and no
  adjustments gets no bill. One that's no longer billed still gets a bill for its adjustments.
- Fields, heads and apartments are never deleted. Stop a head, or set an apartment's `billed` to false.
- Anyone may sign up, under a name without an @, and sees nothing until the secretary links them to
  an apartment. Someone who forgets their password signs up under a new name and is linked again.
- A member has one role, and several may hold the same office. A change of role applies even to a
  request that's still arriving.
- The admin only appoints, and that account sees no bills but those of an apartment it's linked to.
- `ADMIN_NAME` is matched whatever its case, and needs no `ADMIN_PASSWORD` if that admin is already
  there. If the other admins' new roles can't be saved, the service doesn't start.
- Field and head names have lower-case letters, digits and underscores, and apartment ids have
  capitals, digits and hyphens, up to 32. A label has up to 80 characters.
- A field's number has two places and is 0 to 1,000,000. A rate or a percentage has four places, and
  a percentage is at most 1,000, of at most 30 heads. None of these is negative.
- The quotas are 1,000 apartments, 100 heads, 50 fields, and 600 dated entries for each head, for
  each detail and for interest. README.md gives a run's two quotas.
