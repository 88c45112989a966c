# Reviews

## 2027-01-07, at 4016acd: no bug found

### What I tried
- **Amounts.** 150 random societies of 14 months each, on the built program, against a model of my own
  in exact fractions. They had every kind of term, whole rupees on and off, backdating, withdrawals,
  payments, reversals and restarts. All 34,144 bills agreed, with their 132,713 adjustments, and so did
  the balances, arrears, previews and 200 refusals. No issued bill's JSON or text changed.
- **Input.** Misspelt, misplaced and repeated keys, extra places, amounts at their limits, odd dates and
  receipts, Marathi labels, and odd members' names.
- **Access.** Reading as a stranger, a resident, the admin and each officer, and an admin's handover.
- **Races.** 8,248 payments with retries, beside reversals, corrections and two callers issuing runs,
  through eight kills. Receipts had no gaps, bills matched accounts, and a share's adjustments came to 0.
- **Data.** With each file of the store cut short or removed, it either refused to start or gave the
  same arrears. A second server on the same data was refused. Both earlier releases' files opened.
- **Size.** 1,000 apartments, 100 capped shares in whole rupees and 36 months. A run with 929,818
  adjustments took 1.2 s and 1.4 GB.

### For the owner to decide
An owner could have wanted each of these, but each could hurt someone. The costliest come first.

1. **Interest on the society's own mistake stays after the correction.** At ₹2 per area and 18 percent,
   an area of 500 is typed as 50000, and January is issued. The resident pays the right ₹1,000 on time,
   and the area is corrected. February credits ₹99,000, and still charges ₹1,485 of interest on it.
   README.md's steps give that, and nothing prompts the treasurer to exempt the apartment. Should a
   credit cancel the interest on what it takes back?
2. **One cheque can be recorded twice.** The same amount, date and `reference` gets a second receipt.
   README.md says that an `Idempotency-Key` prevents that, and gives no limit, but a key lasts a day and
   belongs to one member. ₹300 under the key `cheque-12` got receipt 1 again after 23 hours, and receipt
   2 after 25 (on a simulated clock). A second treasurer's repeat got receipt 2 at once. Should README.md
   give those limits, or should a repeated reference be refused?
3. **A first run in the wrong year can't be undone.** With heads and apartments dated from 2016, a run
   for 2016-01 was accepted, and 2026-01 then got 409 `earlier_month_first`. Should a first run that's
   years back need confirming?
4. **Residents learn things about others.** One who's newly linked reads the earlier bills and payments,
   with "Cheque 12" and "Bounced". With two payers, "₹1,000.00 × 500 ÷ 1231" gives away the neighbor's
   area of 731. NOTES.md accepts both. Do you?
5. **A stranger can sign up under a name that looks like a member's,** such as `аnn` with a Cyrillic а,
   beside `ann`. A secretary who copies the wrong one from `GET /members` links the stranger to the
   apartment. Should such names be refused?
6. **A cap with paise can put paise on many lines in whole rupees.** Share ₹5,000 by area among 40
   apartments of 2000 and 20 of 500, under a cap of ₹100.75. Then 26 pay ₹100.75 and one pays ₹100.50.
   Lines of ₹100 and ₹50 would add up, but ₹50 is ₹1.50 from its exact figure, so the ticket's two
   conditions can't both be met. This is NOTES.md's open question: should such terms be refused?
7. **Redistributing a share can change what a percentage of it collects.** Share ₹1,000 between two
   areas of 500, with 18 percent on it, both in whole rupees. Correct the areas to 525 and 475. The
   share's adjustments come to ₹0, and the percentage's to ₹1. Is that within SPEC.md's "add up to zero"?
8. **The same apartments get the odd rupee every month.** Share ₹1,000 equally among A-1 to A-12 in
   whole rupees. In a year A-1, A-10, A-11 and A-12 pay ₹1,008, and the rest ₹996. Should it rotate?

A bill that was issued after its due date bore interest though it was paid that day. The last ticket
settled that.
