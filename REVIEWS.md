# Reviews

## 2027-01-07, at 4016acd: no bug found

### What I tried
- **Amounts.** 150 random societies of 14 months each, on the built program, against a model of my own
  in exact fractions. They had every kind of term, whole rupees on and off, backdating, withdrawals,
  payments, reversals and restarts. All 34,144 bills agreed, with their 132,713 adjustments, and so did
  the balances, arrears, previews and 200 refusals. No issued bill's JSON or text changed.
- **Input.** Misspelt, misplaced and repeated keys, extra places, amounts at their limits, odd dates and
  receipts, Marathi labels, and odd members' names.
- **Access.** Reading as a stranger, a resident, the admin and each officer, and an admin's handover.
- **Races.** 8,248 payments with retries, beside reversals, corrections and two callers issuing runs,
  through eight kills. Receipts had no gaps, bills matched accounts, and a share's adjustments came to 0.
- **Data.** With each file of the store cut short or removed, it either refused to start or gave the
  same arrears. A second server on the same data was refused. Both earlier releases' files opened.
- **Size.** 1,000 apartments, 100 capped shares in whole rupees and 36 months. A run with 929,818
  adjustments took 1.2 s and 1.4 GB.

### For the owner to decide
An owner could have wanted each of these, but each could hurt someone. The costliest come first.

1. **Interest on the society's own mistake stays after the correction.** At ₹2 per area and 18 percent,
   an area of 500 is typed as 50000, and January is issued. The resident pays the right ₹1,000 on time,
   and the area is corrected. February credits ₹99,000, and still charges ₹1,485 of interest on it.
   README.md's steps give that, and nothing prompts the treasurer to exempt the apartment. Should a
   credit cancel the interest on what it takes back?
2. **One cheque can be recorded twice.** The same amount, date and `reference` gets a second receipt.
   README.md says that an `Idempotency-Key` prevents that, and gives no limit, but a key lasts a day and
   belongs to one member. ₹300 under the key `cheque-12` got receipt 1 again after 23 hours, and receipt
   2 after 25 (on a simulated clock). A second treasurer's repeat got receipt 2 at once. Should README.md
   give those limits, or should a repeated reference be refused?
3. **A first run in the wrong year can't be undone.** With heads and apartments dated from 2016, a run
   for 2016-01 was accepted, and 2026-01 then got 409 `earlier_month_first`. Should a first run that's
   years back need confirming?
4. **Residents learn things about others.** One who's newly linked reads the earlier bills and payments,
   with "Cheque 12" and "Bounced". With two payers, "₹1,000.00 × 500 ÷ 1231" gives away the neighbor's
   area of 731. NOTES.md accepts both. Do you?
5. **A stranger can sign up under a name that looks like a member's,** such as `аnn` with a Cyrillic а,
   beside `ann`. A secretary who copies the wrong one from `GET /members` links the stranger to the
   apartment. Should such names be refused?
6. **A cap with paise can put paise on many lines in whole rupees.** Share ₹5,000 by area among 40
   apartments of 2000 and 20 of 500, under a cap of ₹100.75. Then 26 pay ₹100.75 and one pays ₹100.50.
   Lines of ₹100 and ₹50 would add up, but ₹50 is ₹1.50 from its exact figure, so the ticket's two
   conditions can't both be met. This is NOTES.md's open question: should such terms be refused?
7. **Redistributing a share can change what a percentage of it collects.** Share ₹1,000 between two
   areas of 500, with 18 percent on it, both in whole rupees. Correct the areas to 525 and 475. The
   share's adjustments come to ₹0, and the percentage's to ₹1. Is that within SPEC.md's "add up to zero"?
8. **The same apartments get the odd rupee every month.** Share ₹1,000 equally among A-1 to A-12 in
   whole rupees. In a year A-1, A-10, A-11 and A-12 pay ₹1,008, and the rest ₹996. Should it rotate?

A bill that was issued after its due date bore interest though it was paid that day. The last ticket
settled that.

## 2027-01-07, at 2e41200: one bug, in a very large society

### What I tried
I looked where the review above didn't, on the built program.
- **Upgrades.** I built b7e1c83, a979201 and ad882b0, and took 40 random societies from the first of
  them to today's, by steps and in one jump. No issued bill's JSON or text changed. All 5,451 bills
  matched a society that began on today's program, and that one matched ad882b0 byte for byte.
- **Long histories of terms,** up to the quota of 600 entries, with long lists of exemptions and with
  percentages of 30 heads. That found the bug.
- **Sessions and repeats.** Logging out and changing a password, through a kill, and guessing one. An
  `Idempotency-Key` reused with another apartment, amount or member, and on a reply of over 1 MB.
- **Dates and paths.** The hours when Mumbai is a day ahead of UTC, for payments and `not_yet_due`. The
  years 0000 and 9999, `..` and escapes in paths, and joiners in Marathi labels.
- **Data in use.** With the folder or its files replaced or removed, writes got 503. It worked through a
  link, and 20 copies made during payments each opened with all that had been acknowledged.
- **The largest run, with `STET_MEMORY=4G`.** It was issued once and matched its preview, also beside
  another preview and through a SIGTERM. Sent three times at once, two ran out of memory, harmlessly.
- **README.md's example** prints the bill that it shows.

### Bug: within every quota, the treasurer can no longer set a month's terms
It takes a very large society and some years. No data is lost, and the refusal is plain to see.

**Input.** Add 1,000 apartments from 2023-01 in ten wings, A-101 to A-200 and so on to J-200. Give each
wing ten heads, `a0` to `j9`. Each is a cost that just that wing shares, so its terms are
`{"method":{"type":"share","total":1000},"exempt_apartments":[the other 900 ids]}`. Every month, raise
each head's total by ₹100 with `PUT /heads/:name/from/:month`, going round the wings, and issue the run.
Each body is about 7 KB.

**The right answer** is 200 each time. NOTES.md allows 1,000 apartments, 100 heads and 600 dated entries
for each head, and neither it nor README.md limits the exemptions. These heads have at most 44 entries.

**What it did.** For 2026-08, the last 13 of the 100 edits got 413 `over_memory`: "this needs more than a
request's memory limit of 268435456 bytes: nothing was saved, so ask for less at once". For 2026-09 all
100 did, and a restart didn't help, even with `STET_MEMORY=16G`. Runs still succeed, at the old totals,
so September billed ₹5,28,700 where the costs were ₹5,40,000. Replacing a past entry still works, and
a few with shorter lists were accepted. With three heads a wing, it began in the 140th month.

### For the owner to decide
The eight points above are still open, and these two follow README.md and NOTES.md as they're written.

9. **A payment dated in the wrong year cancels a year's interest.** At ₹1,000 a month and 18 percent, a
   resident pays nothing in 2026, and then pays all ₹12,990 on 2027-01-05. That's typed as 2026-01-05,
   an easy slip in January. The next bill credits ₹990 of interest, and asks for ₹10 in place of ₹1,180.
   Even 0026-01-15 is accepted. A reversal puts it right if someone notices. Should a payment that's
   dated months back need confirming?
10. **Backdated interest compounds before it's ever billed.** January's ₹1,000 is paid a day late, and
    the next ten months on time. In December, 18 percent is set from January. Besides the ₹15, the bill
    has ten more items of ₹0.23 to ₹0.26, and says "₹17.16 was overdue after 2026-11-30" to a resident
    whose balance was ₹0 that day. Should interest count as owed only from the bill that it's on, as a
    corrected charge does?
