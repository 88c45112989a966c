# Housing society charge heads

This is an HTTP service that bills the apartments of a housing society each month. The treasurer
defines fields, such as floor area, and charge heads, which are the lines of a bill. The secretary
keeps the apartments' details. Residents see their own bills, with the working of each line. An admin
appoints those two officers.

An issued bill never changes, and a backdated correction becomes itemized adjustments on the next
one. The treasurer records payments, and each bill carries the balance forward, with any interest on it.

Start with the example below. After it come the rules for [bills](#how-bills-are-worked-out),
[payments](#payments-and-balances) and [interest](#interest), and then the [routes](#routes), advice
on [looking after the service](#looking-after-the-service), and
[what's proved](#whats-proved-and-whats-tested). NOTES.md has the smaller rules and the other limits.

## Running it
Build the service, and start it with a name and a password for its admin:

    stet build
    ADMIN_NAME=chair ADMIN_PASSWORD='a long password' tmp/main

It listens on 127.0.0.1:8080 and keeps its data in data/. `HOST`, `PORT` and `DATA` change those,
and `HOSTS` lists the names that it answers to.

Run this in another shell. It sets up a society of two apartments, issues January's bills, records a
payment, corrects an area and issues February's.

```sh
api() { curl -s -w '\n' -X "$2" "127.0.0.1:8080$3" -H "Authorization: Bearer $1" ${4:+--json "$4"}; }
token() {
  curl -s "127.0.0.1:8080$1" -d "name=$2&password=a long password" | sed 's/.*"token":"\([^"]*\)".*/\1/'
}

chair=$(token /login chair) tara=$(token /join tara) sam=$(token /join sam) ann=$(token /join ann)
api $chair PUT /members/tara/role '{"role":"treasurer"}'
api $chair PUT /members/sam/role '{"role":"secretary"}'

api $tara POST /fields '{"name":"area","kind":"number"}'
api $sam POST /apartments '{"id":"A-1","from":"2026-01","details":{"area":500}}'
api $sam POST /apartments '{"id":"A-2","from":"2026-01","details":{"area":1000}}'
api $sam PUT /apartments/A-1/residents/ann
api $tara POST /heads '{"name":"water","label":"Water","from":"2026-01",
  "terms":{"method":{"type":"share","total":1000,"by":"area"}}}'
api $tara POST /runs '{"month":"2026-01"}'

# A-1 pays most of it on time, and the rest bears interest.
api $tara POST /apartments/A-1/payments '{"amount":300,"date":"2026-01-15","reference":"Cheque 12"}'
api $tara PUT /interest/from/2026-01 '{"percent":18,"due_day":15}'

# A-1 turns out to have been 600 square feet all along.
api $sam PATCH /apartments/A-1/from/2026-01 '{"details":{"area":600}}'
api $tara GET /previews/2026-02
api $tara POST /runs '{"month":"2026-02"}'
api $ann GET /apartments/A-1/bills/2026-02/text
```

The last command prints the resident's bill:

```text
Bill for A-1, 2026-02

Charges
  Water                                                       ₹375.00
    ₹1,000.00 is shared by area. Yours is ₹1,000.00 × 600 ÷ 1600.
  Interest                                                      ₹0.50
    ₹33.33 was overdue after 2026-01-31. This is a month's interest at 18% a year.

Adjustments to earlier months
  Water, 2026-01                                               ₹41.67
    Should have been ₹375.00, and ₹333.33 was charged.
    ₹1,000.00 is shared by area. Yours is ₹1,000.00 × 600 ÷ 1600.

  Total                                                       ₹417.17
  Previous balance                                            ₹333.33

Less payments
  Receipt 1, dated 2026-01-15                                 ₹300.00

  Payable, due 2026-02-15                                     ₹450.50
```

## How bills are worked out
A **field** is something that's recorded of each apartment. It's a `number` or a `flag`, and may have a
`default`. An apartment's values for the fields are its **details**. A **head** is one line of a bill,
and its **terms** have a `method`, which says how it's charged:

| Method | Each apartment pays |
|-|-|
| `{"type":"rate","rate":2.5,"per":"area"}` | The rate for each unit, to the nearest paisa, with a half going up |
| `{"type":"share","total":9000,"by":"area"}` | Its part of the total. Odd paise go to those who lost most in rounding down, and in a tie to the id that sorts first |
| `{"type":"percent","percent":18,"of":["water"]}` | That much of its own other lines, rounded as a rate is |
| `{"type":"stopped"}` | Nothing |

Without `per` or `by`, every apartment counts as 1. Terms may also have a `cap`, which is the most
that one apartment pays in a month, and exemptions: `exempt_apartments` lists ids, `exempt_if` lists
flags of which any exempts, and `only_if` lists flags that must all be set. What a cap or an
exemption takes off a share is divided among the others, by their weights.

### Runs and corrections
Terms and details are dated by month, and each holds until the next one's month. To correct the
past, set one from an earlier month. Each **run** issues one month's bills. It works out the issued
months again, and wherever what's due differs from what has been charged, it adds an adjustment for
that apartment, head and month.

Adjustments that only redistribute a share add up to zero. Each apartment's percentage of that share
is rounded by itself, so the adjustments to a percentage can leave a few paise over, or a few rupees
if it's in whole rupees.

**The first run fixes for good where billing starts, so preview it first,** with
`GET /previews/:month`. It can't be taken back. If its month is years too early, every month since
has to be issued too, and if it's too late, the months before it are never billed, however far back a
correction is dated.

A run has two quotas, and neither uses up the other's room. The month's own lines may have
**300,000 entries**, and the adjustments **1,000,000**. A line or an adjustment is one entry, and so
is each line that its percentage lists. Beyond either, the run and its preview are refused whole
with 409 `too_many`, and the message names the lines if they're over. For too many adjustments,
date the correction from a later month, issue the run, and then date it further back.

### Whole rupees
Any head's terms, and the terms for interest, may have `"whole_rupees":true`. It's false if it's left
out, and is shown only when it's true. It's dated with the rest of the terms, so backdating it gives
adjustments, which may have paise. So may payments. These rules apply under such terms:
- **A rate, a percentage or interest** is rounded once, from the exact figure to the nearest rupee, so
  ₹10.495 is ₹10 and ₹10.50 is ₹11. That's the working's `before_cap`. Nobody is rounded up past a
  cap, so a line that's over a cap of ₹100.50 comes to ₹100.
- **A share** is rounded down to the rupee, and the odd rupees go out as odd paise do, passing over
  anyone whom that would take past the cap. So the lines still add up to the total.
- **Give a share a total and a cap with no paise,** or a line may have some, since the cost is always
  divided in full. Those next in line pay what's left over, and their text says why. Among three,
  ₹100.50 is ₹34, ₹33.50 and ₹33, and ₹100 under a cap of ₹33.50 is ₹33.50, ₹33.50 and ₹33.
- A line or an adjustment has `"whole_rupees":true` beside its working, and its text says "in whole
  rupees", unless it's an exemption or an adjustment with no working.
- Amounts still show two places.

A percentage is of its lines as rounded, and is in whole rupees only if its own terms say so.

## Payments and balances
A payment is ₹0.01 to ₹100 crore, and is dated no later than today in Mumbai. It gets the society's
next `receipt`, from 1, and never changes. If it bounces or was mistyped, **reverse** it. It then
stays on record but counts as never made, and a second reversal gets 409 `already_reversed`.

**A payment's date is taken as typed, even in the wrong year.** 2026-01-05 for 2027-01-05 counts as
paid a year earlier, and the next bill gives back the interest since. Reverse it, and record it again.

**Give each payment a `reference`,** such as its cheque's number. A payment gets 409
`already_recorded` if an unreversed one has the same apartment, amount, date and exactly the same
reference, whoever sent it and whenever. The message names that receipt, and no new one is used.
- That can't catch a payment with no reference, or a repeat that's typed differently: "cheque 12" or
  "Cheque 12 " for "Cheque 12", or with another date, amount or apartment. Reverse the extra one.
- Two real payments that match in all four need references that differ, like "Cash 1" and "Cash 2".
- A retry that its `Idempotency-Key` covers gets its first answer (see "Routes").

An apartment's `balance` is all its bills' totals, less its unreversed payments. Its account has that
and all its `payments`, each with any `reference`, and any `reversal` with its `reason`. The arrears
list the apartments that owe, largest first. After its `total`, a bill has these fields:

| Field | Which is |
|-|-|
| `due_date` | The month's `due_day`, or its last day without terms for interest. Its run fixes that for good |
| `previous_balance` | The earlier bills' totals, less the payments that they listed |
| `payments` | What was recorded since the last bill, in that order, whatever its date. A reversal is negative |
| `payable` | `previous_balance` + `total` − `payments`, which may be negative |

A payment alone causes no bill, and waits for the next one that its apartment gets.

## Interest
**Record past payments before you set interest.** Every bill counts as unpaid until you do, so the
next run would charge interest on them all. Later adjustments put that right, but the bill stays.

**Issue each month before its due date** too. A late run doesn't move that date, since a society that
enters past months needs their real ones, so the bill bears interest all the same. To spare the
residents, set that month's percent to 0, and set it back from the next.

The terms for interest are a yearly `percent` from 0 to 21, a `due_day` from 1 to 28, and optionally
`exempt_apartments` and `whole_rupees`. They're dated and withdrawn like a head's. Each run goes
through the issued months in order, keeping an apartment's unpaid interest and unpaid charges apart:
1. The month's interest, as it should have been, is added to the first. The charges that count by its
   due date are the lesser of two sums, both without interest: what the bills up to that month's
   charged as issued, and what the lines for the months up to that one should have been, with every
   correction so far. So an overcharge bears no interest once it's corrected, and a correction that
   only raises charges bears it only from the bill it's on.
2. Payments dated up to its due date, and not yet counted, clear the interest and then the charges.
3. Charges that are left are overdue. The next month's interest is that × `percent` ÷ 1,200, rounded
   as a rate is, under the overdue month's terms. An apartment that's no longer billed bears it too.

Interest above zero is the bill's last line, with the head `late-interest`. It counts in the totals
and the quotas, but no percentage can include it. If a correction, a backdated payment, a reversal
or new terms change an issued month's interest, the next bill has one adjustment for that month.

**Payments clear backdated interest as if it had been billed on time.** So if you set interest from a
past month, part of each later payment goes to it, and leaves that much of the charges overdue. A
resident who paid one bill late and the rest on time can then bear a little interest in each later
month, even for a day on which their balance was ₹0.

If the last issued month's percent is above 0, the next run and its previews get 409 `not_yet_due`
until that month's due date has passed in Mumbai.

## Routes
Bodies are JSON, money is in rupees, a month is written 2026-01, and a date 2026-01-15. A refusal has
an `error` code and a `message`. A write that's retried with the same `Idempotency-Key` header gets
its first answer, and isn't done again. **A key lasts 24 hours, and belongs to the member who sent
it.** After that, or from another member, the same key counts as new.

| Who | Route | Body |
|-|-|-|
| Anyone | `POST /join`, `POST /login` | `name`, `password` |
| | `GET /healthz` | |
| Any member | `GET /me`, `POST /logout` | |
| | `POST /password` | `old_password`, `new_password` |
| Admin | `PUT /members/:name/role` | `role`: `treasurer`, `secretary` or `resident` |
| Admin, secretary | `GET /members?after=&limit=` | |
| Treasurer | `POST /fields` | `name`, `kind`, `default` |
| | `POST /heads` | `name`, `label`, `from`, `terms` |
| | `PATCH /heads/:name` | `label` |
| | `PUT /heads/:name/from/:month`, and `DELETE` to withdraw | The whole of the terms |
| | `POST /runs` | `month`, and a preview's `revision` to be refused if anything has changed since |
| | `POST /apartments/:id/payments` | `amount`, `date`, and an optional `reference` of one line and up to 80 characters |
| | `POST /payments/:receipt/reversal` | `reason`, with the same limits |
| | `PUT /interest/from/:month`, and `DELETE` to withdraw | `percent`, `due_day`, `exempt_apartments`, `whole_rupees` |
| Secretary | `POST /apartments` | `id`, `from`, `details` |
| | `PATCH /apartments/:id/from/:month` | `details`, and `billed` to stop or resume its bills. A null withdraws that month's entry |
| | `PUT` or `DELETE /apartments/:id/residents/:name` | |
| Both officers | `GET /fields`, `/heads`, `/heads/:name`, `/apartments`, `/apartments/:id/residents` | |
| | `GET /runs`, `/runs/:month`, `/previews/:month`, `/previews/:month/bills/:id` | |
| | `GET /interest`, `/arrears` | |
| Officers, its residents | `GET /apartments/:id`, and under it `/account`, `/bills`, `/bills/:month`, `/bills/:month/text` | |

## What a share gives away
A resident can't open a neighbor's details or bills. But a share's working shows the sum of the
payers' weights, and under a cap, that sum and the amount left for those who aren't capped. Nobody
could check their share without those, but they do give something away:
- A resident learns what the other payers' weights add up to, and how many payers are capped. For an
  equal share that's the number of payers, and for a share by a flag, how many of them have it set.
- If only one neighbor is in that sum, it's that neighbor's exact figure.
- Comparing two bills, or a line with its adjustment, shows how much the sum has changed, and from
  which month. If one apartment was corrected, that's the size of its correction, or its whole
  weight if it became exempt. The bill doesn't say which apartment, but a resident may know.
- A payer could work most of this out from their own amount. The working also tells it to one who is
  capped or whose weight is 0. An exempt apartment's line shows none of it.

A resident can't open a neighbor's payments either. The gaps between their own receipts show how many
others were recorded, but not whose or for how much.

## Looking after the service
### Handing over the admin's office
1. Restart the service with a new `ADMIN_NAME`, which no member has, and its `ADMIN_PASSWORD`. Before
   any request is answered, that member is the only admin, and every other admin is a resident.
2. Log in as the new admin, and check that `GET /me` says `admin`. If the name belongs to a member
   who isn't an admin, even a former one, or the admin can't be added, as with too short a password,
   then **no role has changed**. The log says why. Nor does any change if `ADMIN_NAME` isn't set.
3. **Look through the officers** in `GET /members`, to its last page. They stay in office, and the
   former admin may have appointed a second account of their own. Dismiss any that shouldn't be
   there with `PUT /members/:name/role`, and have the secretary check the apartments' residents.

A former admin is an ordinary member. They keep their password and their apartments, and can be
appointed to an office, and their old tokens give only what their role now allows.

### Upgrading
**Back up the data before you upgrade.** Older data opens as it is, but you may not be able to go back.
A release from before payments won't start on the data afterward, and one from before whole rupees
refuses the terms and bills that this one saves. Older data may also hold these:
- Bills from before there were payments read as they did, without `due_date`, `previous_balance`,
  `payments` or `payable`. They count as owed, and were due on their month's last day.
- If an earlier release kept interest on an overcharge, the first run after the upgrade gives it back.
- Payments that an earlier release stored twice stay, and count until they're reversed.
  `already_recorded` names the first receipt that isn't reversed, and the payment can be recorded
  again only once they all are.
- If the data has several admins, start with `ADMIN_NAME` set to the one who's to stay.

### Time and memory
**Allow 4 GB of memory for the largest run.** With `STET_MEMORY=2G` it failed, and nothing was issued.
That run has both quotas full and the longest names and labels, for 1,000 apartments and 100 heads
that are corrected over ten months. All the figures here were measured by hand, on four cores.

| The largest run | Time | The server's peak memory |
|-|-|-|
| Previewing it | 1.5 s | 1.2 GB |
| Issuing it, while other writes wait | 4 to 6 s | 2.8 GB |
| Restarting afterward | 5 s | 2.1 GB |

The data then takes 1 GB on disk. If all 1,000,000 adjustments are on one bill, each request takes
up to 3 s and 2.3 GB.

Every bill stays in memory, and each run reads them all. Ten years of 1,000 apartments and 100 heads
with short labels take 3 GB, and a run then takes 2 to 3 s, or 3.5 s and 3.5 GB with both quotas full.

Long histories of terms add little. If each of those heads exempts 900 apartments by id and is set
every month, then in the tenth year an edit takes 0.02 s and a run 2 s, and the server holds 3.3 GB.
The slowest edit is one that's dated before 60,000 entries of percentages, and takes 0.3 s.

With ten years of 1,000 apartments, 10 heads and 120,000 payments, a run that adjusts all their
interest takes 0.3 s, and the arrears, which read every bill, take 0.1 s. Nothing limits the number of
payments, and an account with 300,000 takes 0.7 s.

## What's proved, and what's tested
The main promises are proved of the stored bills. A shared cost is divided to the last paisa, an
issued bill never changes, a correction is billed exactly once, and adjustments that only redistribute
a shared cost add up to zero. So are a bill's interest and what's payable on it. It's also proved,
trusting sign-in, that only the right officer can make each change, and that a resident can open only
their own apartment's records.

It's only tested that the routes record what was asked for, that a bill's JSON and text show what's
stored, that a run is refused only when it should be, and who the admin is. The same goes for crashes,
older data and the largest sizes. The lists below say just what each kind of check covers.

`stet prove --thorough` checks the proofs, and `stet test --thorough --scripts` runs the tests.

### Proved of every run
These hold of the stored bills after any run that's accepted (src/promises.stet):
- A correction is billed exactly once. For each apartment, head and issued month, the new bill has
  one adjustment if the earlier bills differ from what's now due, for just that difference, and
  otherwise none. If nothing more is edited, paid or reversed, the next run has no adjustments.
- If a head shares out the same total for a month as it did at the last run, the adjustments to it
  add up to zero, whatever else was edited. Those to a percentage of that head may not.
- Each billed apartment gets one line for each head in force, and no others but interest. It pays
  unless it's exempt, by its own details for that month or else the field's default.
- In every issued month, counting its adjustments:
  - A share's lines add up to its total exactly.
  - Nobody pays more than a head's cap or less than 0. An apartment that's exempt from the head, or
    isn't billed, pays 0 for it.
  - A rate, or a percentage of the apartment's own lines, is rounded to the nearest paisa before any
    cap, or under whole rupees to the nearest rupee.
  - A line in whole rupees has no paise, unless it's a share whose total or cap has some.
- The working of a line or an adjustment has the true figures, or the true reason for an exemption.
  All of a share's payers who aren't capped pay at one rate.
- A working gives its amount exactly, or a share to within a paisa. Under whole rupees, it gives a
  share or a capped line only to within a rupee. Either way, a line is less than ₹1 from its exact
  figure, or from the cap if that's less.
- A neighbor's details reach a working only through a share (see "What a share gives away"), or
  through a percentage of one.
- A line or an adjustment is marked `whole_rupees` if its terms have that, and otherwise isn't. An
  exemption is never marked, and nor is an adjustment with no working.
- A new bill lists the apartment's payments and reversals from where its last bill left off, up to the
  latest. What's payable is all its bills' totals, less all its payments, plus all its reversals.
- Each issued month's interest, counting its adjustments, is what the steps under "Interest" give for
  the stored due dates. That goes by the payments' dates, and not by when they were recorded. The new
  bill has one adjustment for each month that differed, and its own interest last if that's above zero.
- An apartment is left with no interest if, by each month's due date, its unreversed payments cover
  what the months up to that one should have come to, with every correction so far. The same holds if
  they cover all the charges on the bills up to that month's, whichever are corrected later. A bill
  that's issued after its due date still counts, so paying it at once isn't enough.

Those proofs are about drafting a run and saving it with no edit or payment in between, and stop at
the stored bill. That `POST /runs` keeps to this is partly proved: a draft is refused if the data's
revision has moved since. It's only tested that each edit or payment moves the revision, and that a
run is refused if the preview's `revision` that's sent with it is out of date.

### Proved of every route
- No route changes or removes an issued bill or a field, or removes a head or an apartment. Months
  are billed in order, and a bill is added only with its month's run and adjusts only earlier months.
- No route changes or removes a payment or a reversal.
- No route adds a payment with a reference if an unreversed one, under another receipt, has the same
  apartment, amount, date and reference.
- Only a treasurer changes fields, heads, interest, bills and payments, and only a secretary changes
  apartments and their residents. They have to hold that office when the change is made.
- An apartment's stored details, bills and payments can be opened only for an officer or one of its
  residents. This proof doesn't cover looking up which apartment a receipt belongs to, whether it was
  reversed, or whether a payment with a given apartment, amount, date and reference is stored.

The last two trust sign-in, and that a route asks on behalf of its own caller. It's only tested that
nobody but the admin appoints officers.

### Proved of smaller parts
- Looking up an apartment's details, its payments or one bill gives a resident the same answer, or the
  same refusal, whatever is stored as a neighbor's details, bill or payment (src/privacy.stet).
- A payment and its reversal cancel out, in the balance and on every due date.
- The terms or details in force in a month are the latest that have begun. Setting or withdrawing one
  month's entry leaves the other entries as they were.
- A bill that's too long to store in one piece reads back as it was saved (src/pages.stet).
- Dividing a shared cost fails only if nobody has a share, or the payers can't cover it under the cap.

The proofs take the word of Stet's store that it keeps what it's given.

### Checked as it runs
The service checks the quotas as it runs. It also checks that a run takes each head once, and a
percentage after the heads that it's a percentage of, that a new bill's apartment exists, that no head
is named `late-interest`, and that no receipt is given twice or reversed twice.

### Only tested
Runs are compared with a separate model over random years. Those have every kind of term, apartments
and heads that are added late, and random payments, reversals and terms for interest. The tests of
bills check these things:
- The amounts agree with the model, and so does who gets a share's odd paise or rupees.
- A run is refused only for a reason that this page or NOTES.md gives, and no edit makes a circle of
  percentages.
- A share whose cap has paise is still in whole rupees whenever such lines can add up.
- A bill's JSON and its text are right. The text's sums are redone for each bill in those years.
- A run is whole within both quotas, and is otherwise refused for the right one. That's tried on
  random runs with small quotas, and at the real ones on the built program.
- Previews, a run's totals, its due date and `not_yet_due` are right.

The tests of edits and payments check these:
- The routes record the edit or the payment that was asked for.
- A repeated payment gets 409 `already_recorded` with the right receipt, and no other payment does,
  over random histories. A key lasts 24 hours, and belongs to the member who sent it.
- Receipts have no gaps, and a reversal is of the payment that was named.
- An account's balance and its payments are right, and so are the arrears.

The tests of access check these:
- Only the right roles may read the officers' routes, even if a role changes while the request is
  arriving.
- No reply tells a resident a neighbor's flag that only a rate depends on, or which neighbor's
  correction changed a share's sum. In that test there are no odd paise, which can hint at which.
- The right member is the admin after each start, over random histories and through crashes. No route
  makes or unmakes one, and every route treats a former admin as any other member in their role.

The tests of failures, older data and size check these:
- Runs come out right when they race with corrections or payments, and through crashes, a failing disk
  and retries.
- Data from before there were payments, whole rupees or refunds of interest on an overcharge opens and
  reads as it did, on files that those releases wrote.
- An edit to a head needs little memory and time, with the other heads' histories and lists at their
  quotas.
- The largest run can be previewed, issued and read back after a restart, on the built program. The
  scripts try it with 1,000 apartments, and with 300,000 adjustments on one bill.
- 100 heads that each exempt 900 apartments can be set every month, read and billed, on the built
  program. The scripts try 46 months.

Two more scripts take over a minute each, so they're run by hand. slow/longest_bill.stet puts all
1,000,000 adjustments on one bill, and slow/ten_years_of_terms.stet sets those 100 heads for ten years.
This runs the first, and the second is run in the same way:

    stet build && stet build slow/longest_bill.stet --dev -o tmp/longest_bill
    (top=$PWD; cd "$(mktemp -d)" &&
      PROGRAM=$top/tmp/main PORT=8099 URL=http://127.0.0.1:8099 $top/tmp/longest_bill)
