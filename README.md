# Housing society charge heads

An HTTP service that bills the apartments of a housing society each month. The treasurer defines
fields, such as floor area, and charge heads, which are the lines of a bill. The secretary keeps the
apartments' details. Residents see their own bills, with the working of each line. An issued bill
never changes, and a backdated correction becomes itemized adjustments on the next one.

## Running it

    stet build
    ADMIN_NAME=chair ADMIN_PASSWORD='a long password' tmp/main

It listens on 127.0.0.1:8080 and keeps its data in data/. `HOST`, `PORT` and `DATA` change those,
and `HOSTS` lists the names that it answers to. In another shell:

```sh
api() { curl -s -w '\n' -X "$2" "127.0.0.1:8080$3" -H "Authorization: Bearer $1" ${4:+--json "$4"}; }
token() {
  curl -s "127.0.0.1:8080$1" -d "name=$2&password=a long password" | sed 's/.*"token":"\([^"]*\)".*/\1/'
}

chair=$(token /login chair) tara=$(token /join tara) sam=$(token /join sam) ann=$(token /join ann)
api $chair PUT /members/tara/role '{"role":"treasurer"}'
api $chair PUT /members/sam/role '{"role":"secretary"}'

api $tara POST /fields '{"name":"area","kind":"number"}'
api $sam POST /apartments '{"id":"A-1","from":"2026-01","details":{"area":500}}'
api $sam POST /apartments '{"id":"A-2","from":"2026-01","details":{"area":1000}}'
api $sam PUT /apartments/A-1/residents/ann
api $tara POST /heads '{"name":"water","label":"Water","from":"2026-01",
  "terms":{"method":{"type":"share","total":1000,"by":"area"}}}'
api $tara POST /runs '{"month":"2026-01"}'

# A-1 turns out to have been 600 square feet all along.
api $sam PATCH /apartments/A-1/from/2026-01 '{"details":{"area":600}}'
api $tara GET /previews/2026-02
api $tara POST /runs '{"month":"2026-02"}'
api $ann GET /apartments/A-1/bills/2026-02/text
```
```text
Bill for A-1, 2026-02

Charges
  Water                                                       ₹375.00
    ₹1,000.00 is shared by area. Yours is ₹1,000.00 × 600 ÷ 1600.

Adjustments to earlier months
  Water, 2026-01                                               ₹41.67
    Should have been ₹375.00, and ₹333.33 was charged.
    ₹1,000.00 is shared by area. Yours is ₹1,000.00 × 600 ÷ 1600.

  Total                                                       ₹416.67
```

## How bills are worked out
A **field** is a `number` or a `flag`, and may have a `default`. A head's **terms** have a `method`:

| Method | Each apartment pays |
|-|-|
| `{"type":"rate","rate":2.5,"per":"area"}` | The rate for each unit, to the nearest paisa, with a half going up |
| `{"type":"share","total":9000,"by":"area"}` | Its part of the total. Odd paise go to those who lost most in rounding down, and in a tie to the id that sorts first |
| `{"type":"percent","percent":18,"of":["water"]}` | That much of its own other lines, rounded as a rate is |
| `{"type":"stopped"}` | Nothing |

Without `per` or `by`, every apartment counts as 1. Terms may also have a `cap`, which is the most
that one apartment pays in a month, and exemptions: `exempt_apartments` lists ids, `exempt_if` lists
flags of which any exempts, and `only_if` lists flags that must all be set. What a cap or an
exemption takes off a share is divided among the others.

Terms and details are dated by month, and each holds until the next one's month. To correct the
past, set one from an earlier month. Each **run** issues one month's bills. It works out the issued
months again, and wherever what's due differs from what has been charged, it adds an adjustment for
that apartment, head and month.

## Routes
Bodies are JSON, money is in rupees, and a month is written 2026-01. A refusal has an `error` code
and a `message`. A write that's repeated with the same `Idempotency-Key` header is done only once.

| Who | Route | Body |
|-|-|-|
| Anyone | `POST /join`, `POST /login` | `name`, `password` |
| | `GET /healthz` | |
| Any member | `GET /me`, `POST /logout` | |
| | `POST /password` | `old_password`, `new_password` |
| Admin | `PUT /members/:name/role` | `role`: `treasurer`, `secretary` or `resident` |
| Admin, secretary | `GET /members?after=&limit=` | |
| Treasurer | `POST /fields` | `name`, `kind`, `default` |
| | `POST /heads` | `name`, `label`, `from`, `terms` |
| | `PATCH /heads/:name` | `label` |
| | `PUT /heads/:name/from/:month`, and `DELETE` to withdraw | The whole of the terms |
| | `POST /runs` | `month`, and a preview's `revision` to be refused if anything has changed since |
| Secretary | `POST /apartments` | `id`, `from`, `details` |
| | `PATCH /apartments/:id/from/:month` | `details`, and `billed` to stop or resume its bills. A null withdraws that month's entry |
| | `PUT` or `DELETE /apartments/:id/residents/:name` | |
| Both officers | `GET /fields`, `/heads`, `/heads/:name`, `/apartments`, `/apartments/:id/residents` | |
| | `GET /runs`, `/runs/:month`, `/previews/:month`, `/previews/:month/bills/:id` | |
| Officers, its residents | `GET /apartments/:id`, and under it `/bills`, `/bills/:month`, `/bills/:month/text` | |

NOTES.md has the open questions, the limits and the smaller rules.

## What's proved, and what's tested
Proved:
- A head's shares add up to its total exactly. Each is within a paisa of one common rate, or is the
  cap where that's less. A division is refused only if the payers can't cover the total under the cap.
- A head's amount is never over its cap, and is 0 for an apartment that's exempt or isn't billed.
- A rate or a percentage is rounded to the nearest paisa of what it's applied to, before any cap.
- For one head and month, the differences that are found bring each apartment from what it was
  charged to what's due. There's at most one for each, and none if the two are equal. They add up to
  zero if a share's total is what was charged.
- No route changes or removes an issued bill. Only the treasurer's requests change fields, heads and
  bills, and only the secretary's change apartments and their residents.
- An apartment's stored details and bills can be opened only for an officer or one of its residents.
  That trusts sign-in, and that a route asks on behalf of its own caller.

Checked on every change: months are billed in order, and a bill is added only with its month's run.

Only tested:
- Finding the terms, details and weights in force in a month, adding up what earlier bills charged,
  and putting the amounts and differences on the right bills. So "exactly once" is tested as a
  whole, against a separate model, over a year of random corrections.
- The working and its wording, previews, totals, and who may read the officers' routes.
- Runs that race with corrections, crashes, a failing disk and retries.
- The largest run that's allowed, on the built program. It takes about a second and under 1 GB.
