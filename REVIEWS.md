# Reviews

## 2027-01-09, at 868c09c
One small bug, in how a category is shown. I found no wrong figure, lost data, leak or panic.

### Bug: a client is shown a misspelling that the comparison made
- **Input:** approve an estimate with a line at cost for `Außendreh`, or for `οδος`, and enter a crew bill under it. Read the job's bill and its backup as the client.
- **Right answer:** `außendreh` and `οδος`. NOTES.md says that a category is shown in its plain spelling and lower case, and rule 9 says that a client is never shown a misspelling that the comparison made. `οδος` is already plain and in lower case.
- **What it did:** both show `aussendreh` and `οδοσ`. The amounts are right. I saw nothing like it in Arabic or English, so it will be rare at this agency.

### For the owner to decide
README.md or NOTES.md names each of these gaps. I tried them, and they could hurt a user.
1. **One bill can be charged twice.** The references `INV-25` and `INV 25` were both taken, as were `026` and `26`. So were pairs that look alike on screen, as text pasted from a PDF may: `INV-25` with a typed hyphen and with U+2010 or U+2011, and the payee علي with its last letter as the Persian ی (U+06CC). Likewise a cost under کامیرا, in Persian letters, misses the line كاميرا and is absorbed.
2. **A backup that's read while the books change can add up to more than the bill, with no warning.** A line has a limit of 300 and four bills of 100. Read a page of two, void the first bill, and read the next page. The pages list 400, and the bill was 300 throughout.
3. **On a line that's over its limit, an item doesn't match the supplier's bill.** With a limit of 1,000 and three bills of 600, the backup lists 600 and 400, and nothing marks the second as cut short. A client who then sees that bill will find that it's for 600. This is the open question in NOTES.md.
4. **A job that has no estimate closes with no warning.** With 900 of costs, its paperwork was `is_complete`, and it closed with all 900 absorbed. Finance can reopen it.

A paper that's entered again also loses its matches, which took one bill from 900 to 0. The last ticket settled that, and README.md warns of it.

### What I tried
All of it was against the built server, on Postgres.
- 200 random runs of 90 steps against a model of my own, with orders, parts, papers, voids, matches, overruns, advances, closing and reopening. Every refusal, job total and backup item agreed, in pages of 2, 5 and 100.
- Odd amounts, fields, ids and cursors, and 34 pairs of odd spellings as payees and categories.
- No token, a bad token and another client's token. A repeated `Idempotency-Key`, from the same caller and from others.
- Seven races, 60 times each, such as closing against a new advance, a match against two parts, and one bill by three routes. Then 1,000 receipts on one advance from 40 callers, while the backup was read.
- Killing the server during a rush of papers, and sending them all again. Each counted once and whole, and an earlier cursor still worked.
- Size: a backup page took about 0.1 s on a job with 500 lines and 30,000 costs. A paper of 100 lines for 100 jobs took 1 s, or up to 5.5 s among other writes.

I didn't try an upgrade from an older build, or writing to the tables from another program.

## 2027-01-09, at 100b719
This looked where the review above didn't: upgrades, another program's writes, a failing database and long use. One bug, in upgrading from the two oldest builds. It can't touch a database that began on a later build.

### Bug: after an upgrade that was refused, a client can be charged twice for one bill
- **Input:**
  1. Run the build of 6ebf782 (e99ec53 does the same). Approve `crew` at cost up to 50,000, on a job with a shoot of its own. Enter crew bill 41 for 900 from أحمد, and again from احمد.
  2. Stop it, and start today's build. That refuses to start, as README.md says it will, since one bill is there twice.
  3. Go back to the old build, as README.md says, and void one copy. While it's running, enter a crew bill for 900 from حسن with the reference `۱۹`, in Persian digits.
  4. Start today's build, which now starts. Send the crew bill of step 3 again, byte for byte.
- **Right answer:** 409 `duplicate`, and a bill of 1,800.00, by rules 6 and 8. That's what happens if step 2 is left out.
- **What it did:** 201, and a bill of 2,700.00, with no warning. The client's backup lists حسن's `۱۹` twice.
- **Other text:** the same happens if the payee was pasted with a mark of direction (حسن and U+200F) or in joined shapes (U+FEA3 U+FEB4 U+FEE6). It doesn't with plain حسن and `19`.
- **The other way round:** enter حسن's `۱۹` in step 1. In step 3 the old build then takes an exact copy of it, which it refuses if step 2 is left out. Today's build starts with both copies standing, and bills 2,700.00, though README.md says that it won't start on a bill that was entered twice.

A rarer case needs no refusal. A payee that e99ec53 saved with Devanagari digits (`१२`), or with one of a few symbols such as `ϒ` or `㏀`, isn't found after the upgrade, so an exact copy of that bill is taken. Of 62 odd spellings, 7 did that, and none of those was Arabic or everyday English.

### For the owner to decide
1. **A client that tries to approve part of an overrun approves all of it.** `POST /overruns/:id/approve` with `{"amount": 400}`, on an overrun of 1,000, got 200 and raised the bill by 1,000. An answer is final, so nobody can take it back. Likewise `POST /costs/:id/void` with `{"job_id": 1}` voided a shared cost for every job. README.md gives these routes no body, and the reply shows what was done, but a cost with an unknown field gets 400.
2. **A mistyped filter lists everything.** `GET /costs?job=77` and `?paper_id=9` each got 200 and every job's costs. Only the agency can call it.
3. **One of README.md's remedies for a refused upgrade doesn't work as it's written.** The tables' owner is to rename a line of an approved estimate, but that `update` breaks the rule `line_is_final`. It worked with the table's triggers turned off, which README.md doesn't mention.

### What I tried
All of it was against built servers, on Postgres 15.
- Upgrades from five older builds (e99ec53, 6ebf782, 4ff2c78, 7eef7b4 and 0c9b841), five times each, after 200 random steps through the old build's own routes. No cost, bill, actuals, advance or paperwork changed, and old tokens and an old `Idempotency-Key` still worked. After 200 more steps, the costs, commitments and backups still added up. I also followed each of README.md's three remedies.
- 23 writes straight to the tables, such as truncating one, voiding one line of a paper, and marking an order invoiced with no invoice. The database took only one, which set `voided_at` on a standing cost and moves no figure.
- Cutting the database's connections about 280 times, often at a commit, during 1,200 papers and returns of cash from eight callers. Each that was retried with a key counted once, and without a key, just those that got 201 were saved. A dump and restore then kept the figures and the rules.
- A key that's reused on another route, after a refusal, and after its caller's token is replaced. A token that's revoked through another copy of the server. NUL, half a surrogate pair and the longest keys as text.
- Long use: an order with 500 parts, 300 advances with 6,000 receipts for 20 jobs, and 3,000 closed jobs. No single request that I timed took over 0.1 s.

I didn't try another version of Postgres, a pooler or a failover.
