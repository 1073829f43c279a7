# Reviews

## 2027-01-09, at 868c09c
One small bug, in how a category is shown. I found no wrong figure, lost data, leak or panic.

### Bug: a client is shown a misspelling that the comparison made
- **Input:** approve an estimate with a line at cost for `Außendreh`, or for `οδος`, and enter a crew bill under it. Read the job's bill and its backup as the client.
- **Right answer:** `außendreh` and `οδος`. NOTES.md says that a category is shown in its plain spelling and lower case, and rule 9 says that a client is never shown a misspelling that the comparison made. `οδος` is already plain and in lower case.
- **What it did:** both show `aussendreh` and `οδοσ`. The amounts are right. I saw nothing like it in Arabic or English, so it will be rare at this agency.

### For the owner to decide
README.md or NOTES.md names each of these gaps. I tried them, and they could hurt a user.
1. **One bill can be charged twice.** The references `INV-25` and `INV 25` were both taken, as were `026` and `26`. So were pairs that look alike on screen, as text pasted from a PDF may: `INV-25` with a typed hyphen and with U+2010 or U+2011, and the payee علي with its last letter as the Persian ی (U+06CC). Likewise a cost under کامیرا, in Persian letters, misses the line كاميرا and is absorbed.
2. **A backup that's read while the books change can add up to more than the bill, with no warning.** A line has a limit of 300 and four bills of 100. Read a page of two, void the first bill, and read the next page. The pages list 400, and the bill was 300 throughout.
3. **On a line that's over its limit, an item doesn't match the supplier's bill.** With a limit of 1,000 and three bills of 600, the backup lists 600 and 400, and nothing marks the second as cut short. A client who then sees that bill will find that it's for 600. This is the open question in NOTES.md.
4. **A job that has no estimate closes with no warning.** With 900 of costs, its paperwork was `is_complete`, and it closed with all 900 absorbed. Finance can reopen it.

A paper that's entered again also loses its matches, which took one bill from 900 to 0. The last ticket settled that, and README.md warns of it.

### What I tried
All of it was against the built server, on Postgres.
- 200 random runs of 90 steps against a model of my own, with orders, parts, papers, voids, matches, overruns, advances, closing and reopening. Every refusal, job total and backup item agreed, in pages of 2, 5 and 100.
- Odd amounts, fields, ids and cursors, and 34 pairs of odd spellings as payees and categories.
- No token, a bad token and another client's token. A repeated `Idempotency-Key`, from the same caller and from others.
- Seven races, 60 times each, such as closing against a new advance, a match against two parts, and one bill by three routes. Then 1,000 receipts on one advance from 40 callers, while the backup was read.
- Killing the server during a rush of papers, and sending them all again. Each counted once and whole, and an earlier cursor still worked.
- Size: a backup page took about 0.1 s on a job with 500 lines and 30,000 costs. A paper of 100 lines for 100 jobs took 1 s, or up to 5.5 s among other writes.

I didn't try an upgrade from an older build, or writing to the tables from another program.
