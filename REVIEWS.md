# Reviews

## 2027-01-08, after "Rename an account" (491d361)
One bug was found, which takes an unusual series of steps. In the cases below, X and D are stocks,
and a draft is dated 2027-01-07, with X at 100 and `TARGET stocks:100`.

### Bug: a commit sells from a kept account that has been renamed
1. Send `LOT d x joint X 2020-03-02 100 9000` and `LOT d y trust X 2020-03-02 100 1000`.
2. My draft has `KEEP account:trust` and `RAISE 1000`. PROPOSE sells 10 of x.
3. A colleague moves x into the trust, and gives the trust the name that's now free: `UNLOT d x`,
   `LOT d x trust X 2020-03-02 100 9000` and `RENAME d trust joint`.
4. I send `COMMIT p`, with no REFRESH.

**The right answer** is `ERR changed lot=x`. The ticket refuses a sale from a renamed account until
REFRESH, and x is in the account that I kept (NOTES.md, rule 2).

**The program** replied `OK 1`, and saved a plan that sells 10 of x. Without the RENAME it replies
`ERR changed lot=x`, and with PROTECT in place of KEEP it replies `ERR restricted`. If I send REFRESH
and PROPOSE at step 4, it holds x with `reason=kept scope=account:joint`.

### For the owner to decide
These follow from rules in README.md or NOTES.md, but could hurt a user. Each was seen.
1. **Should a class's earlier lots be sold when its last share raises all the cash?** Take
   `LOT r x joint X 2020-03-02 99 9000`, `LOT r d joint D 2020-03-02 1 10000`, `RATES r 37 15 25` and
   D at 15000. `RAISE 10000` sells everything, for 24,900 and a tax of 885. The share of d alone
   raises 15,000, with a tax of 750. `KEEP lot:x` avoids it. You've accepted that a dear share may be
   sold, but README.md's "the classes keep what's no longer needed" reads as if x would be kept.
2. **Should RENAME refuse a new name that a protection still has?** Protect `account:trust`, and UNLOT
   its only lot to correct it. Meanwhile someone sends `RENAME a joint trust` by mistake, and undoes
   it with `RENAME a trust joint`. POLICY now protects joint and not trust, though nobody sent
   UNPROTECT. Once the trust's lot is recorded again, a plan sells from it.
3. **How should one lot with a mistyped account be put right?** Account ira is deferred and
   protected, and one of its lots is recorded under iar. That lot counts as taxable and unprotected,
   so it's sold. After that commit, RENAME gets `ERR exists` and UNLOT gets `ERR sold`, so it can never
   join ira. A lot that's recorded under an account's old name after a RENAME is likewise accepted
   with no warning, and is the one that's proposed.
4. **Should PROPOSE stop when a held class isn't in the target?** With `TARGET stocks:60 bonds:40`, a
   colleague moves X to equity. If any other security is still listed in stocks, even one with no
   lots, there's no `ERR missing class` after REFRESH, and all of the cash comes from X.
5. **Should a plan's date be checked?** `BEGIN k 2072-01-07`, for 2027, commits a loss that should
   have waited for a purchase on 2027-02-01, and calls it long-term. The plan can't be undone.
6. **Should a refused KEEP stop a COMMIT that's sent with it?** A saved script with
   `KEEP account:trust`, run after trust has been renamed, gets `ERR missing scope=account:trust`.
   Its PROPOSE and COMMIT still run, and sell from that account.

### What else was tried, with nothing wrong
All of it was on the built server.
- 1,500 random households against a separate model, each with two advisers: 4,715 renames, 25,484
  proposals and 3,721 commits, with scopes, savepoints, kinds, tax, net amounts and the edges of the
  waiting period. That model checks the order of lots, but not how cash is divided among classes.
- A household at its quotas on securities, lots, purchases and protections, with the longest names,
  and a draft with 1,000 kept scopes and 32 savepoints. No rename, proposal or commit took over 0.4 s.
- `kill -9` during or just after 25 renames of that household, and a rename that the disk refused.
  No account was split, and no confirmed rename was lost.
- Two advisers committing 10,000 plans while two others renamed a kept and a protected account, and
  a REFRESH after 200,000 renames (0.1 s).
- A stranger, a repeated RENAME, a request cut short, and odd names, numbers and dates.
- A second server on the same data (exit 3), a log cut short (exit 4), and data reached by a link.

## 2027-01-08, a second look at the same code (ffd45ec)
No new bug was found. This review looked where the one above didn't, and that one's bug and questions
are still open. Below, X and D are stocks and B is bonds. A draft is dated 2027-01-07, with X at 100
and B at 50.

### For the owner to decide
These follow from rules in README.md or NOTES.md, but could hurt a user. Each was seen.
1. **Should a net amount sell a dear or sheltered lot when the others leave enough after tax?** Take
   `LOT n x joint X 2026-06-01 100 2000`, `LOT n b joint B 2020-03-02 40 8000`,
   `LOT n d joint D 2020-03-02 1 100000` and `RATES n 37 15 25`, with D at 700000 and
   `TARGET bonds:100`. `RAISE 10000 net` sells d, for **700,000 and a tax of 90,000**, and that
   commits. With `KEEP lot:d` it sells x and b, and nets 11,260 after a tax of 740. The first try
   doesn't reach b's loss, so the second asks for 12,960, which is more than x and b raise. With 100
   shares of X in a deferred account in place of d, it withdraws 1,000 that isn't needed. These are
   the tries that you asked for, but README.md doesn't warn of this case.
2. **Should a group be refused if it's the symbol of a security in another group?** Send
   `SECURITY g VOO stocks SP500`, and then `SECURITY g IVV stocks VOO` to relate IVV to VOO. Both get
   `OK 0`, but the two aren't related. With `BUY g feb joint IVV 2027-02-01` planned, a loss on VOO
   commits with no wait. Also, NOTES.md's way to take a security out of a group does nothing if the
   group is named after it: while IVV's group is VOO, `SECURITY g VOO stocks VOO` leaves them related.
3. **Should a lot that's dated after the sale count in the mix?** I hold 10,000 each of X and B, and a
   lot of 1,000 X is dated 2028-01-02. With `TARGET stocks:50 bonds:50`, `RAISE 10000` sells all the X
   that I hold and no B. It shows stocks at 90.91 percent afterwards, though on that day they're at 0.
4. **Should a loss in a sheltered account wait?** It counts in no total of gains, but it's held as
   `reason=waiting` like any other. With a purchase of X planned, my only deferred lot was held for
   that reason, and the cash came from an exempt account. WAIT can't leave out sheltered accounts.
5. **Should a blank line close the connection?** It gets `ERR unknown command`, so pressing Enter
   twice loses the draft and its savepoints. In a script of 5,000 LOTs, one blank line stopped the
   rest. A line that's left half sent for 30 seconds also closes it, which README.md doesn't say.

### What else was tried, with nothing wrong
All of it was on the built server.
- How cash is divided among classes: 17,829 proposals in 1,500 random households, against a separate
  model that sells one share at a time, with kinds, tax, net amounts and earlier plans. 7,523 of them
  sold from several classes. Every total, tax and mix was right. The sales differed in two: one had
  classes within two cents of a tie, and one also sold a lot's last 0.0067 share, which added no cent.
- Records saved by the builds from before tax and before renames, after a stop and after a kill. They
  open unchanged, and going back to the build from before tax is refused (exit 4).
- 1.2 million lots in 20,000 households, with a draft open through a rename and three rewrites of the
  log. A restart took 2.4 s. Twelve kills while the log was being rewritten lost no confirmed plan.
- About 370 flipped bytes, and each of the log's files removed in turn. The server either showed the
  same records or refused to start (exit 4).
- The data folder moved, removed or overwritten while in use. The server refuses changes, though in
  two cases it confirmed one more commit first. When a moved folder is put back, it recovers, and an
  open draft still follows renames. A sync that fails on an intact folder wasn't tried.
- A full memory limit, 3,000 silent strangers, a client that doesn't read, one that half closes, CRLF,
  the longest line, odd TOKENS, and paging through names that begin with one another.
- The slowest requests found. SELL takes about 6 ms when 18,000 lots and purchases are all in the
  waiting period, so 9,000 SELLs took 51 s. LOT and BUY take about 45 ms near 99,000 committed sales.
