# Household portfolio sale drafts

A TCP server that chooses which purchase lots a household sells to raise cash. An adviser opens a
draft, pins prices, and states an amount, a target mix and holdings to keep. The server proposes
sales, with their gains, their tax and a reason for each lot. The adviser adjusts under savepoints
and commits, and the plan is checked again against whatever colleagues have done meanwhile.

## Running it

    stet build
    TOKENS=ann:change-this-to-a-random-token tmp/main --listen 127.0.0.1:9000 --data data

TOKENS has a `name:token` pair for each adviser, with commas between them. Make each token from at
least 16 random bytes. Every adviser can see and change every household. There's no TLS, so listen
on loopback or behind a tunnel. Then, in another bash:

    exec 3<> /dev/tcp/127.0.0.1/9000
    cat >&3 <<END
    AUTH change-this-to-a-random-token
    HOUSEHOLD lee
    SECURITY lee VOO stocks SP500
    SECURITY lee IVV stocks SP500
    SECURITY lee BND bonds
    LOT lee voo-old joint VOO 2019-03-01 100 4000
    LOT lee voo-new joint VOO 2026-06-01 40 4800
    LOT lee bnd kim BND 2022-05-02 120 5400
    BUY lee feb ira IVV 2027-02-01
    BEGIN lee 2027-01-07
    PRICE VOO 100
    PRICE BND 50
    RAISE 3000
    TARGET stocks:60 bonds:40
    PROPOSE
    REASONS
    COMMIT roof
    END
    timeout 1 cat <&3

The last three replies are these. voo-new is at a loss, so it has to wait for the planned purchase.

    OK 3
    amount=3000.00 shortfall=0.00 sales=1 proceeds=3000.00 cost=1200.00 short_term_gain=0.00 long_term_gain=1800.00
    class=bonds target=40.00 before=30.00 after=35.29 worth_after=6000.00
    class=stocks target=60.00 before=70.00 after=64.71 worth_after=11000.00
    OK 3
    lot=bnd class=bonds action=hold reason=mix
    lot=voo-new class=stocks action=hold reason=waiting related=purchase:feb date=2027-02-01
    lot=voo-old class=stocks action=sell reason=least-gain rank=1
    OK 1
    plan=roof date=2027-01-07 adviser=ann amount=3000.00 sales=1 proceeds=3000.00 cost=1200.00 short_term_gain=0.00 long_term_gain=1800.00

## The protocol
A request is one line, and a connection's first is `AUTH token`. The reply is `OK n` and then n lines
of `field=value`, or else `ERR code detail` (src/replies.stet explains the codes). A listing has 50
lines to a page. If it goes on, it begins `OK 50 next=KEY`, and you pass KEY as `after`. After AUTH, a
line that's empty or only spaces gets `OK 0`, and changes nothing.

| Records | |
|-|-|
| `HOUSEHOLD name` | Adds a household. |
| `SECURITY household symbol class [group]` | Lists or changes a security. Those in one group are related. With no group it keeps the one that it has, and a new one gets its own symbol. |
| `LOT household name account symbol date shares cost` | Records a lot, with its total cost. `UNLOT household name` removes one that no plan has sold from, unless it's protected as `lot:NAME`. |
| `BUY household name account symbol date` | Plans a purchase. `UNBUY household name` withdraws it. |
| `PROTECT household scope` | Bars every plan from those holdings, until `UNPROTECT household scope`. |
| `WAIT household days losses\|everything` | Sets the waiting period, and which sales it applies to. It starts as `30 losses`. |
| `RATES household short long withdrawal` | Sets the percents of tax on short-term gains, long-term gains and deferred sales, each from 0 to 70. |
| `ACCOUNT household name taxable\|deferred\|exempt` | Sets an account's kind. Accounts start taxable, and the other kinds are *sheltered*. It has to have a lot, or be sheltered already. |
| `RENAME household old new` | Renames an account, with its lots, planned purchases, kind and protections. The old name has to be in use, and the new one can't be. A name is in use if it has a lot or a planned purchase, or is sheltered. A new name that an `account:` or `holding:` protection has gets `ERR restricted`. |
| `SECURITIES`, `LOTS`, `PURCHASES` or `PLANS household [after]` | Lists them. |
| `PLAN household name [after]`, `POLICY household` | Lists a plan's sales, or the waiting period, the protections, any rates and the sheltered accounts. |

| Drafts | |
|-|-|
| `BEGIN household date` | Opens a draft of sales on that date, from the records as they are now. `ABORT` drops it. |
| `PRICE symbol price` | Pins a price. Each security that's held needs one. |
| `RAISE amount [net]`, `TARGET class:percent ...` | States the cash that's needed, after tax if it's `net`, and the mix to aim for, which adds up to 100. |
| `KEEP scope` | Preserves holdings in this draft, until `UNKEEP scope`. |
| `SELL lot shares` | Sells exactly that much of a lot, until `UNSELL lot`. The server chooses the rest. |
| `PROPOSE` | Chooses the sales, and shows the gains, any tax and the mix. Any change to the draft needs a new one. |
| `SALES [after]`, `REASONS [after]` | Lists the proposal's sales, or why each lot is sold or held. |
| `SAVEPOINT`, `ROLLBACK` or `RELEASE name` | As in SQL. They cover prices and everything else that the adviser stated. |
| `REFRESH` | Takes up colleagues' changes to the records. Kept scopes, including those in savepoints, take a renamed account's new name. |
| `COMMIT name` | Saves the proposal as a plan, and ends the draft. If it's refused, the draft stays open. |

A scope is `lot:NAME`, `account:NAME`, `security:SYMBOL` or `holding:ACCOUNT:SYMBOL`. A name is up to
40 of `a-z 0-9 - _ .`, and a symbol up to 20 of `A-Z 0-9 - .`. Money and percents have up to two
decimal places, and shares and prices up to four.

A group that's named after a listed security has to include it. So a SECURITY that gives any group but
its own symbol or its present group is refused if that group is the symbol of a security in another
group, or else if another security is in the group that's named after this one. The reply is
`ERR exists security=SYMBOL group=GROUP`, with that other security and its group. To take a security
out of a group, give its own symbol as its group, but the one that a group is named after can't leave
until the others have. Older records that break this rule open unchanged, and their groups still don't
relate the security that they're named after, so check them with SECURITIES.

After a REFRESH or a ROLLBACK, a draft may keep a `lot:NAME` that its records no longer have, or
target a class that no security is in, even at 0 percent. PROPOSE then gets
`ERR missing scope=lot:NAME` or `ERR missing class=NAME`, and the draft stays open to be put right.

After a RENAME, a proposal that sells from that account gets `ERR changed lot=NAME` at COMMIT. Send
REFRESH and PROPOSE again. That goes for any sale from an account that the draft knew by another name,
even if the lot now looks as it did. One that sells only from other accounts needs no REFRESH.

Protections follow a renamed account at once, and keeps at REFRESH. **A keep doesn't stop a rename, so
a pair of renames can still move one.** If the kept trust is empty while joint is renamed to trust and
back, then after REFRESH the draft keeps joint and not trust. PROTECT the account to rule that out.

A refused request changes nothing, and the ones after it still run, so read the replies before you
send a real COMMIT. `ERR down unsaved` means that a change wasn't saved. After `ERR down uncertain`
or no reply it may have been, or may be yet, even if no listing shows it. So send it again under the
same name. For a COMMIT on a new connection, BEGIN and draft it again first. A plan that was saved
gets `ERR exists`, and `PLANS` then shows whether it's yours. The connection closes, and its draft
is lost, after `ERR closing`, a line that's neither blank nor a command, 30 idle minutes, or a line
that's left half sent for 30 seconds.

### How sales are chosen
Restrictions come first, then the amount, the kind of account, the mix, and the tax or the gain. With
rates, a class's taxable lots go by the least tax for each dollar, which is the exact gain for each
dollar times its term's rate, so a loss is negative. Otherwise, and in a tie, the lots with the least
gain for each dollar go first, and then the older. The server sells whole shares, or all that's left
of a lot. Until the amount is raised, each share comes from the class that would be furthest over its
target halfway through selling it, so a large share isn't sold for a small excess. If the last share
overshoots, each class keeps those of its last shares that are no longer needed, in the order of the
classes' names. A proposal may still be over by less than one share.

**Cheaper shares that are ranked ahead of a large one are sold even when it alone would do.** If 99
shares at 100 come before one at 15,000, `RAISE 10000` sells them all, for 24,900. KEEP the cheaper
lot, or SELL the large share, to avoid that.

The cash still needed is the amount less the proceeds of the adviser's own sales. A lot is *dear* if
one share, or all that's left if that's less, would raise more than twice that cash. If the other
lots can raise it, the server chooses among them alone. A dear lot then takes no rank, but still
counts in the mix, and the adviser can still SELL it. **If the others can't raise it, even by a cent,
dear lots take their turns like any other,** so a share worth far more than the amount may be sold.

Dear lots are settled across all accounts. The rest are then taken by kind: taxable, deferred and
exempt, skipping kinds that have none. A kind that can't raise what's still needed is sold whole,
unless it's the last. The server chooses within the next kind alone, and holds the later ones whatever
the mix. The adviser can SELL from any account.

**Lots are judged dear once, and not again after a kind has been sold whole.** If the taxable lots
leave 1 of 100,000 to raise, a deferred share worth 150,000 may be sold for it, even if cheaper
deferred shares would do. KEEP that lot to avoid such a sale.

| Reason | The lot is |
|-|-|
| `fixed`, `least-gain` | sold, by the adviser's choice or because its turn came. `rank` is its place in its class. |
| `used-first` | sold whole, with the rest of its kind of account, since that kind can't raise the cash. |
| `more-gain`, `mix`, `not-needed` | held, since lots ahead of it, other classes or the adviser's own sales raise the cash. |
| `dear` | held, since a share would raise over twice the cash that's needed, and other lots raise it. |
| `sheltered` | held, since earlier kinds of account raise the cash. |
| `protected`, `kept`, `waiting` | held by the scope or the related purchase that the line names. |
| `unbought`, `worthless` | held, since it's dated after the sale, or would raise nothing. |

### Tax
With rates, the first line of a proposal and the line of its plan end `tax=T net=N raise=gross|net`,
where N is the proceeds less the tax. The tax is the sum of these, rounded to the cent:
- what the sales' gains add to the tax on the household's committed plans in the same calendar year,
  or 0 if they lower it. A short-term or long-term loss is set against a gain of the other term, and
  each gain that remains is taxed at its rate.
- the withdrawal rate on the whole proceeds of deferred sales.

A sheltered sale shows `term=deferred` or `term=exempt`, and counts in neither total of gains.

`RAISE amount net` needs rates, or PROPOSE gets `ERR incomplete rates`. The server tries a plain RAISE
of the amount, and then of larger sums, until the net reaches the amount or a try falls short. It
proposes the last try, and `shortfall` is what the net lacks.

The *sum due* is the amount plus the last try's tax. Take the lots that the server may choose, less
those that are dear for a plain RAISE of that sum. There are three *stops*: the proceeds of the
adviser's own sales plus all that those lots could raise in taxable accounts, in taxable and deferred
ones, and in all accounts. The next try is for the least stop that's above the last try's proceeds and
below the sum due, or else for the sum due. **The tries needn't find the smallest sale that would do.**

COMMIT gets `ERR changed account=NAME` if it sells from an account that has another kind now, and
`ERR changed tax` if the current rates and plans give another tax, or one where none was shown. Send
REFRESH and PROPOSE again. A committed plan keeps its tax.

Records from before there was tax open as they were saved, but those earlier builds refuse records
that this one has saved.

### Limits
These are by design, and a committed plan can't be undone, so read a proposal before you commit it.
- **A proposal may sell more than it has to,** above all when cheaper shares are ranked ahead of a
  large one (see How sales are chosen).
- **A lot's account isn't checked.** Under a mistyped name, or an account's name from before a RENAME,
  a lot is taxable and lacks that account's protections, with no warning. UNLOT it and record it again.
  Once a plan has sold from it, it can never join the right account, since RENAME doesn't merge them.
- **A held class that the target leaves out has a target of 0,** and doesn't stop PROPOSE. So if a
  colleague moves a security to such a class, all of the cash may come from it after REFRESH.
- **A plan's date isn't checked.** A mistyped year can skip a waiting period, and change a gain's term.
- **A refused KEEP doesn't stop a COMMIT that's sent with it.** A saved script that keeps an account
  by its name from before a RENAME gets `ERR missing`, and may then sell from that account.
- **A lot that's dated after the sale counts in the mix,** though it can't be sold. So the mix that's
  shown may be far from what's held on that day.
- **A loss in a sheltered account waits like any other,** though it counts in no total of gains. WAIT
  can't leave those accounts out, so the cash may come from a later kind of account.

There's room for 100,000 households. Each can have 2,000 securities, 10,000 lots (including sold
ones), 10,000 planned purchases, 1,000 protections, 1,000 sheltered accounts, 10,000 plans and 100,000
sales, and be worth 10^15. A draft can have 1,000 kept scopes and 32 savepoints. A lot has up to 10^8
shares, a price is up to 10^7, a cost or an amount up to 10^12 (which a try may pass), a waiting
period up to 3,650 days, and a line up to 4,096 bytes. For the largest household, a proposal takes
about 35 ms and a commit about 0.2 s. A net amount takes more tries the larger it is and the higher
the rates are. At 10^12 and 70% that household's proposal takes about 0.7 s, and other advisers wait.
Connections are let in as if each needed 16 MB, but the largest draft takes about 55 MB. If memory
runs out, the connection that asks for more is reset, and its draft is lost.

Renames have no quota, and the largest takes about 0.1 s. So that open drafts can follow them, each
holds about 100 bytes of memory until the server restarts.

## What's proved, and what isn't
The proofs start from a parsed request and stop short of a reply's text. They take the store on
trust, and say nothing of a request that panics or never ends. Two jobs that several rules rely on are
only tested: looking up the kind of a lot's account, and passing a request to the code that's proved
for it without refusing it on the way.

### Proved
**A commit** that succeeds, against the household's records at that moment:
- sells no more shares than a lot has left, and none from a lot that differs from what the draft saw
- sells from no account that the draft knew by another name
- leaves alone every lot that's covered by a protection or by one of the draft's kept scopes, even if
  the kept account has been renamed since the draft read the records. If another account has taken
  its name meanwhile, only the rule above is proved of it
- obeys the waiting period around every related lot and planned purchase, in any account, whoever
  added it and whenever
- sells from no account whose kind differs from the one that its sale shows
- has a tax just when the household has rates, which is right for those rates and that year's plans,
  and is between 0 and the proceeds
- raises at least the draft's amount, at the draft's pinned prices, and after that tax if it's net
- saves the proposal's sales and tax unaltered, and a plan with their totals and the draft's date and
  amount
- takes from each lot exactly the shares and the cost that its sale shows, and changes no other record.

A proposal that passes those checks is refused only for its name or a quota, or if the store can't
save it. A commit is one change to the store, and succeeds only after that change has. No request
alters or removes a committed plan or sale, or records a sale from a protected lot.

**A proposal**
- sells only what may be sold, and keeps the adviser's own sales exact
- falls short, gross or net, only if it sells all of every other lot that may be sold and is worth
  something
- is over the amount by less than one share of some lot that the server chose, if it chose any. That
  may be the highest-priced share, so cheaper ones may be sold that aren't needed.

A draft has no proposal while it keeps a lot, or targets a class, that its records lack, or while its
amount is net and they have no rates. Any other draft with an amount, a target, its prices and no
forbidden SELL gets one, unless the household is over the limit on its worth.

**The mix** has one step proved. When the cash is first divided among classes, no swap of exactly equal
worth between two of them could bring the mix closer. The figures that go into that step, and the mix
that the proposal ends with, are only tested.

**A dear lot** is never chosen by the server if the other lots that it could choose can raise the
cash still needed. The proposal is then over the amount by at most twice that cash. That dear lots
take their usual turns when the others can't raise it is only tested.

**A sheltered lot** is never chosen by the server while it leaves shares of an earlier kind that it
could choose, apart from lots held as dear.

**A net amount** is tried in the steps that Tax describes, which come to an end, and the proposal is
the last try. The rules on dear lots, sheltered lots and being over the amount go by that try's amount.
That it sells no dear lot or later kind when all of the others would leave enough is only tested.

**A draft** gets a proposal only from PROPOSE, and loses it at any change to its terms or records. An
adjustment changes just what it names, and none moves a pinned price. A rollback restores exactly its
savepoint's terms, and doesn't undo a refresh. A refresh changes no terms, in the draft or its
savepoints, except that kept scopes follow the renames since its records were read, in their order. A
draft's commands save nothing until COMMIT. A blank line changes neither the draft nor the records.

**A rename** is accepted just when the household exists, the old name is in use, and the new one is
neither in use nor in a protection, unless the store can't save it. It's one change to the store. It
gives the new name to all of the account's lots, planned purchases and protections, keeps its kind,
and leaves the old name unused and taxable. Nothing else in any household's records changes.

**Restrictions**
- A scope covers just the lots with its name, account, security or holding. Securities are related
  just when their groups are the same.
- A protection lasts until its UNPROTECT, and a planned purchase until its UNBUY. After a rename,
  each protection covers just the lots that it did, and renaming the account back restores it.
- Only WAIT changes the waiting period, only RATES the rates, and only ACCOUNT an account's kind. A
  security's group changes only when a SECURITY gives one.
- No request makes a group that's named after a listed security outside it, or adds to such a group.
- Only UNLOT removes a lot. It's accepted just when the lot is unsold and isn't protected by its name.
- A BUY that's otherwise valid is refused, and a LOT gets a warning, exactly when a committed sale
  would have had to wait for it.

**Figures.** A lot's sold and remaining cost add up to its original cost, with the sold part in
proportion to the nearest cent. Proceeds are shares times price to the nearest cent, and a gain is
long-term just when the sale is taxable and after the purchase's first anniversary. A sale from a lot
that doesn't count as a loss never shows a loss of more than a cent.

### Checked at run time
No change is saved if it leaves a lot's shares or cost out of step with its recorded sales. A commit
also works out each sale again, and stops if it isn't the one that was shown.

### Only tested
- The mix that a proposal reaches and shows, the order of lots in a class, whole shares, that no
  class's last share could be spared, and reasons. These are compared with a plain model
  (src/model), in which two advisers revise and commit drafts while the records change.
  That includes which rate each lot is ranked by, and that a try gives what a plain RAISE would.
- That a plan is saved whole or not at all, and that a confirmed one is kept. Crashes and disk failures
  are simulated for plans of 1 and 43 sales, and so are races with a commit (for the same shares, or
  the same loss), a BUY and a PROTECT, and between a PROTECT and an UNLOT.
- That the store saves a rename whole or not at all, and that a draft follows only those that were
  saved. Crashes and disk failures are simulated, and so are races with a commit and another rename.
- Sign-in, parsing, paging, the text of replies, which refusal comes first, when ACCOUNT or SECURITY is
  refused, and that a household over the limit on its worth is refused.
- Most quotas. test/run.stet fills each of those on saved records in the built server.
