# Household portfolio sale drafts

When a client needs cash, an adviser has to choose which of the household's shares to sell. This TCP
server makes that choice under the adviser's restrictions, and shows the gains, the tax and the
investment mix that would follow.

- A **lot** is one purchase of a security in one account, with its own date, shares and cost.
- A **draft** is an adviser's private workspace. It has a copy of the household's records, and the
  prices, the amount, the target mix and the holdings to keep that the adviser states.
- A **proposal** is the server's answer to a draft. It has the shares to sell, and a reason for each lot.
- A **plan** is a proposal that has been committed, after a last check against what colleagues have
  done meanwhile. Its shares leave their lots at once, and it can't be undone.

## An example
Build the server, and start it:

    stet build
    TOKENS=ann:change-this-to-a-random-token tmp/main --listen 127.0.0.1:9000 --data data

The Lees need 3,000 for a roof. In another bash, record their securities, their lots, a purchase that
they plan and their tax rates, and then ask for a proposal:

    exec 3<> /dev/tcp/127.0.0.1/9000
    cat >&3 <<END
    AUTH change-this-to-a-random-token
    HOUSEHOLD lee
    SECURITY lee VOO stocks SP500
    SECURITY lee IVV stocks SP500
    SECURITY lee BND bonds
    LOT lee voo-old joint VOO 2019-03-01 100 4000
    LOT lee voo-new joint VOO 2026-06-01 40 4800
    LOT lee bnd kim BND 2022-05-02 120 5400
    BUY lee feb ira IVV 2027-02-01
    RATES lee 37 15 25
    BEGIN lee 2027-01-07
    PRICE VOO 100
    PRICE BND 50
    RAISE 3000
    TARGET stocks:60 bonds:40
    PROPOSE
    SALES
    REASONS
    END
    timeout 1 cat <&3

The last three replies are these:

    OK 3
    amount=3000.00 shortfall=0.00 sales=1 proceeds=3000.00 cost=1200.00 short_term_gain=0.00 long_term_gain=1800.00 tax=270.00 net=2730.00 raise=gross
    class=bonds target=40.00 before=30.00 after=35.29 worth_after=6000.00
    class=stocks target=60.00 before=70.00 after=64.71 worth_after=11000.00
    OK 1
    lot=voo-old shares=30 price=100.0000 proceeds=3000.00 cost=1200.00 gain=1800.00 term=long
    OK 3
    lot=bnd class=bonds action=hold reason=mix
    lot=voo-new class=stocks action=hold reason=waiting related=purchase:feb date=2027-02-01
    lot=voo-old class=stocks action=sell reason=least-gain rank=1

The server proposes to sell 30 shares of voo-old, with a tax of 270. It holds the bonds, which are
under their target. It also holds voo-new, which is at a loss and has to wait, since the Lees plan to
buy the related IVV. To save the proposal as a plan, commit it:

    echo COMMIT roof >&3
    timeout 1 cat <&3

The reply is the plan:

    OK 1
    plan=roof date=2027-01-07 adviser=ann amount=3000.00 sales=1 proceeds=3000.00 cost=1200.00 short_term_gain=0.00 long_term_gain=1800.00 tax=270.00 net=2730.00 raise=gross

## Reference

### Connections
TOKENS has a `name:token` pair for each adviser, with commas between them. Make each token from at
least 16 random bytes. Every adviser can see and change every household. There's no TLS, so listen on
loopback or behind a tunnel.

A request is one line, and a connection's first is `AUTH token`. The reply is `OK n` and then n lines
of `field=value`, or else `ERR code detail`. A listing has 50 lines to a page. If it goes on, it begins
`OK 50 next=KEY`, and you pass KEY as `after`. After AUTH, a line that's empty or only spaces gets
`OK 0`. A connection closes after 30 idle minutes, or a line that's left half sent for 30 seconds. A
draft is lost when its connection closes.

### Commands
| Records | |
|-|-|
| `HOUSEHOLD name` | Adds a household. |
| `SECURITY household symbol class [group]` | Lists or changes a security. Its class, such as stocks, is its part of the mix. |
| `LOT household name account symbol date shares cost` | Records a lot, with its total cost. |
| `UNLOT household name` | Removes a lot that no plan has sold from, unless it's protected as `lot:NAME`. |
| `BUY household name account symbol date` | Plans a purchase, until `UNBUY household name`. |
| `PROTECT household scope` | Bars every adviser's plans from those holdings, until `UNPROTECT household scope`. |
| `WAIT household days losses\|everything` | Sets the waiting period, and which sales it applies to. It starts as `30 losses`. |
| `RATES household short long withdrawal` | Sets the percents of tax on short-term gains, long-term gains and deferred sales, each from 0 to 70. |
| `ACCOUNT household name taxable\|deferred\|exempt` | Sets an account's kind. Accounts start taxable, and the other kinds are *sheltered*. It has to have a lot, or be sheltered already. |
| `RENAME household old new` | Renames an account, with its lots, planned purchases, kind and protections. |
| `SECURITIES`, `LOTS`, `PURCHASES` or `PLANS household [after]` | Lists them. |
| `PLAN household name [after]` | Lists a plan's sales. |
| `POLICY household` | Lists the waiting period, the protections, any rates and the sheltered accounts. |

| Drafts | |
|-|-|
| `BEGIN household date` | Opens a draft of sales on that date. `ABORT` drops it. |
| `PRICE symbol price` | Pins a price. Each security that's held needs one. |
| `RAISE amount [net]` | States the cash that's needed, which is after tax if it's `net`. |
| `TARGET class:percent ...` | States the mix to aim for, which adds up to 100. |
| `KEEP scope` | Preserves holdings in this draft, until `UNKEEP scope`. |
| `SELL lot shares` | Sells exactly that much of a lot, even a dear or sheltered one, until `UNSELL lot`. The server chooses the rest. |
| `PROPOSE` | Chooses the sales. Any change to the draft needs a new proposal. |
| `SALES [after]`, `REASONS [after]` | Lists the proposal's sales, or why each lot is sold or held. |
| `SAVEPOINT`, `ROLLBACK` or `RELEASE name` | Works as in SQL, on the prices and everything else that the adviser stated. |
| `REFRESH` | Takes up colleagues' changes to the records. |
| `COMMIT name` | Saves the proposal as a plan, and ends the draft. |

A scope is `lot:NAME`, `account:NAME`, `security:SYMBOL` or `holding:ACCOUNT:SYMBOL`. A name is up to
40 of `a-z 0-9 - _ .`, and a symbol up to 20 of `A-Z 0-9 - .`. Money and percents have up to two
decimal places, and shares and prices up to four.

### Errors
A refused request changes nothing, and leaves the draft open unless it closes the connection. Later
requests still run, so read the replies before you send COMMIT. Otherwise a script whose KEEP is
refused, because it has an account's old name, may go on to sell from that account.

| Code | What it means |
|-|-|
| `usage` | The command has the wrong arguments. The detail shows the right ones. |
| `bad` | An argument is malformed or out of range. |
| `exists` | The name is taken, or a group would be named after a security outside it. |
| `missing` | Nothing has that name. At PROPOSE, a REFRESH or a ROLLBACK has left the draft keeping or selling a lot that has gone, or targeting a class that no security is in, even at 0 percent. |
| `state` | The command needs a draft (`no-draft`) or a proposal (`unproposed`), or a draft is already open (`draft-open`). |
| `pinned` | The draft has another price for that security. To change it, roll back to before it was given. |
| `incomplete` | The draft lacks a price, an amount or a target, or the rates for a net amount. |
| `oversold` | The lot doesn't have that many shares left. |
| `restricted` | A protection, a keep or the waiting period forbids it, or the lot isn't bought yet. |
| `short` | The proposal doesn't raise the amount, so it can't be committed. |
| `changed` | A lot to be sold has changed since the draft read it (`lot=NAME`), or its account's kind has (`account=NAME`), or the current rates and plans give another tax, or one where none was shown (`tax`). Send REFRESH and PROPOSE again. |
| `sold` | A plan has sold from the lot, so it can't be removed. |
| `full`, `range` | A quota has been reached, or the household is worth too much (see Limits). |
| `down` | The change wasn't saved (`unsaved`), or it may have been (`uncertain`). |
| `unknown` | The line isn't a command, and the connection closes. |
| `closing` | The connection closes, for a failed sign-in (`auth`), a full server (`busy`), idleness (`idle`), a line that's too long (`long-line`) or a `shutdown`. |

After `ERR down uncertain` or no reply, a change may yet be saved, even if no listing shows it. So send
it again under the same name. For a COMMIT on a new connection, draft it again first. A plan that was
saved gets `ERR exists`, and PLANS then shows whether it's yours.

### Groups and the waiting period
Securities in one group are related. A sale that has to wait isn't made within the waiting period
before or after any other related lot or planned purchase, in any account. A loss in a sheltered
account waits like any other, so the cash may come from a later kind of account. If a committed sale
would have had to wait for a new purchase, BUY is refused, and LOT is recorded with a `warning=waiting`
line. A draft's date isn't compared with the clock, so a mistyped year can skip a waiting period and
change a gain's term.

A SECURITY that gives no group keeps the present one, which for a new security is its own symbol. Give
that symbol to take a security out of a group. A group that's named after a listed security has to
include it, so that one can't leave until the others have. A SECURITY that would break this rule gets
`ERR exists security=SYMBOL group=GROUP`, with the security that's in the way.

### How sales are chosen
Restrictions come first. The *cash still needed* is the amount less the proceeds of the adviser's own
sales, and the server raises it in whole shares, or all that's left of a lot, by these steps.

1. **It sets dear lots aside.** A lot is *dear* if one share, or all that's left if that's less, would
   raise more than twice the cash still needed. If the other lots in all accounts can raise that cash,
   the server chooses among them alone. If they can't, even by a cent, dear lots take their turns too.
2. **It takes the kinds of account in turn:** taxable, deferred and exempt, skipping any with no lots
   to choose. A kind that can't raise what's still needed is sold whole, unless it's the last. The
   server chooses within the next kind alone, and holds the later ones whatever the mix.
3. **It divides the cash among classes.** Each share comes from the class that would be furthest over
   its target halfway through selling it, so a large share isn't sold for a small excess.
4. **It ranks each class's lots.** With rates, taxable lots go by the least tax for each dollar, which
   is the exact gain for each dollar times its term's rate, so a loss is negative. Otherwise, and in a
   tie, the least gain for each dollar goes first, and then the older lot.
5. **It trims any overshoot.** In the order of their names, the classes each keep those of their last
   shares that are no longer needed.

A proposal may still sell much more than it has to, so read it before you commit:
- Cheaper shares that are ranked ahead of a large one are sold even when it alone would do. If 99
  shares at 100 come before one at 15,000, `RAISE 10000` sells them all, for 24,900. To avoid that,
  KEEP the cheaper lot or SELL the large share.
- Lots aren't judged dear again after a kind has been sold whole. If the taxable lots leave 1 of
  100,000 to raise, a deferred share worth 150,000 may be sold where cheaper ones would do, unless you
  KEEP it.

The mix counts every lot that has shares left, even one that's dear, restricted or dated after the
sale, so it may be far from what's held on that day. A class that the target leaves out has a target
of 0. If a colleague moves a security to such a class, all of the cash may come from it after REFRESH.

| Reason | The lot is |
|-|-|
| `fixed`, `least-gain` | sold, by the adviser's choice or because its turn came. `rank` is its place among the lots of its class that the server chose from. |
| `used-first` | sold whole, with the rest of its kind of account. |
| `more-gain`, `mix`, `not-needed` | held, since lots ahead of it, other classes or the adviser's own sales raise the cash. |
| `dear`, `sheltered` | held, since lots that aren't dear, or earlier kinds of account, raise the cash. |
| `protected`, `kept`, `waiting` | held by the scope or the related purchase that the line names. |
| `unbought`, `worthless` | held, since it's dated after the sale, or would raise nothing. |

### Tax and net amounts
With rates, a proposal and its plan show a `tax`, and a `net` that's the proceeds less that tax. The
tax is the sum of these, rounded to the cent:
- what the sales' gains add to the tax on the household's committed plans in the same calendar year,
  or 0 if they lower it. A short-term or long-term loss is set against a gain of the other term, and
  each gain that remains is taxed at its rate.
- the withdrawal rate on the whole proceeds of deferred sales.

A sheltered sale shows `term=deferred` or `term=exempt`, and counts in neither total of gains.

For a net amount, the server tries a plain RAISE of the amount, and then of larger sums, until the net
reaches the amount or a try falls short. It proposes the last try, which needn't be the smallest sale
that would do, and `shortfall` is what the net lacks.

The *sum due* is the amount plus the last try's tax. Take the lots that the server may choose, less
those that are dear for a plain RAISE of that sum. There are three *stops*: the proceeds of the
adviser's own sales plus all that those lots could raise in taxable accounts, in taxable and deferred
ones, and in all accounts. The next try is for the least stop that's above the last try's proceeds and
below the sum due, or else for the sum due.

### Renamed accounts
RENAME needs the old name to be in use, and the new one to be neither in use nor in an `account:` or
`holding:` protection. A name is in use if it has a lot or a planned purchase, or is sheltered.

A draft takes up a rename at REFRESH, when its kept scopes get the new name, even in savepoints. Until
then, COMMIT gets `ERR changed lot=NAME` for a sale from an account that the draft knew by another
name, even if the lot looks as it did. Sales from other accounts need no REFRESH.

A keep doesn't stop a rename, so a pair of renames can move one. If the kept trust is empty while joint
is renamed to trust and back, then after REFRESH the draft keeps joint and not trust. PROTECT the
account to rule that out.

LOT doesn't check its account. Under a mistyped or former name, a lot is taxable and lacks the real
account's protections, with no warning, so UNLOT it and record it again. Once a plan has sold from it,
it can never join the right account, since RENAME doesn't merge them.

### Limits
There's room for 100,000 households. Each can have 2,000 securities, 10,000 lots (including sold
ones), 10,000 planned purchases, 1,000 protections, 1,000 sheltered accounts, 10,000 plans and 100,000
sales, and be worth 10^15. A draft can have 1,000 kept scopes and 32 savepoints. A lot has up to 10^8
shares, a price is up to 10^7, a cost or an amount up to 10^12 (which a try may pass), a waiting
period up to 3,650 days, and a line up to 4,096 bytes.

For the largest household, a proposal takes about 35 ms, a rename 0.1 s and a commit 0.2 s. A larger
net amount or a higher rate takes more tries. At 10^12 and 70%, that household's proposal takes about
0.7 s, and other advisers wait.

Connections are let in as if each needed 16 MB, but the largest draft takes about 55 MB. If memory
runs out, the connection that asks for more is reset. Renames have no quota, and each holds about 100
bytes until the server restarts.

### Records from earlier builds
They open unchanged, but builds from before there was tax refuse records that this one has saved. An
older record may have a group that's named after a security outside it. That doesn't relate the two,
so check the groups with SECURITIES.

## What's proved, and what's only tested
The proofs start from a parsed request and stop short of a reply's text. They take the store on
trust, and say nothing of a request that panics or never ends. Two jobs that several rules rely on are
only tested: looking up the kind of a lot's account, and passing a request to the code that's proved
for it without refusing it on the way.

### Proved
**A commit** that succeeds meets all of these, against the household's records at that moment.
- It sells no more shares than a lot has left, and none from a lot that differs from what the draft saw.
- It sells from no account that the draft knew by another name, or whose kind isn't the one shown.
- It leaves every protected or kept lot alone, even if a kept account has been renamed. If another
  account has taken the kept name meanwhile, only the rule above is proved of the renamed one.
- It obeys the waiting period around every related purchase, whoever added it and whenever.
- It has a tax just when the household has rates. That tax is right, and between 0 and the proceeds.
- It raises at least the draft's amount at the pinned prices, and after that tax if it's net.
- It saves the proposal's sales and tax unaltered, in a plan with their totals and the draft's date
  and amount.
- It takes from each lot exactly the shares and the cost shown, and changes no other record.

A proposal that passes those checks is refused only for its name or a quota, or if the store can't
save it. A commit or a rename is one change to the store, and succeeds only after that change has. No
request alters or removes a committed plan or sale, or records a sale from a protected lot.

**A proposal** is never made while the draft keeps a lot or targets a class that has gone, or for a net
amount with no rates. Any other draft with an amount, a target, its prices and no forbidden SELL gets
one, unless the household is worth too much.
- It sells only what may be sold, and keeps the adviser's own sales exact.
- It falls short, gross or net, only if it sells all of every other lot that may be sold and is worth
  something.
- It's over the amount by less than one share of some lot that the server chose, if it chose any. That
  may be the highest-priced share.
- If the lots that aren't dear can raise the cash still needed, the server chooses no dear lot, and is
  over by at most twice that cash. That dear lots otherwise take their usual turns is only tested.
- The server chooses no sheltered lot while it leaves shares of an earlier kind that it could choose,
  apart from lots held as dear.
- When the cash is first divided among classes, no swap of exactly equal worth between two of them
  could bring the mix closer. The figures that go into that step are only tested.
- A net amount's tries go as described and come to an end, and the last is proposed. The rules here on
  dear lots, sheltered lots and being over go by that try's amount. That it sells no dear lot or later
  kind when all of the others would leave enough is only tested.

**A draft** gets a proposal only from PROPOSE, and loses it at any change to its terms or records. An
adjustment changes just what it names, and none moves a pinned price. A rollback restores exactly its
savepoint's terms, and doesn't undo a refresh. A refresh changes no terms, in the draft or its
savepoints, except that kept scopes follow the renames in order. A draft's commands save nothing until
COMMIT. A blank line changes neither the draft nor the records.

**A rename** in a household that exists is accepted just when its two names are as described, unless
the store can't save it. It gives the new name to all of the account's lots, planned purchases and
protections, keeps its kind, and leaves the old name unused and taxable. Nothing else in any
household's records changes. Each protection covers just the lots that it did, and renaming the account
back restores it.

**The records and restrictions** keep these rules.
- Scopes cover just the lots that they name, and groups relate just their own securities.
- A protection lasts until its UNPROTECT, and a planned purchase until its UNBUY.
- Only WAIT changes the waiting period, only RATES the rates, and only ACCOUNT an account's kind. A
  security's group changes only when a SECURITY gives one.
- No request breaks the rule on a group's name, or adds to a group that already breaks it.
- Only UNLOT removes a lot. It's refused, an otherwise valid BUY is refused, and a LOT gets its
  warning, exactly when the reference says.

**The figures** add up. A lot's sold and remaining cost come to its original cost, with the sold part
in proportion to the nearest cent. Proceeds are shares times price to the nearest cent, and a gain is
long-term just when the sale is taxable and after the purchase's first anniversary. A sale from a lot
that doesn't count as a loss never shows a loss of more than a cent.

### Checked at run time
No change is saved if it leaves a lot's shares or cost out of step with its recorded sales. A commit
also works out each sale again, and stops if it isn't the one that was shown.

### Only tested
- A plain model, in which two advisers revise and commit drafts while the records change, checks the
  mix that a proposal reaches and shows, the order of lots in a class and the rate that each is ranked
  by, whole shares and reasons. It also checks that no class's last share could be spared, and that a
  try gives what a plain RAISE would.
- Simulated crashes and disk failures check that a rename, and plans of 1 and 43 sales, are saved whole
  or not at all, that confirmed ones are kept, and that a draft follows only renames that were saved.
- Simulated races set a commit against another (for the same shares or the same loss), a BUY, a PROTECT
  and a RENAME. Others set a PROTECT against an UNLOT, and a RENAME against another.
- Plain tests cover sign-in, parsing, paging, the text of replies, which refusal comes first, when
  ACCOUNT or SECURITY is refused, and the limit on a household's worth.
- Most quotas are only tested. test/run.stet fills each of those on saved records in the built server.
