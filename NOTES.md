# Notes

## Open questions about the spec
None.

## Rules that must always hold
1. No plan sells more shares than a lot holds, even when two advisers commit at once.
2. No plan touches a holding that's protected, or that its draft was told to keep, even in an account
   that's been renamed since the draft read the records.
3. A lot's original cost divides exactly, to the cent, between its sold and its remaining shares.
4. No plan is committed with a sale inside the waiting period of a related purchase, even one that
   a colleague planned after the draft began.
5. A committed plan is the one that I was shown, and raises at least the cash that I asked for.
6. A plan is saved whole or not at all, and one that was confirmed is never lost.
7. Until I commit, my draft changes nothing for anyone else.
8. A security's group changes only when I give one.
9. A lot that's protected by its name stays until I lift that protection.
10. I get no proposal while my draft keeps a lot, or targets a class, that its records no longer have.
11. The server chooses no dear lot when the others can raise the cash, and a proposal falls short
    only if all that may be sold isn't enough. For a net amount, that cash is the last try's.
12. A committed plan's tax is the one that I was shown, is right when it's committed, and never
    changes.
13. A net plan leaves at least my amount after that tax.
14. The server chooses no sheltered lot while it leaves shares of an earlier kind that it could
    choose, apart from lots held as dear.
15. A rename changes no lot's shares, cost or date, no account's kind, and no committed plan.
16. A rename is saved whole or not at all, so an account is never split between two names.
17. A rename never moves a protection from one account to another.
18. No request makes a group that's named after a listed security outside it.

## Other rules
- By default, sales at a loss wait for 30 days before and after a related purchase, as in a wash
  sale. A household can make every sale wait.
- A related purchase is any other lot or planned purchase, in any of the household's accounts, of a
  security in the same group.
- The waiting period includes its last day on both sides, so 0 days still covers the same day.
- A lot is at a loss if all of its original shares, at the pinned price, are worth less than it cost.
  So a sale from a lot that breaks even doesn't wait, even if rounding shows a loss of one cent.
- A lot's own purchase doesn't hold it up. Any other related lot does, even one that has been sold,
  or that the same plan sells.
- A planned purchase counts until it's withdrawn, even after its date. Once it's made, record its lot
  and withdraw it.
- A purchase can't be planned within the waiting period of a committed sale that would have had to
  wait for it. A lot that was really bought then is recorded, with a `warning=waiting` line.
- To take a security out of a group, give its own symbol as its group. The security that a group is
  named after can't leave until the others have. A group's `ERR exists` comes before `ERR full`.
- A new waiting period or group applies to later commits and purchases, and undoes nothing.
- The date of the sales is the adviser's to give, and isn't compared with the clock.
- A gain is long-term from the day after the purchase's first anniversary.
- A year's gains are those that its plans were saved with, including plans that have no tax, or are
  dated after the draft. A new kind for an account doesn't change them.
- Rates can be changed but not removed. Rates of 0 still count as rates.
- A lot that's sold out is enough for ACCOUNT, but a planned purchase isn't. An account stays
  sheltered after its last lot is removed.
- If the adviser's own sales raise the cash, a sheltered lot has `reason=not-needed` like any other.
- A try that falls short sells all that it can. The stops leave out every lot that's dear for the sum
  due, even when the others can't raise that sum.
- If several accounts have changed kind, COMMIT may name any one. `ERR changed account` and
  `ERR changed tax` come before `ERR full`.
- The mix counts every lot that has shares left, including those that can't be sold. A class that
  the target leaves out has a target of 0. Missing the target doesn't stop a commit, and nor does a
  colleague's change that only moves the mix.
- A commit is refused if a colleague has sold from one of its lots since the draft began or was
  refreshed, even if enough shares are left.
- Whether a lot is dear goes by what its share would raise, rounded to the cent. Exactly twice the
  cash that's needed isn't dear.
- If several things stop a proposal, the refusal may name any one.
- A committed plan can't be undone. Its shares leave their lots at once.
- An amount of 0 is allowed, so a plan may have no sales.
- A draft's restrictions last for that draft. A household's protections bind every adviser's plans.
- A scope has to cover some lot when it's given. It then covers later lots too.
- Only a protection by the lot's name stops UNLOT, and not a wider one or anyone's draft.
  `ERR missing` and `ERR sold` come first. A wider scope that covers nothing doesn't stop PROPOSE.
- Old records may have a protection whose lot has already gone. It doesn't stop a proposal. POLICY
  lists it, and UNPROTECT lifts it.
- After a rename, UNPROTECT takes the new name, and so does UNKEEP once the draft is refreshed. A
  protection keeps its place in POLICY. An account that's later given the old name inherits neither.
- A scope alone doesn't put a name in use. A kept one that already has the new name stays, and covers
  the renamed account. Two kept scopes that become the same are one.
- An account that's renamed and then given its name back hasn't changed, so it doesn't stop a COMMIT.
- A draft knows the accounts that are in use in its records, and those that it keeps. At COMMIT, any
  other counts as the account whose name it's given, as if its lots had been recorded under that name.
- A pinned price can be changed only by rolling back to before it. A rollback doesn't undo a refresh.
- Proceeds, costs and tax round to the nearest cent, and half a cent rounds up.
- A blank line restarts the idle time. One with a tab isn't blank, and closes the connection.
- A connection isn't promised room for the largest draft (see Limits in README.md).
