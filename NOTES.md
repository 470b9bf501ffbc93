# Notes

## Rules that must always hold
1. No plan sells more shares than a lot holds, even when two advisers commit at once.
2. No plan touches a holding that's protected, or that its draft was told to keep, even in an account
   that's been renamed since the draft read the records.
3. A lot's original cost divides exactly, to the cent, between its sold and its remaining shares.
4. No plan is committed with a sale inside the waiting period of a related purchase, even one that
   a colleague planned after the draft began.
5. A committed plan has the sales and the tax that I was shown, and never changes. Its tax is right
   when it's committed, and it raises at least my amount, after that tax if the amount is net.
6. A plan or a rename is saved whole or not at all, and a plan that was confirmed is never lost.
7. Until I commit, my draft changes nothing for anyone else.
8. A security's group changes only when I give one, and no request makes a group that's named after a
   listed security outside it.
9. A lot that's protected by its name stays until I lift that protection.
10. I get no proposal while my draft keeps a lot, or targets a class, that its records no longer have.
11. A proposal falls short only if all that may be sold isn't enough.
12. The server chooses no dear lot when the others can raise the cash, which for a net amount is the
    last try's. It chooses no sheltered lot while it leaves shares of an earlier kind that it could
    choose, apart from lots held as dear.
13. A rename changes no lot's shares, cost or date and no account's kind, and never moves a protection
    from one account to another.

## Other rules
These are the ones that neither SPEC.md nor README.md gives.

### Connections
- A blank line restarts the idle time. One with a tab isn't blank.

### Groups and the waiting period
- The waiting period includes its last day on both sides, so 0 days still covers the same day.
- A lot is at a loss if all of its original shares, at the pinned price, are worth less than it cost.
  So a sale from a lot that breaks even doesn't wait, even if rounding shows a loss of one cent.
- A related lot holds up a sale even if it has been sold, or the same plan sells it.
- A planned purchase counts even after its date. Once it's made, record its lot and withdraw it.
- A new waiting period or group applies to later commits and purchases, and undoes nothing.
- A SECURITY may always give its own symbol or its present group. Any other group is refused first if
  it's the symbol of a security in another group, and then if another security is in the group that's
  named after this one. Both come before `ERR full`.

### Tax and accounts
- Half a cent rounds up, in proceeds, costs and tax.
- A year's gains are those that its plans were saved with, including plans that have no tax, or are
  dated after the draft. A new kind for an account doesn't change them.
- Rates can be changed but not removed. Rates of 0 still count as rates.
- A lot that's sold out is enough for ACCOUNT. An account stays sheltered after its last lot is removed.

### Proposals and commits
- An amount of 0 is allowed, so a plan may have no sales.
- Whether a lot is dear goes by what its share would raise, rounded to the cent.
- `reason=not-needed` comes before `dear` and `sheltered`.
- A try that falls short sells all that it can. The stops leave out every lot that's dear for the sum
  due, even when the others can't raise that sum.
- If several things stop a proposal, the refusal may name any one.
- Missing the target doesn't stop a commit, and nor does a colleague's change that only moves the mix.
- A lot has changed if a colleague has sold from it, even if enough shares are left.
- If several accounts have changed kind, COMMIT may name any one. `ERR changed account` and
  `ERR changed tax` come before `ERR full`.

### Scopes and renames
- A scope has to cover some lot when it's given. It then covers later lots too.
- PROPOSE isn't stopped by a scope that covers nothing, unless it's a kept `lot:NAME`.
- At UNLOT, `ERR missing` and `ERR sold` come before `ERR restricted`.
- Old records may have a protection whose lot has already gone. POLICY lists it, and UNPROTECT lifts it.
- After a rename, UNPROTECT takes the new name, and so does UNKEEP once the draft is refreshed. A
  protection keeps its place in POLICY. An account that's later given the old name inherits neither.
- A kept scope that already has the new name stays, and covers the renamed account. Two kept scopes
  that become the same are one.
- An account that's renamed and then given its name back hasn't changed, so it doesn't stop a COMMIT.
- A draft knows the accounts that are in use in its records, and those that it keeps. At COMMIT, any
  other counts as the account whose name it's given, as if its lots had been recorded under that name.
