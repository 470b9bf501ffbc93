# Notes

## Open questions about the spec
- **Which sales have to wait?** The spec doesn't say. By default it's sales at a loss, for 30 days
  before and after a related purchase, as in a wash sale. A household can make every sale wait.
- **What is a related purchase?** Here it's any other lot or planned purchase, in any of the
  household's accounts, of a security that the adviser has put in the same group.
- **How long is a holding preserved?** A draft's restrictions last for that draft. A household can
  also have standing protections, which bind every adviser's plans.
- **Can a committed plan be undone?** Here it can't. Its shares leave their lots at once.

## Rules that must always hold
1. No plan sells more shares than a lot holds, even when two advisers commit at once.
2. No plan touches a holding that's protected, or that its draft was told to keep.
3. A lot's original cost divides exactly, to the cent, between its sold and its remaining shares.
4. No plan is committed with a sale inside the waiting period of a related purchase, even one that
   a colleague planned after the draft began.
5. A committed plan is the one that I was shown, and raises at least the cash that I asked for.
6. A plan is saved whole or not at all, and one that was confirmed is never lost.
7. Until I commit, my draft changes nothing for anyone else.
