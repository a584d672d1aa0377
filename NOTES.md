# Notes

## Open questions about the spec
1. **Do a case's terms run one after another?** The spec says that a correction "moves start dates"
   and that orders add days, so they do: an order starts on its effective date, or when the term
   before it ends if that's later. There's no way to order concurrent terms.
2. **How is an order written?** The spec gives no layout, so the program reads labeled lines in the
   plain-text body, as README.md shows. Each order needs a number, so that another can name it.
3. **If a correction is itself superseded, does the order that it voided come back?** No. To
   restore a term, the court issues it again under a new number.
4. **What if two messages give one order number different contents?** Choosing either would depend
   on arrival or be a guess, so neither is applied, and both are reported as unreadable until a
   correction supersedes that number. Whatever either of them supersedes is still voided.
5. **Can an order supersede one in another case?** No. Order numbers belong to their case, since
   two cases may each have an order 1.

## Rules that must always hold
1. The same set of orders gives the same sentences, whatever order they arrived in.
2. A voided order never adds days to any term.
3. An applied order's end date is its start date plus its term in days.
4. Every message ends up applied, superseded or reported as unreadable. None is dropped.
5. Nobody serves an order twice because it was sent twice.
6. A term starts as soon as its order is in effect and the case's earlier terms have ended, and
   never before.
