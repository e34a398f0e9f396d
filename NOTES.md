# Notes

## Open questions about the spec
1. **What should a late load do?** A row is late if its customer has already been loaded with a later date, even by a load that added no version. For now, a late row is accepted if the history already shows its bands on its date, so that an old load can be run again. Otherwise the load is refused, since it would rewrite history. This means that after a date is mistyped far into the future, any load that would change one of those customers is refused whole, until the mistake is undone as README.md describes. Should the package have a call that undoes a load, or refuse dates past a limit that the caller gives?
2. **What if a customer's bands change twice on one date?** For now, the later load wins. The version that it replaces is closed on the date that it opened, so it stays on record but covers no day. So running the first load again undoes the correction without warning, or is refused once the customer has a later date. And a change that's taken back on its date leaves two more versions, though no day's bands changed. The alternatives are to refuse a second change on one date, or to drop the version that it replaces.
3. **What if one load lists a customer twice?** For now, the rows count as one if they land in the same bands. Otherwise the load is refused, since nothing says which row is right.

## Rules that must always hold
1. Two customers with identical bands point to the same profile key.
2. A profile key never comes to mean other bands, and every key in a version resolves.
3. A customer gets a new version only when one of their bands has changed, and the previous one closes on that date.
4. A customer's versions never overlap, and leave no gaps.
5. After a load, each customer in it has the bands of their row on its date. Other customers and earlier dates are as they were.
6. A load that fails changes nothing.
7. A Dimension that's saved reads back the same, and saved data that breaks one of these rules is refused.

## Other rules
- Nothing is ever removed. A profile outlives its last customer, and a customer's last version stays open.
- Profiles are compared by their bands alone. So a lookup whose thresholds change moves a customer at their next load, and leaves old versions as they were.
- Key numbers count up from 0, in the order that combinations are first loaded. A load that fails uses none up. Saved data whose keys are out of order, or that shows a profile was removed, is refused.
- Every row is banded once, before any is checked. So a lookup's failure is reported ahead of any refusal.
