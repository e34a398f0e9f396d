# Notes

## Open questions about the spec
None.

## Rules that must always hold
1. Two customers with identical bands point to the same profile key.
2. A key that was given out never goes, and never comes to mean other bands. Every key in a version resolves.
3. A customer gets a new version only when one of their bands has changed, and the previous one closes on that date.
4. A customer's versions never overlap, and leave no gaps.
5. Every version covers at least one day, so no two of a customer's versions start on the same date.
6. A customer's versions depend only on what their bands were on each day, and not on the loads that were replaced on the way.
7. After a load, each customer in it has the bands of their row on its date. Other customers and earlier dates are as they were.
8. A load that fails changes nothing.
9. A Dimension that's saved reads back the same. Saved data that breaks one of these rules is refused, except that a version which covers no day is dropped, and the neighbours that this leaves with the same key are joined. Every key, every customer's key on every day, and every `last_loaded` stay as they were saved.
10. Code under `must not panic` can call `load`.

## Other rules
- A row is late if its customer has been loaded with a later date, even by a load that added no version, or whose change was taken back. A late row is accepted if it agrees with the history, and otherwise refuses the load. There's no limit on dates, so README.md's way to undo a load has to keep working.
- A customer who's listed twice in a load counts once if the bands agree. Otherwise the load is refused.
- The later load on a date wins, so running a load again can undo a correction of the same date.
- No profile or customer is ever removed. A profile outlives the last version that used it, and a customer's last version stays open.
- Profiles are compared by their bands alone. So a lookup whose thresholds change moves a customer at their next load, and leaves old versions as they were.
- Key numbers count up from 0, in the order that combinations are first loaded. A load that fails uses none up. Saved data whose keys are out of order, or that shows a profile was removed, is refused.
- Saved data is checked before any version is dropped. So a version that covers no day still needs a key that resolves and differs from its neighbours', and a date no later than `last_loaded`.
- Every row is banded once, before any is checked. So a lookup's failure is reported ahead of any refusal.
