# Notes

## Open questions about the spec
- If a late file and a load that's already in share a date and a customer, which should win? The ticket ends a late row at the first later load, and that's taken to mean a later date. So the late file wins, as the later of two loads on one date does.

## Rules that must always hold
1. Two customers with identical bands point to the same profile key.
2. A key that was given out never comes to mean other bands, even after a clearing or a restart. It resolves unless its profile is cleared, and every key in a version resolves.
3. A customer gets a new version only when one of their bands has changed, and the previous one closes on that date.
4. A customer's versions never overlap, and leave no gaps.
5. Every version covers at least one day, so no two of a customer's versions start on the same date.
6. A customer's versions depend only on what their bands were on each day, and not on the loads and corrections that were replaced on the way.
7. After a load, each customer in it has the bands of their row on its date. Other customers and earlier dates are as they were.
8. A load or a correction that fails changes nothing.
9. A Dimension that's saved reads back the same. Saved data that breaks one of these rules is refused, except that a version which covers no day is dropped, and the neighbours that this leaves with the same key are joined. Every key, every customer's key on every day, and every `last_loaded` stay as they were saved.
10. Code under `must not panic` can call `load`, `correct`, `load_late`, `redate` and `clear_unused_profiles`.
11. After a correction, each customer in it has their row's bands throughout the period. No day outside it, and no other customer, has changed.
12. A correction's report covers exactly the days whose key changed, each once, with the right old and new keys.
13. A clearing takes out exactly the profiles that no version uses, and returns each of them once. Nothing else clears a profile.
14. After a clearing, every customer has the same bands on every day as before it, and the same `last_loaded`. Loads and corrections accept the same rows as they would have without it.
15. A late file's row holds from the file's date until the first later load that lists its customer, or for good if none does, whatever was corrected in those days. The file is all or nothing, changes no other day or customer, and reports exactly the days whose key changed.
16. Where nobody has been corrected, putting in a late file and undoing a mistyped date, early or late, give each customer the bands on every day, and the `last_loaded`, that timely, rightly dated files would have.
17. Undoing a date is all or nothing, and discards only the corrections that README.md names.
18. A program that was released with the package at fd05ecd or later builds with no extra step. So a Dimension's fields, its claims and the code that saves and reads it can't change. For an earlier release, or a change of bands, README.md gives a step that keeps the data.

## Other rules
- A load's row is late if its customer's `last_loaded` is a later date, even from a load that added no version, or whose change was taken back. A late row is accepted if it agrees with the history as it's been corrected, and otherwise refuses the load. There's no limit on dates, so README.md's ways to undo a load have to keep working.
- A correction with an end moves `last_loaded` up to that end, even if no day changed. One with no end sets it to the first day, even if that's earlier, and adds a customer who has never been loaded.
- A correction is refused if its end isn't after its first day, even with no rows. Next it's refused at the first row that conflicts with an earlier one, or whose customer has no version on the end's date. These refusals have a type of their own, since importers match every case of a load's `Refusal`.
- A report's entry is as long as it can be with one old key. Entries come in the order that customers first appear in the rows, and then by date.
- A late file numbers keys, brings back cleared profiles and orders its report as a correction does. Undoing a date does those as if its files' rows came in date order.
- A correction's time doesn't grow with the customers that it doesn't list.
- A customer who's listed twice in a load or a correction counts once if the bands agree. Otherwise it's refused.
- The later load on a date wins, so running a load again can undo another load of the same date, or a correction with no end that began on it.
- No customer is ever removed, and a customer's last version stays open. A profile outlives the last version that used it, until a clearing.
- A clearing returns its profiles in the order that they were listed, and the rest keep their order. A cleared key finds no bands.
- A cleared profile is listed again, with its old key and in its old place, when a load or a correction brings its bands, or when saved data has a version with its key.
- A clearing needn't free space. The bands of a cleared profile stay in memory and in saved data.
- `Saved` can't gain a field, since importers build it and take it apart. So a cleared profile is saved in `profiles`, under an id whose number is its key's plus 2^32. Earlier releases refuse such data.
- Profiles are compared by their bands alone. So a lookup whose thresholds change moves a customer at their next load, and leaves old versions as they were.
- Key numbers count up from 0, in the order that combinations first come in a load or a correction. One that fails uses none up. Saved data whose keys are out of order, or that lacks the bands of a key that was given out, is refused.
- Saved data is checked before any version is dropped. So a version that covers no day still needs a key that resolves and differs from its neighbours', and a date no later than `last_loaded`.
- Every row is banded once, before any is checked. So a lookup's failure is reported ahead of any refusal. In undoing a date, a missing file is reported ahead of a conflict.
