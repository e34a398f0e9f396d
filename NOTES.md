# Notes

## Rules that must always hold
1. Two customers with identical bands point to the same profile key.
2. A key that was given out never comes to mean other bands, even after a clearing or a restart. It resolves unless its profile is cleared, and every key in a version resolves.
3. A customer's versions never overlap and leave no gaps. Each covers at least one day, and the last is open.
4. A customer gets a new version only when one of their bands has changed, and the previous one closes on that date. So their versions depend only on what their bands were on each day.
5. A call that fails changes nothing.
6. A row gives its customer its bands on the days below. No other customer changes.
   - In a load, that's the load's date. Earlier days don't change.
   - In a correction, it's the whole period. No other day changes.
   - In a late file, it's from the file's date until the first load of a later date that lists the customer, or for good if none does, whatever was loaded or corrected for those days. No other day changes.
7. The report of a correction or a late file covers exactly the days whose key changed, each once, with the right old and new keys.
8. Where nobody has been corrected, putting in a late file and undoing a mistyped date, early or late, give each customer the bands on every day, and the `last_loaded`, that timely, rightly dated files would have. Undoing a date discards only the corrections that README.md names.
9. A clearing takes out exactly the profiles that no version uses, and returns each of them once. Nothing else clears a profile. It changes no customer's bands or `last_loaded`, and so no row's acceptance.
10. A Dimension that's saved reads back the same. Saved data that breaks one of these rules is refused, except that a version which covers no day is dropped, and the neighbours that this leaves with the same key are joined. Every key, every customer's key on every day, and every `last_loaded` stay as they were saved.
11. Code under `must not panic` can call `load`, `correct`, `load_late`, `redate` and `clear_unused_profiles`.
12. Importers keep building, so `Refusal` can't gain a case, since they match them all, and `Saved` can't gain a field, since they build it and take it apart.
13. A release needs no step from a program that was released with the package at fd05ecd or later, if its saved types hold a Dimension and call nothing else of the package but `Dimension.new()`. So a Dimension's fields, its claims and the code that makes, saves and reads it can't change. If a saved type's `where` or `upgrade` makes any other call, a release that edits that call may need one command, which converts no data. README.md gives that command, and a step that keeps the data for an earlier release or a change of bands.

## Other rules
- A load moves `last_loaded` up even if it adds no version, or its change is taken back. A late row is judged by the history as it's been corrected. There's no limit on dates.
- A late file only reads the dates and the customers of the other files.
- A customer who's listed twice with the same bands counts once.
- Every row is banded once, before any is checked, so a lookup's failure is reported ahead of any refusal. A refusal names the first row at fault, and a row that has two faults is refused as conflicting. An empty period is refused even with no rows, and a missing file is reported ahead of a conflict.
- Profiles are compared by their bands alone. So a lookup whose thresholds change moves a customer at their next load, and leaves old versions as they were.
- Key numbers count up from 0, in the order that combinations first come in a call's rows. Undoing a date numbers keys, brings back cleared profiles and orders its report as if its files' rows came in date order.
- A correction's time doesn't grow with the customers that it doesn't list.
- A cleared profile is saved in `profiles`, under an id whose number is its key's plus 2^32.
- Saved data is refused if its keys are out of order, if it lacks the bands of a key that was given out, or if a customer is there twice, has no version or has a `last_loaded` before their last change. It's checked before any version is dropped, so a version that covers no day still needs a key that resolves and differs from its neighbours', and a date no later than `last_loaded`.
