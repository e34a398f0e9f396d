# Reviews

## 2027-01-07, at 55bf3e8
I found no wrong answer from any single call. Both bugs are in recipes that README.md gives. The bands below are a tier alone, and dates are in 2026 unless a year is given.

### Bugs
**1. The way to put in a late file can apply half of it, and lose that half's report.**
- Input: load Ann and Bo as silver on 1 January, and Ann as silver on 1 March. Run the three lines of "Putting in a late file" on Ann gold, Bo gold, Bo bronze. They fail. Drop the last row, and run them again.
- Right answer: Ann's February goes from key 0 to key 1, so the user gets that in a report, from one run or the other. README.md has them update their own rows from `report`, and warns of no half-done state.
- What happened: the first run failed, but left Ann gold for February, and gave no report. The second reported only Bo. So rows that carry Ann's February key stay wrong, with no warning. A lookup that fails on Bo's row does the same. The refusal also named `rows[1]`, which is a good row of the file: the conflict is at position 2.

**2. The way to undo a mistyped date can fail to get a later file in.**
- Input: load Ann and Bo as silver on 1 January. Load February's file, Ann gold, as 1 February 2062. March's file, Ann platinum and Bo gold, is refused. April's file, Bo bronze, is accepted. Follow "Undoing a mistyped date": correct with February's rows from 1 February with no end, and load March and April again.
- Right answer: the history that the right date would have given, with Ann platinum from 1 March, and Bo gold for March. README.md says to run the later loads again "whether they were refused or not", and NOTES.md says that its ways to undo a load have to keep working.
- What happened: March was refused again, with `:late(1, 2026-04-01)`. Ann stayed gold, and Bo stayed silver until April. It takes a customer who isn't in the mistyped file, and an accepted load after a refused one.

### For the owner to decide
I saw each of these. They follow README.md or NOTES.md, but could hurt a user.
- **Running a bad file again undoes its correction.** Load February in cents, correct it with no end, clear, and load the cents file again. It's accepted with no report, the customer is back in the cents profile, and that profile is listed again.
- **A correction with no end discards later corrections too.** README.md only says to run the later loads again. Undoing a mistyped February wiped out a correction for March.
- **An end of 9999-12-31, which warehouses often use for "forever", blocks loads.** It becomes the customer's `last_loaded`, so any later file that changes their bands is refused whole.
- **A date that's mistyped into the past isn't undone by a correction.** A new customer who was loaded as 2016 keeps those ten years. Only the way that needs an earlier copy removes them.
- **A clearing can take a key that the user's own rows carry, and that no report named.** A second load on one date replaces a key without a report. After a clearing, the old key finds nothing.
- **Renaming a field of the bands that has a default changes what saved keys mean.** Key 0 was saved in JSON with `tier: "gold"`, and read back as `level: "basic"` with no error. The same data in bytes was refused.
- **Cleared profiles can stop saved data from reading.** After a field is removed, the whole file is refused if a cleared profile matches another, and there's no call that forgets one.
- **`Saved` still has cleared profiles.** An export from its `profiles` gets a cleared key 1 as 4294967297.
- **Damage is often not noticed.** Of 20,400 one-byte changes to a small file in bytes, 3,050 were accepted.

### What else I tried, and found right
- Importers with 13 pairs of id and band types, including optionals, lists, arrays, decimals, variants, ranged types and the largest u64. Each proved a job that loads, corrects and clears under `must not panic`, and read its data back from JSON and from bytes.
- An importer with a `Profile` type of its own. It builds against this release and the one before, and saves the same JSON and bytes with each.
- A million text ids and a million unused profiles, in a real build. The clearing took 0.3 s, saving and reading took under 3 s in either format, and undoing a load took 1.6 s. The ticket's 100,000 customers and 17,563 leftovers took under 2 s a step in a development build.
- A small saved file cut at every length, in both formats, which was always refused. No damaged file that was accepted led to a panic, or to data that couldn't be read again.
