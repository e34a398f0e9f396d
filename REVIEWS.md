# Reviews

## 2027-01-07, at 55bf3e8
I found no wrong answer from any single call. Both bugs are in recipes that README.md gives. The bands below are a tier alone, and dates are in 2026 unless a year is given.

### Bugs
**1. The way to put in a late file can apply half of it, and lose that half's report.**
- Input: load Ann and Bo as silver on 1 January, and Ann as silver on 1 March. Run the three lines of "Putting in a late file" on Ann gold, Bo gold, Bo bronze. They fail. Drop the last row, and run them again.
- Right answer: Ann's February goes from key 0 to key 1, so the user gets that in a report, from one run or the other. README.md has them update their own rows from `report`, and warns of no half-done state.
- What happened: the first run failed, but left Ann gold for February, and gave no report. The second reported only Bo. So rows that carry Ann's February key stay wrong, with no warning. A lookup that fails on Bo's row does the same. The refusal also named `rows[1]`, which is a good row of the file: the conflict is at position 2.

**2. The way to undo a mistyped date can fail to get a later file in.**
- Input: load Ann and Bo as silver on 1 January. Load February's file, Ann gold, as 1 February 2062. March's file, Ann platinum and Bo gold, is refused. April's file, Bo bronze, is accepted. Follow "Undoing a mistyped date": correct with February's rows from 1 February with no end, and load March and April again.
- Right answer: the history that the right date would have given, with Ann platinum from 1 March, and Bo gold for March. README.md says to run the later loads again "whether they were refused or not", and NOTES.md says that its ways to undo a load have to keep working.
- What happened: March was refused again, with `:late(1, 2026-04-01)`. Ann stayed gold, and Bo stayed silver until April. It takes a customer who isn't in the mistyped file, and an accepted load after a refused one.

### For the owner to decide
I saw each of these. They follow README.md or NOTES.md, but could hurt a user.
- **Running a bad file again undoes its correction.** Load February in cents, correct it with no end, clear, and load the cents file again. It's accepted with no report, the customer is back in the cents profile, and that profile is listed again.
- **A correction with no end discards later corrections too.** README.md only says to run the later loads again. Undoing a mistyped February wiped out a correction for March.
- **An end of 9999-12-31, which warehouses often use for "forever", blocks loads.** It becomes the customer's `last_loaded`, so any later file that changes their bands is refused whole.
- **A date that's mistyped into the past isn't undone by a correction.** A new customer who was loaded as 2016 keeps those ten years. Only the way that needs an earlier copy removes them.
- **A clearing can take a key that the user's own rows carry, and that no report named.** A second load on one date replaces a key without a report. After a clearing, the old key finds nothing.
- **Renaming a field of the bands that has a default changes what saved keys mean.** Key 0 was saved in JSON with `tier: "gold"`, and read back as `level: "basic"` with no error. The same data in bytes was refused.
- **Cleared profiles can stop saved data from reading.** After a field is removed, the whole file is refused if a cleared profile matches another, and there's no call that forgets one.
- **`Saved` still has cleared profiles.** An export from its `profiles` gets a cleared key 1 as 4294967297.
- **Damage is often not noticed.** Of 20,400 one-byte changes to a small file in bytes, 3,050 were accepted.

### What else I tried, and found right
- Importers with 13 pairs of id and band types, including optionals, lists, arrays, decimals, variants, ranged types and the largest u64. Each proved a job that loads, corrects and clears under `must not panic`, and read its data back from JSON and from bytes.
- An importer with a `Profile` type of its own. It builds against this release and the one before, and saves the same JSON and bytes with each.
- A million text ids and a million unused profiles, in a real build. The clearing took 0.3 s, saving and reading took under 3 s in either format, and undoing a load took 1.6 s. The ticket's 100,000 customers and 17,563 leftovers took under 2 s a step in a development build.
- A small saved file cut at every length, in both formats, which was always refused. No damaged file that was accepted led to a panic, or to data that couldn't be read again.

## 2027-01-07, second review, at 5324925
I looked where the review above didn't: importers that have been released, and README.md's recipes on histories that already have a correction, or two loads on one date. I too found no wrong answer from any single call. The two bugs above are still open. The bands below are a tier alone, and dates are in 2026.

### Bugs
**1. The way to put in a late file can leave a customer's current bands wrong, with no warning.**
- Input: load Ann and Bo as silver on 1 January, and Ann alone as silver on 1 March. Correct Bo to bronze from 10 January until 10 February. Run the three lines of "Putting in a late file" on Ann gold, Bo gold.
- Right answer: Bo is gold on 1 March and after. He wasn't in March's file, and README.md says that such customers' "February bands should carry on".
- What happened: both corrections succeeded, and Bo is gold until 1 March, and then silver with no end. No load or correction of his mentions 1 March. The same happens after a correction that changed no day: silver from 1 January until 10 February.

**2. An importer that saves a Dimension and has been released no longer builds.**
- Input: make a program with `data Warehouse is Bytes { dimension: Dimension<Text, Text> }`, which loads a row, and encodes and decodes that. Add the package as it was at 0bc5517, just before the ticket. Run `stet accept`, which `stet release` insists on, and release it. Then add today's package, and run `stet build`.
- Right answer: it builds. TICKET.md says "Programs that import the package today still build". If that can't be had, the owner should be told, and README.md should give the step to take.
- What happened: it failed with three `old-bytes` errors, which say that saved values "may not pass" and offer to give the old data up as `lost`. Adding 0bc5517 again builds, so it's the new release that does this. Upgrading from 6fbf109 or df432a0 fails too. Neither README.md nor NOTES.md mentions it.
- It built again after `stet accept src/main.stet from_deps/warehouse_profiles/profiles.Dimension:same src/main.Warehouse:same`. The command in the first error, which has only the first of those words, was refused.

**3. The other way to put in a late file fails if a later date had two loads.**
- Input: load Ann and Bo as silver on 1 January. On 1 March, load Ann platinum and Bo gold, and then Bo bronze. On 1 April, load Ann platinum and Bo bronze. All are accepted. February's late file is Ann gold. As README.md says, "correct the whole file with no end, and run the later loads again".
- Right answer: Ann is gold for February, and platinum from 1 March, as she'd be had the file come on time.
- What happened: March's first load was refused, with "rows[1] would change a history that runs to 2026-04-01". The other two were accepted. So Ann is gold through March, where she was rightly platinum before the recipe. It's like bug 2 of the review above, but needs no mistyped date, and no load that was refused the first time. With some months loaded twice, 6,312 of 200,000 random histories ended up wrong.

### For the owner to decide
I saw each of these. They follow README.md or NOTES.md, but could hurt a user.
- **"Run the later loads again" can undo a correction for a customer who isn't in the late file.** March gave Bo gold, and he was corrected to bronze from 1 March with no end. After the recipe for a February file with only Ann, he's gold again, and no report names him.
- **README.md's example of a clearing discards later loads, and their profiles.** It corrects February with no end, and drops the report. With March already in, Ann lost her platinum version, and the clearing then returned platinum for deletion along with the cents profile. The warning is in another section.
- **Adding a case or a defaulted field to the bands stops a released importer's build.** README.md says only that saved data still reads. After `stet accept`, either change gave `old-bytes` errors, the first after 90 s, which ask the user to vouch for the package's code.
- **Saving after a clearing is slow under `stet run`.** In a development build, 100,000 profiles took 18 to 20 s to save and 13 s to read, and twice the profiles take four times as long. A real build does a million in under a second.
- **Filling in a long past, newest day first, takes minutes.** With 2,000 customers who change daily for ten years, the loads took 1.4 s. Adding the ten years before, with one correction a day, hadn't finished after more than three minutes.

### What else I tried, and found right
- The recipes on 400,000 random histories of loads alone, against loading the files on time. Giving each customer their own end always matched, and so did undoing a load with `Saved` after a clearing. Running the later loads again matched whenever each date had one load.
- Bands with a `version` and an `upgrade`, in JSON and in bytes, with `is_saved`. A cleared profile was upgraded too, and stayed cleared.
- Saving ids and bands with NUL, a byte-order mark, quotes, empty text and both spellings of é, with dates in the years 0 and 9999.
- A lookup that waits on a port and times out, which changed nothing, and 1,000 tasks that load through one shared port.
- An importer under `must not panic` that uses every method, a lookup with a port, and both formats. It proved, and so did `stet prove deps`.
- An importer released for JavaScript and for Python, which loads, corrects, clears and restores 100,000 customers with ids from 2^53 up. They gave the same counts.
- A million one-row loads, a million that are refused, and a million that each bring back a cleared profile. Each million took under a second.
