# Reviews

## 2027-01-07, at 7584272

One small bug. No lost count, wrong date, panic or way past a role was found.

### Bug: two records can have names that differ only in case

- **Input:** `POST /types` with `{"name": "Weißware"}`, and then with `{"name": "WEISSWARE"}`.
- **Right answer:** 409 for the second, which is the first in capitals. NOTES.md says that two records
  of one kind can't have names that differ only in case.
- **What it did:** 201 for both, so one ware can have two rows that split its counts. The layers
  "Straße 1" and "STRASSE 1" were both accepted too, and so were the types "ΟΔΟΣ" and "οδοσ".

### For the owner to decide

These are gaps that README.md or NOTES.md already names. Each was tried.

- **A very large merge breaks the 2-second rule.** On a dig of 5,000 layers and about 10,000 relations,
  moving 50,000 finds took 1.2 s, 100,000 took 2.4 s, and 200,000 took 7.1 s. It's slower beside a script
  that writes without pause: 20,000 took 3 to 4 s while one added finds to the layer. With three
  entering relations during merges of 10,000, one of them waited 3.3 s. All succeeded, and merges of up
  to 3,000 finds always took under a second. Should the rule say how many finds a layer may have?
- **A cataloger can change a phase's dates in a way that can't be undone,** by merging a layer that has
  no phase into one that has. That got 200, and the kept layer took the other's dates. Merging two
  layers of the same phase, which changes none of that phase's counts, got 403 (the open question in
  NOTES.md). Is that the right way round?

### What was tried

- 40 random digs of 160 steps, against a separate model written from the documents: every list, date,
  flag and table, with small pages, tied and negative years, and 660 merges, refused or not.
- Strangers, each role, ended tokens, odd ids, bodies and names, and keys that were repeated or reused.
- Eight callers on two servers that were killed 24 times, with retries under their keys. About 1,600
  merges and 7,000 finds lost and doubled nothing, and made no loop.
- A dig entered through the API, with 5,000 layers, 1,000 deep, about 10,000 relations, 100,000 finds
  and 10,000 vessels. Each report took under 0.8 s alone, and up to 2.0 s with eight at once.
- A dump and restore, which kept the database's checks and revived a deleted account, as README.md
  warns. Dating a layer in a loop that was inserted by hand didn't hang.
