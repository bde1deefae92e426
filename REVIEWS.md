# Reviews

## 2027-01-07, at 9925a35

Two small bugs, which are both hard to meet. No lost count, wrong date or panic was found. The code is
as it was at the review below, so its bug and its questions are still open.

### Bug: replacing and deleting a vessel at the same moment stalls, and can fail

- **Input:** on a dig of 5,000 layers and 9,988 relations, catalogers work without pause for 40 s on
  about three vessels, each made from one fragment of the same find. Each lists the vessels, adds one if
  there are under three, and otherwise picks one to `PUT` (70% of the time) or `DELETE`.
- **Right answer:** 200, 201, 204, or 404 for a vessel that has gone. NOTES.md says that no request
  should fail or take over 2 seconds on such a dig.
- **What it did:** with four catalogers, 11 of 5,180 writes took just over 2 s, and one got 503. With
  eight, 62 of 2,736 took over 2 s, the slowest took 9.0 s, and one got 503. Both 503s were for adding
  a vessel. With two or three catalogers, the slowest took 1.0 s. With eight and no deletes, it took 0.1 s.
- **The smallest case:** one `PUT` and one `DELETE` of a vessel, sent together, took a second in 2 tries
  of 40. Postgres logs deadlocks between those two routes.

### Bug: the server won't start on an older database if a name that the upgrade makes is taken

- **Input:** with a build from before look-alike names were refused (5127ef6), add the layers `12 A`,
  `12  A` (two spaces) and `12 A (#2)`, in that order. Each gets 201. Then start today's build.
- **Right answer:** it starts, with all three layers under different names. NOTES.md says that the
  upgrade keeps each record and adds its id to the later name.
- **What it did:** it stopped at each start, with "Migration step index_names_by_key was rejected with
  23505, because it violates layer_name", which doesn't say which layers to rename. Nothing was lost,
  and the older build still ran on that database.

### For the owner to decide

- **Should the 2-second rule say how many finds a dig may have?** This is the question below about
  merges, but for reports. With 5,000 layers in 20 phases and 200 pits, `/dates/pits` and
  `/dates/phases` took up to 1.5 s with 300,000 finds, about 2 s with 500,000, and about 4 s with a
  million, when `/flags` took 2.9 s. Each was the only request, and all succeeded.

### What was tried

- A database that hung up or went silent. `/healthz` noticed within 3 s, and recovered by itself.
- Four callers who retried under their keys, through three outages and about 2,300 cut connections, 800
  of them at the reply to a commit. About 4,100 writes, with 458 merges, lost and doubled nothing.
- Eight callers on two servers who changed the same vessels, finds and phases, while reports were read.
  Vessels never held more than was counted. Merges also raced with moves and deletes of their finds.
- Up to 16 catalogers entering relations at once on 5,000 layers. None failed or took over 1.2 s.
- Reports while a dig grew from 3 layers to 5,000, and just after its types were dated and its layers
  phased, when the database's statistics were out of date. None took over 1.3 s.
- Upgrades from a real older build, with blank, long and look-alike names.
- Odd `PATCH` bodies and query strings, braces and quotes in a loop's refusal, and retries after a later
  merge or a new token. Turkish names have the last review's bug too: "kırmızı" and "KIRMIZI" count as
  different.

## 2027-01-07, at 7584272

One small bug. No lost count, wrong date, panic or way past a role was found.

### Bug: two records can have names that differ only in case

- **Input:** `POST /types` with `{"name": "Weißware"}`, and then with `{"name": "WEISSWARE"}`.
- **Right answer:** 409 for the second, which is the first in capitals. NOTES.md says that two records
  of one kind can't have names that differ only in case.
- **What it did:** 201 for both, so one ware can have two rows that split its counts. The layers
  "Straße 1" and "STRASSE 1" were both accepted too, and so were the types "ΟΔΟΣ" and "οδοσ".

### For the owner to decide

These are gaps that README.md or NOTES.md already names. Each was tried.

- **A very large merge breaks the 2-second rule.** On a dig of 5,000 layers and about 10,000 relations,
  moving 50,000 finds took 1.2 s, 100,000 took 2.4 s, and 200,000 took 7.1 s. It's slower beside a script
  that writes without pause: 20,000 took 3 to 4 s while one added finds to the layer. With three
  entering relations during merges of 10,000, one of them waited 3.3 s. All succeeded, and merges of up
  to 3,000 finds always took under a second. Should the rule say how many finds a layer may have?
- **A cataloger can change a phase's dates in a way that can't be undone,** by merging a layer that has
  no phase into one that has. That got 200, and the kept layer took the other's dates. Merging two
  layers of the same phase, which changes none of that phase's counts, got 403 (the open question in
  NOTES.md). Is that the right way round?

### What was tried

- 40 random digs of 160 steps, against a separate model written from the documents: every list, date,
  flag and table, with small pages, tied and negative years, and 660 merges, refused or not.
- Strangers, each role, ended tokens, odd ids, bodies and names, and keys that were repeated or reused.
- Eight callers on two servers that were killed 24 times, with retries under their keys. About 1,600
  merges and 7,000 finds lost and doubled nothing, and made no loop.
- A dig entered through the API, with 5,000 layers, 1,000 deep, about 10,000 relations, 100,000 finds
  and 10,000 vessels. Each report took under 0.8 s alone, and up to 2.0 s with eight at once.
- A dump and restore, which kept the database's checks and revived a deleted account, as README.md
  warns. Dating a layer in a loop that was inserted by hand didn't hang.
