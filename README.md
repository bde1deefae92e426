# Dating layers by pottery

An HTTP service for one excavation. It turns counts of pottery fragments into dates for layers, pits
and phases, dates them by their order in the ground too, flags the deposits whose finds or order
disagree with their phase, and makes type-by-phase tables of fragments or of rejoined vessels. It
keeps its data in Postgres 14 or later, built with ICU as the usual packages are.

## Running it

`stet build` writes the server to tmp/main. Give it an empty UTF8 database, and it makes its tables.

    export DATABASE_URL=postgres://localhost/dig ADMIN_TOKEN=$(openssl rand -hex 16)
    tmp/main &

It listens on 127.0.0.1:8080, unless HOST and PORT say otherwise. Set HOSTS to any names that it's
called by. The admin's token signs in as a director. This dates a first layer:

    api() { curl -s -w '\n' -H "Authorization: Bearer $ADMIN_TOKEN" "127.0.0.1:8080$@"; }
    api /types --json '{"name": "Delft", "first_year": 1600, "last_year": 1802}'
    api /types --json '{"name": "Creamware", "first_year": 1762, "last_year": 1820}'
    api /phases --json '{"name": "Tenancy", "first_year": 1720, "last_year": 1760}'
    api /layers --json '{"name": "12A"}'
    api /layers/1/phase -X PUT --json '{"phase_id": 1}'
    api /finds --json '{"layer_id": 1, "type_id": 1, "fragments": 30}'
    api /finds --json '{"layer_id": 1, "type_id": 2, "fragments": 10}'
    api /vessels --json '{"name": "Plate 1", "pieces": [{"find_id": 2, "fragments": 4}]}'
    api /dates/layers/1

Creamware wasn't made until after the phase ended, so the layer is flagged:

    {"id":1,"name":"12A","earliest_date":1762,"by_sequence":{"earliest_date":1762,"layer_id":1},
     "fragments":{"total":40,"dated":40,"mean_date":1723.5,
                  "without_intrusive":{"total":40,"dated":40,"mean_date":1723.5}},
     "vessels":{"total":1,"dated":1,"mean_date":1791.0,
                "without_intrusive":{"total":1,"dated":1,"mean_date":1791.0}},
     "flags":[{"layer_id":1,"layer_name":"12A","pit_id":null,"phase_id":1,
               "problem":"finds_too_late","type_ids":[2],"below_id":null}]}

A layer is never older than what lies beneath it. This yard has only Delft, but it seals 12A:

    api /layers --json '{"name": "Yard"}'
    api /layers/2/phase -X PUT --json '{"phase_id": 1}'
    api /finds --json '{"layer_id": 2, "type_id": 1, "fragments": 40}'
    api /relations --json '{"above_id": 2, "below_id": 1}'
    api /dates/layers/2

Its own finds give 1600. By sequence it's 1762, from 12A, whose Creamware flags it:

    {"id":2,"name":"Yard","earliest_date":1600,"by_sequence":{"earliest_date":1762,"layer_id":1},
     "fragments":{…},"vessels":{…},
     "flags":[{"layer_id":2,"layer_name":"Yard","pit_id":null,"phase_id":1,
               "problem":"over_later_finds","type_ids":[2],"below_id":1}]}

Now 12A can't be put over the yard. That gets 409:

    api /relations --json '{"above_id": 1, "below_id": 2}'
    {"error":"That would put a layer beneath itself, by this loop: \"12A\" over \"Yard\"."}

## Looking after it

`GET /healthz` needs no token. It gives 200 with `ok` while the database can be reached, and 503
while it can't. It may lag by a few seconds, and recovers with no restart.

A request is answered within 2 seconds on a dig of up to 5,000 layers, 10,000 relations and 100,000
finds, with up to 3,000 finds in a layer that's merged away, and three reports at once. That's for up
to eight writers at the same moment, even if they write to the same vessels or their names clash. More
is still accepted, and may be slower.

**Restoring a backup brings back the accounts and tokens that were ended since it was made.** So
before the team is let back in, the director should sign in with the admin's token, which isn't in
the backup, and go through `GET /accounts`:
- For each account that had been deleted, send `DELETE /accounts/:id` again.
- For each whose token had been replaced, send `POST /accounts/:id/token`, and give its owner the new
  token. If you aren't sure which those are, do it for every account.

## Records

The roles are `researcher`, `cataloger` and `director`, and each may do all that those before it may.
Anyone who's signed in can read everything but the accounts.

| Path | Changed by | Fields | Its list's filters |
|-|-|-|-|
| `/types` | director | `name`, and `first_year` and `last_year` unless it's undated | |
| `/phases` | director | `name`, `first_year`, `last_year` | |
| `/pits` | cataloger | `name` | |
| `/layers` | cataloger | `name`, and `pit_id` if it fills a pit | `pit_id`, `phase_id` |
| `/relations` | cataloger | `above_id` and `below_id`: a layer, and one that it lies over | `above_id`, `below_id` |
| `/finds` | cataloger | `layer_id`, `type_id`, `fragments`, `intrusive` (false if left out) | `layer_id`, `type_id` |
| `/vessels` | cataloger | `name`, `pieces`: a list of `find_id` and `fragments` | `type_id`, `find_id` |
| `/accounts` | director | `name`, `role` | |

- `GET` lists them and `POST` adds one. On `/:id`, `PATCH` changes the fields that it's sent and
  `DELETE` removes the record. A vessel is replaced whole, by `PUT`. An account or a relation can't
  be edited.
- The director groups layers by `PUT /layers/:id/phase`, with a `phase_id` that may be null. Only the
  director may delete a layer that's in a phase. A cataloger gets 403, whether or not it has finds.
- Catalogers may move finds and rename layers, even in a phase, since correcting the catalog is their
  job. Such a correction can clear a flag, as when the find at fault is moved to another layer.
- `POST /accounts/:id/token` gives an account a new bearer token, which ends its last one.
- Apart from accounts, a name gets 409 if it matches another of its kind in capitals or in small
  letters. So ß, ẞ and ss are one, as are σ and ς. A name's language isn't known, so **I, i, İ and ı
  count as one letter.** Other accents tell names apart. If an older database has such a pair, the
  upgrade adds its id to the later name, as in "WEISSWARE (#2)".
- To trade two names, go by way of a spare one. Two renames that are sent together both get 409.
- A list has up to 200 `items`, or fewer with `?limit=`. If it has a `next`, pass that as `?after=` for
  the following page.
- A query name that a route doesn't take gets 400, as an unknown field in a body does, and its `field`
  is the first such name. That goes for reports and writes too, and for every route but `/healthz`.
- Send an `Idempotency-Key` header with a write, and a retry within a day won't be counted twice.
  Only a request for a token runs again, since a token isn't stored.
- A refusal has an `error` that says why, and a `field` if one is at fault.

## Merging two layers

If two layers turn out to be one, a cataloger or the director merges them. **A merge can't be undone.**
Here layer 2 goes and layer 1 is kept. The reply is the kept layer:

    api /layers/2/merge --json '{"into_id": 1}'
    {"id":1,"name":"12A","pit_id":null,"phase_id":1}

- The kept layer's id, name, pit and phase stay as they are, even if it has no pit or phase. The
  other's name is free to be used again.
- The other's finds move with their ids, counts and intrusive marks. They aren't added together, and
  vessels keep their pieces.
- Its relations pass on with their ids. One that the kept layer already has is dropped, and so is one
  between the two.

| Refused with | If |
|-|-|
| 404 | `:id` isn't a layer |
| 400 | `into_id` is missing, isn't a layer or is the same as `:id` |
| 403 | The layer that would go is in a phase and a cataloger asks, even if both are in that phase |
| 409 | Another layer lies between the two, so the merged one would be beneath itself. The `error` names it. Correct the relations first |

## Reports

| `GET` | What it has |
|-|-|
| `/dates/layers`, `/dates/pits`, `/dates/phases`, each also with `/:id` | The earliest date, the date by sequence, the mean date by fragments and by vessels side by side, and the flags of the deposit's layers. `dated` is how much of the `total` a mean rests on. A date is null if nothing gives one |
| `/flags` | Every flag, with its layer and the types at fault. Intrusive and undated finds are ignored |
| `/tables/type-by-phase`, or with `?count=vessels` | A row for each type, whose `counts` follow the `columns`: the phases in order of time, and then the layers that have none |

`by_sequence` has the latest of the earliest dates of the deposit's layers and all those beneath them,
and the `layer_id` whose own finds give it. Both are null if nothing gives a date.

| A flag's `problem` | What it means | `below_id` | `type_ids` |
|-|-|-|-|
| `finds_too_late` | One of the layer's types wasn't made until after its phase | null | Those types |
| `finds_too_early` | All of them had stopped being made before it | null | Those types |
| `over_later_finds` | A layer beneath has an earliest date after this one's phase | The one with the latest date | That layer's types that weren't made until after the phase |
| `over_later_phase` | A layer beneath is in a phase that began after this one's ended | The one whose phase starts latest | Empty |

`total`, `dated` and `mean_date` include the finds that are marked as intrusive. Beside them,
`without_intrusive` has the same three figures with those finds left out, or 0, 0 and null if nothing
is left.

NOTES.md has the choices that were made where the brief is silent.

## What's proved, and what's tested

**Proved.** These rules hold whenever the calculations in src/dating.stet, src/phasing.stet,
src/sequence.stet and src/tabulation.stet return an answer, whatever records they're given.

Dates and counts:
- The earliest date is the latest starting year among the datable finds that aren't intrusive.
- The mean date is the count-weighted mean of the types' middle years, to the nearest tenth, and
  never falls outside the years in which they were made.
- An undated type counts in the total, and moves neither date.
- A vessel counts once in a deposit, however many pieces it has there.
- `without_intrusive` follows those same rules, and an intrusive find never moves its figures. A vessel
  counts there once if any of its pieces in that deposit isn't intrusive, and otherwise not at all.

The order of layers:
- The check of a new relation finds a loop just when the relation would put a layer beneath itself.
- If there's no loop already, the check of a merge finds one just when the merge would make one.
- A date by sequence is the latest of the earliest dates of the deposit's layers and all those beneath
  them. It names a layer that has that date, with ties settled as NOTES.md says.
- If there's no loop, no layer's date moves that of a layer beneath it.

Flags:
- `finds_too_late` and `finds_too_early` are raised just when the table of problems above says. Each
  names all the types at fault and no others, and always at least one.
- For `over_later_finds`, a layer's phase is compared with the layer beneath that has the latest
  earliest date. For `over_later_phase`, it's the one whose phase starts latest. The lowest id wins a
  tie. The flag is raised just when that year is after the upper layer's phase, and
  `over_later_finds` names just the types that are too late.
- Among the finds that are compared with a phase, an intrusive or undated one neither raises a flag nor
  hides one.

Type-by-phase tables:
- There's a row for each type, dated or not, and a column for each phase and for the layers with none.
- A cell has the fragments of its type in its phase, or counts each of those vessels once. The totals
  of the rows, the columns and the whole dig count in the same way, undated types included.
- A column's figures, with and without intrusions, are worked out as a deposit's are.
- The rows of the table of fragments add up to its total.

**Where the proofs stop.** They don't cover reading the records from the database, or putting the
answers into a reply. So these are only tested:
- That a deposit or a column gets the right finds, each with its own count, years and intrusive mark,
  that every relation and every layer beneath is read, and that a table gets each type and phase once.
- The earliest date of each layer as it's used for `by_sequence` and for choosing the layer beneath,
  which the database works out. So it's only tested that intrusive finds and undated types never move
  a date by sequence, or change which layer is chosen.
- That each check for a flag is given the right phase and the right layer beneath, that the flag is
  listed under its own layer, pit and phase, and that it names no type twice.

**Checked on every write,** by the database:
- Vessels hold no more fragments than were counted, and a vessel's pieces are all of one type.
- No record is deleted while another needs it.
- No relation is recorded twice, or puts a layer directly over itself.
- Two records of one kind, apart from accounts, never share a name (NOTES.md says which count as one).
- A cataloger who adds or edits a layer can't set or change its phase. That those writes ask for this
  check, and that it works, is only tested. It doesn't cover deleting a layer or merging it away.

**Only tested:**
- Storing the records, reading them for each report, the table's order, and the replies. Generated
  digs are entered, and then corrected, moved, related, regrouped, merged and deleted. After each
  step, the dates, the flags and both tables are compared with a plain model.
- That each new relation is checked for a loop, even against those that are sent at the same moment,
  and which layers a refusal names. The server checks this and the database doesn't, so a relation
  that's inserted by hand isn't checked.
- What a merge does to the finds and the relations, that it's checked for a loop first, and which
  layers its refusal names. So it's only tested that a merge leaves each type's totals as they were,
  and that it's saved whole or not at all, under faults and beside other writes, on one server or two.
- That no request takes over 2 seconds on a dig of 5,000 layers and 10,000 relations that's 1,000
  deep. That's tried with three catalogers at work, and with 100,000 finds, three reports at once and
  a merge that moves 3,000 finds.
- That writes to the same vessels at once never deadlock, and each takes under 2 seconds. It's tried
  with eight catalogers, who also edit and delete the vessels' finds. Writes to vessels take turns, so
  each waits for those ahead of it.
- That each of eight writers is answered within 2 seconds on the largest dig, in any mix of merges of
  3,000 finds, new relations, vessels of 1,000 pieces and corrections. That's tried on one server.
- That writes whose names clash never deadlock, and each takes under 2 seconds. It's tried with eight
  writers who add, rename, delete and merge a few types, phases, pits and layers.
- The roles. Every route is tried as each role, while the test watches the tables that the role
  mustn't change, and each layer's phase.
- That a cataloger can't delete a layer that's in a phase, or merge it into another. Generated
  revisions are also sent by a cataloger, and none may change which layers a phase has.
- Ending a token. Each write checks its token again in its own transaction. Every route that writes
  is held open while its token is replaced or its account is deleted, and has to change nothing.
- Retries. Every route that writes is sent twice under one key, and a test fails if a new one is
  left out. Crashes and faults in the middle of a write are only tried for a new vessel and a merge,
  and a lost reply for a new find.
- That no name in a query is ignored. Every route, including a new one, is sent the names that any
  route takes, and some that none does.
- Which names count as one. The database's rule is compared with a plain model, for every letter that
  has a case.
- Upgrades. The server is started on older databases with drawn names, including those that the
  upgrade itself would give. It has to keep every record, and rename only the blank and later ones.
- The health check, with a database that refuses connections, goes silent or hangs up.
- Writes that race, for the few pairs in the tests, and in only some of their orders.
