# Dating layers by pottery

This is an HTTP service for the team of one excavation, where broken pottery is the main clue to age.
Catalogers count the fragments of each type in each layer. The director gives the years in which each
type was made, and groups the layers into phases.

From those counts, and from the order of the layers in the ground, the service dates each layer, pit
and phase. It flags the ones whose finds or order disagree with their phase. It also makes
type-by-phase tables, of fragments or of the vessels that were rejoined from them.

## Running it

You need Postgres 14 or later, built with ICU as the usual packages are, and an empty UTF8 database,
which is called `dig` here. The server makes its own tables. This builds it, starts it, and waits until
it says `ok`:

    stet build
    export DATABASE_URL=postgres://localhost/dig ADMIN_TOKEN=$(openssl rand -hex 16)
    tmp/main &
    curl -fs -w '\n' --retry 5 --retry-all-errors 127.0.0.1:8080/healthz

It listens on 127.0.0.1:8080, unless HOST and PORT say otherwise. Set HOSTS to any names that it's
called by. The admin's token signs in as a director. In the same shell, this dates a first layer:

    api() { curl -s -w '\n' -H "Authorization: Bearer $ADMIN_TOKEN" "127.0.0.1:8080$@"; }
    api /types --json '{"name": "Delft", "first_year": 1600, "last_year": 1802}'
    api /types --json '{"name": "Creamware", "first_year": 1762, "last_year": 1820}'
    api /phases --json '{"name": "Tenancy", "first_year": 1720, "last_year": 1760}'
    api /layers --json '{"name": "12A"}'
    api /layers/1/phase -X PUT --json '{"phase_id": 1}'
    api /finds --json '{"layer_id": 1, "type_id": 1, "fragments": 30}'
    api /finds --json '{"layer_id": 1, "type_id": 2, "fragments": 10}'
    api /vessels --json '{"name": "Plate 1", "pieces": [{"find_id": 2, "fragments": 4}]}'
    api /dates/layers/1

Creamware wasn't made until after the phase ended, so the layer is flagged:

    {"id":1,"name":"12A","earliest_date":1762,"by_sequence":{"earliest_date":1762,"layer_id":1},
     "fragments":{"total":40,"dated":40,"mean_date":1723.5,
                  "without_intrusive":{"total":40,"dated":40,"mean_date":1723.5}},
     "vessels":{"total":1,"dated":1,"mean_date":1791.0,
                "without_intrusive":{"total":1,"dated":1,"mean_date":1791.0}},
     "flags":[{"layer_id":1,"layer_name":"12A","pit_id":null,"phase_id":1,
               "problem":"finds_too_late","type_ids":[2],"below_id":null}]}

A layer is never older than what lies beneath it. This yard has only Delft, but it seals 12A:

    api /layers --json '{"name": "Yard"}'
    api /layers/2/phase -X PUT --json '{"phase_id": 1}'
    api /finds --json '{"layer_id": 2, "type_id": 1, "fragments": 40}'
    api /relations --json '{"above_id": 2, "below_id": 1}'
    api /dates/layers/2

Its own finds give 1600. By sequence it's 1762, from 12A, whose Creamware flags it:

    {"id":2,"name":"Yard","earliest_date":1600,"by_sequence":{"earliest_date":1762,"layer_id":1},
     "fragments":{…},"vessels":{…},
     "flags":[{"layer_id":2,"layer_name":"Yard","pit_id":null,"phase_id":1,
               "problem":"over_later_finds","type_ids":[2],"below_id":1}]}

Now try to put 12A over the yard:

    api /relations --json '{"above_id": 1, "below_id": 2}'

That gets 409, since no layer can lie beneath itself:

    {"error":"That would put a layer beneath itself, by this loop: \"12A\" over \"Yard\"."}

## Looking after it

`GET /healthz` needs no token. It gives 200 with `ok` while the database can be reached, and 503
while it can't. It may lag by a few seconds, and recovers with no restart.

A request is answered within 2 seconds on a dig of up to 5,000 layers, 10,000 relations and 100,000
finds, with up to 3,000 finds in a layer that's merged away, and three reports at once. That's for up
to eight writers at the same moment, even if they write to the same vessels or their names clash. More
is still accepted, and may be slower. In one measurement, eight writers of 1,000-piece vessels took up
to 2.4 s on a brand-new database, and under 0.9 s once Postgres had analyzed it.

**Restoring a backup brings back the accounts and tokens that were ended since it was made.** So
before the team is let back in, the director should sign in with the admin's token, which isn't in
the backup, and go through `GET /accounts`:
- For each account that had been deleted, send `DELETE /accounts/:id` again.
- For each whose token had been replaced, send `POST /accounts/:id/token`, and give its owner the new
  token. If you aren't sure which those are, do it for every account.

## Records

The roles are `researcher`, `cataloger` and `director`, and each may do all that those before it may.
Anyone who's signed in can read everything but the accounts.

| Path | Changed by | Fields | Its list's filters |
|-|-|-|-|
| `/types` | director | `name`, and `first_year` and `last_year` unless it's undated | |
| `/phases` | director | `name`, `first_year`, `last_year` | |
| `/pits` | cataloger | `name` | |
| `/layers` | cataloger | `name`, and `pit_id` if it fills a pit | `pit_id`, `phase_id` |
| `/relations` | cataloger | `above_id` and `below_id`: a layer, and one that it lies over | `above_id`, `below_id` |
| `/finds` | cataloger | `layer_id`, `type_id`, `fragments`, `intrusive` (false if left out) | `layer_id`, `type_id` |
| `/vessels` | cataloger | `name`, `pieces`: a list of `find_id` and `fragments` | `type_id`, `find_id` |
| `/accounts` | director | `name`, `role` | |

- `GET` lists them and `POST` adds one. On `/:id`, `PATCH` changes the fields that it's sent and
  `DELETE` removes the record. A vessel is replaced whole, by `PUT`. An account or a relation can't
  be edited.
- The director groups layers by `PUT /layers/:id/phase`, with a `phase_id` that may be null. Only the
  director may delete a layer that's in a phase. A cataloger gets 403, whether or not it has finds.
- Catalogers may move finds and rename layers, even in a phase, since correcting the catalog is their
  job. Such a correction can clear a flag, as when the find at fault is moved to another layer.
- `POST /accounts/:id/token` gives an account a new bearer token, which ends its last one.
- Apart from accounts, a name gets 409 if it matches another of its kind in capitals or in small
  letters. So ß, ẞ and ss are one, as are σ and ς. A name's language isn't known, so **I, i, İ and ı
  count as one letter.** Other accents tell names apart. If an older database has such a pair, the
  upgrade adds its id to the later name, as in "WEISSWARE (#2)".
- To trade two names, go by way of a spare one. Two renames that are sent together both get 409.
- A list has up to 200 `items`, or fewer with `?limit=`. If it has a `next`, pass that as `?after=` for
  the following page.
- A query name that a route doesn't take gets 400, as an unknown field in a body does, and its `field`
  is the first such name. That goes for reports and writes too, and for every route but `/healthz`.
- Send an `Idempotency-Key` header with a write, and a retry within a day won't be counted twice.
  Only a request for a token runs again, since a token isn't stored.
- A refusal has an `error` that says why, and a `field` if one is at fault.

## Merging two layers

If two layers turn out to be one, a cataloger or the director merges them. **A merge can't be undone.**
After the examples above, this merges the yard (layer 2) into 12A (layer 1):

    api /layers/2/merge --json '{"into_id": 1}'

The reply is the layer that's kept:

    {"id":1,"name":"12A","pit_id":null,"phase_id":1}

- The kept layer's id, name, pit and phase stay as they are, even if it has no pit or phase. The
  other's name is free to be used again.
- The other's finds move with their ids, counts and intrusive marks. They aren't added together, and
  vessels keep their pieces.
- Its relations pass on with their ids. One that the kept layer already has is dropped, and so is one
  between the two.

| Refused with | If |
|-|-|
| 404 | `:id` isn't a layer |
| 400 | `into_id` is missing, isn't a layer or is the same as `:id` |
| 403 | The layer that would go is in a phase and a cataloger asks, even if both are in that phase |
| 409 | Another layer lies between the two, so the merged one would be beneath itself. The `error` names it. Correct the relations first |

## Reports

| `GET` | What it has |
|-|-|
| `/dates/layers`, `/dates/pits`, `/dates/phases`, each also with `/:id` | The earliest date, the date by sequence, the mean date by fragments and by vessels side by side, and the flags of the deposit's layers. `dated` is how much of the `total` a mean rests on. A date is null if nothing gives one |
| `/flags` | Every flag, with its layer and the types at fault. Intrusive and undated finds are ignored |
| `/tables/type-by-phase`, or with `?count=vessels` | A row for each type, whose `counts` follow the `columns`: the phases in order of time, and then the layers that have none |

`by_sequence` has the latest of the earliest dates of the deposit's layers and all those beneath them,
and the `layer_id` whose own finds give it. Both are null if nothing gives a date.

| A flag's `problem` | What it means | `below_id` | `type_ids` |
|-|-|-|-|
| `finds_too_late` | One of the layer's types wasn't made until after its phase | null | Those types |
| `finds_too_early` | All of them had stopped being made before it | null | Those types |
| `over_later_finds` | A layer beneath has an earliest date after this one's phase | The one with the latest date | That layer's types that weren't made until after the phase |
| `over_later_phase` | A layer beneath is in a phase that began after this one's ended | The one whose phase starts latest | Empty |

`total`, `dated` and `mean_date` include the finds that are marked as intrusive. Beside them,
`without_intrusive` has the same three figures with those finds left out, or 0, 0 and null if nothing
is left.

NOTES.md has the choices that were made where the brief is silent.

## What's proved, and what's tested

**These rules are proved** for the calculations in src/dating.stet, src/phasing.stet,
src/sequence.stet and src/tabulation.stet, whenever they return an answer:
- The earliest date is the latest starting year among the datable finds that aren't intrusive.
- The mean date is the count-weighted mean of the types' middle years, to the nearest tenth, and
  never falls outside the years in which they were made.
- An undated type counts in the total, and moves neither date.
- A vessel counts once in a deposit, however many pieces it has there.
- `without_intrusive` follows those same rules, and an intrusive find never moves its figures.
- The check of a new relation finds a loop just when it would put a layer beneath itself. If there's
  no loop already, the check of a merge finds one just when the merge would make one.
- A date by sequence is the latest of the earliest dates of the deposit's layers and all those beneath
  them, and names a layer that has it. If there's no loop, no layer's date moves one beneath it.
- `finds_too_late` and `finds_too_early` are raised just when the table of problems above says, and name
  just the types at fault. The other two flags are raised just when the latest earliest date, or the
  latest start of a phase, among the layers beneath is after the layer's own phase.
- Among the finds that are compared with a phase, an intrusive or undated one neither raises a flag nor
  hides one.
- A type-by-phase table has a row for each type, and a column for each phase and for the layers with
  none. Each cell and total has the right fragments, or counts each of its vessels once.

The proofs don't cover reading the records, passing the right ones to each calculation, or putting the
answers into a reply. Those are only tested. So is each layer's earliest date as it's used for
`by_sequence` and for choosing the layer beneath, because the database works that out.

**The database checks these rules on every write:**
- Vessels hold no more fragments than were counted, and a vessel's pieces are all of one type.
- No record is deleted while another needs it.
- No relation is recorded twice, or puts a layer directly over itself.
- Two records of one kind, apart from accounts, never share a name.

**These are only tested:**
- The records are stored and corrected rightly, and every report agrees with a plain model.
- Each new relation and merge is checked for a loop. A relation that's inserted by hand isn't.
- A merge keeps each type's totals, and is saved whole or not at all.
- Each role changes only what it may, and a cataloger never changes which layers a phase has.
- A token that has ended changes nothing, and a retry isn't counted twice. Faults in the middle of a
  write are only tried for a new vessel, a merge and a new find.
- No name in a query is ignored, and names of records count as one just as NOTES.md says.
- An upgrade keeps every record, and renames only those whose names are blank or already taken.
- The health check notices a database that's out of reach.
- Requests are answered within 2 seconds at the limits above. Eight writers are only timed on one
  server.
- Writes that race don't spoil the records or deadlock. Only some mixes and orders are tried, and on
  two servers only merges, relations, and a vessel that's replaced while it's deleted.
