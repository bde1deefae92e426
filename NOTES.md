# Notes

## Open questions about the spec

- Does the 2-second rule (14) cover a brand-new database, which Postgres hasn't analyzed yet? Eight
  writers of 1,000-piece vessels took up to 2.4 s on one. The rule is left as it was.

## Rules that must always hold

1. A deposit's earliest date is the latest starting year among its datable finds. A find that's
   marked as intrusive never moves it.
2. The mean date is the middle year of each type's manufacture, weighted by its count. A vessel counts
   once in a layer, a pit or a phase, however many layers it's spread over. Intrusive finds count in
   the mean and in totals, but never move a figure in `without_intrusive`. There a vessel counts once
   if one of its pieces in that deposit or column is from a find that isn't intrusive, whatever their
   order and its pieces elsewhere, and otherwise not at all.
3. Undated types appear in totals, but never move a date.
4. A layer is flagged when its finds disagree with its phase, or when a layer beneath it has an
   earliest date or a phase that begins after its own phase's last year, and only then. Its finds
   disagree if its earliest date is after the phase's last year, or if all of its datable types had
   stopped being made before the first. The mean date raises no flag.
5. No count is lost or used twice: a retry under the same key adds nothing, a type or a layer with
   finds can't be deleted, and vessels never hold more fragments than were counted.
6. Only the director changes types and phases, or says which phase a layer is in. Nothing that a
   cataloger sends changes which layers a phase has, even by deleting one or merging it into another.
   Researchers change nothing.
7. A token that has been replaced, or whose account has been deleted, changes nothing more, even by
   a request that was already being sent.
8. No layer ever lies beneath itself, even by a merge, or when catalogers write at the same moment.
9. A layer's date by sequence is never earlier than its own earliest date or that of any layer
   beneath it, and no layer's finds move the date of a layer beneath it.
10. Intrusive finds and undated types never move a date by sequence, and never raise or hide a flag.
11. A merge loses no fragment or vessel, and counts none twice: the whole dig's totals for each type
    are as before.
12. A merge happens whole or not at all, even while others are writing. One that's refused changes
    nothing, and says why.
13. No request is answered or carried out with a query name ignored, apart from `/healthz`.
14. No request fails or takes over 2 seconds on a dig of up to 5,000 layers, 10,000 relations and
    100,000 finds, even if it's 1,000 layers deep with many routes down. That's for up to 3,000 finds
    in a layer that's merged away, three reports at once, and eight writers at once, even if they
    write to the same vessels or their names clash. More is still accepted, and may be slower.
15. Apart from accounts, two records of one kind never share a name, even if both are given it at the
    same moment, or an older database has them. An upgrade starts whatever names the database has, and
    loses no record.

## Other rules

- A name has 1 to 200 printable characters, at least one of which shows, and no space at either end.
  It's kept as it was typed. Apart from accounts, two records of one kind can't have names that
  differ only in case, in invisible characters, in the kind or number of spaces in a gap, or in how
  an accent was typed. Letters of different alphabets count as different, even if they look alike.
  Which letters have a case goes by the database's version of Unicode.
- If an older database has such names, the upgrade keeps each record and adds its id to the later or
  blank name, as in "12 A (#7)". It first cuts that name to 175 characters. If the result looks like
  any other record's name, it adds the lowest number from 2 that makes it free, as in "12 A (#7) (2)".
  Names that aren't blank and look like no earlier one stay as they are.
- An unknown name in a query is refused after a stranger (401) and a role that's too low for the route
  (403), and before the path's values or the body are looked at. It's refused even if it has no value.
- A year is from -20000 to 9999, and a span includes both ends. A type has both years or neither.
- A pit is the group of layers that fill it. Those may be in different phases, and a pit is flagged
  when one of them is.
- When vessels are counted, fragments that are in none are left out of the counts and the mean. They
  still set the earliest date, which is the same either way.
- A vessel whose layers are in different phases counts once in each, and once in the total for the
  whole dig. So a row of the vessel table can add up to more than its total.
- A mean date that's halfway between two tenths goes to the later one.
- A find has 1 to 1,000,000 fragments. A layer may have several finds of one type, which add up. So
  to mark only some fragments as intrusive, enter them as a find of their own.
- A vessel is made from 1 to 1,000 different finds, and may be a single fragment. Recording one
  changes no count of fragments.
- A find that's in a vessel can't be deleted or given another type until it's taken out of the vessel.
- A layer is in at most one pit and one phase. A layer with no phase is never flagged.
- A layer is beneath another if one or more relations lead down to it, through any layers, whatever
  their finds, pits or phases. It may have many above and below it.
- A relation that others already imply is accepted. A pair that's already recorded gets 409.
- The refusal of a loop names the layers of the shortest one, each once, from `above_id` downward. It
  stops after 20.
- A layer that's in a relation can't be deleted (409). A cataloger's 403 for a layer in a phase comes
  first.
- A layer that lies between two others stops their merge even if they're directly related too. The
  refusal names the shortest way down from one to the other through such layers, with both ends. It
  stops after 20.
- A merge is checked in this order: `:id` (404), `into_id` (400), a cataloger's right to remove the
  layer (403), and then the layers between (409). A body that can't be read gets 400 before those.
- A cataloger may merge a layer with no phase into one that has one, since they may move its finds
  anyway.
- A merge deletes no pit or phase, even one that it leaves with no layers.
- If several layers give a deposit's date by sequence, it names one of its own before any beneath
  them, and then the lowest id.
- The flags for what lies beneath a layer don't depend on its own finds, and it needn't have any. If
  several layers beneath are equally late, a flag names the lowest id.
- Flags are in order of layer id. For one layer, the flag for its own finds comes first, then
  `over_later_finds`, and then `over_later_phase`.
- Writes to vessels wait in line, in the order that they came. New relations share another line with
  merging away or deleting a layer that's in a relation or has over 100 finds. A write that has waited
  30 seconds gets 503. Each copy of the server has its own lines.
- Phases may overlap, and one with no layers still has a column in the table.
- The admin's token has no account, so deleting every account doesn't lock the director out.
- What one account stores isn't limited, since the team is trusted.
- `/healthz` counts the database as out of reach if it hasn't answered within 2 seconds.
