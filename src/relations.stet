// A relation says that one layer lies over another.
import error
import json { Json }
import sql { Row }
import server/db { Page, Tx }
import server/http { Created }
import server/row
import server/row_ids { Id }
import server/verbs { Verbs }
import ./access { Cataloger, Member, Relations }
import ./paging { Paging }
import ./queries { RelationFilter }
import ./references
import ./sequence { Relation }
import ./sign_in { Bearer }

pub fn add_routes(edit router: http.Router<Bearer>) {
  router.read("GET /relations", list_relations)
  router.change("POST /relations", add_relation)
  router.change("DELETE /relations/:id", delete_relation)
}

data StoredRelation is Json, Row { id: Id<Relations>, above_id: Int, below_id: Int }

fn list_relations(member: Member, filter: RelationFilter, paging: Paging) -> Page<StoredRelation> {
  var relations = access.relations(member)
  if filter.above_id is some(above_id) { relations = relations.where("above_id = {above_id}") }
  if filter.below_id is some(below_id) { relations = relations.where("below_id = {below_id}") }
  db.page<StoredRelation>(relations, "id", paging.page())
}

pub fn read_all(member: Member, edit tx: Tx) -> List<Relation> {
  tx.all<Relation>("select above_id, below_id from {access.relations(member)}")
}

// The transaction is serializable, so it runs again if a relation that it didn't see is saved
// first.
fn add_relation(cataloger: Cataloger, edit tx: Tx, new: Relation) -> Created<StoredRelation> {
  member = cataloger.caller
  references.check_field(edit tx, "above_id", new.above_id, access.layers(member))
  references.check_field(edit tx, "below_id", new.below_id, access.layers(member))
  if sequence.loop_closed_by(read_all(member, edit tx), new) is some(layers) {
    fail loop_refusal(member, edit tx, layers)
  }

  Created(row.required(tx.execute_one<StoredRelation>("""
    insert into {access.relations_to_change(cataloger)} (above_id, below_id)
    values ({new.above_id}, {new.below_id}) returning *
    """)))
}

// For a merge. Gives the relations of `gone` to `kept`, or fails if that would make a loop.
pub fn pass_on(cataloger: Cataloger, edit tx: Tx, gone: Int, kept: Int) {
  member = cataloger.caller
  if sequence.loop_closed_by_merge(read_all(member, edit tx), gone, kept) is some(layers) {
    fail loop_refusal(member, edit tx, layers)
  }

  // First drop those that are between the two, or that `kept` has already.
  relations = access.relations_to_change(cataloger)
  tx.execute("""
    delete from {relations} where above_id = {gone} and (below_id = {kept}
      or below_id in (select own.below_id from {relations} own where own.above_id = {kept}))
    """)
  tx.execute("""
    delete from {relations} where below_id = {gone} and (above_id = {kept}
      or above_id in (select own.above_id from {relations} own where own.below_id = {kept}))
    """)
  tx.execute("update {relations} set above_id = {kept} where above_id = {gone}")
  tx.execute("update {relations} set below_id = {kept} where below_id = {gone}")
}

fn layer_name(member: Member, edit tx: Tx, id: Int) -> Text {
  row.required(tx.one<Text>("select name from {access.layers(member)} where id = {id}"))
}

const most_named = 20

// The names go in a sentence for the caller, which keeps them out of the log.
fn loop_refusal(member: Member, edit tx: Tx, layers: [Int]) -> error.Error {
  var names = layers.first_items(most_named).map(id => "\"{layer_name(member, edit tx, id)}\"")
  if layers.size > most_named { names.push("others") }
  error.with_sentence(
    error.conflict("That would put a layer beneath itself."),
    `That would put a layer beneath itself, by this loop: {layers}.`,
    [("layers", names.join(" over "))],
  )
}

fn delete_relation(cataloger: Cataloger, edit tx: Tx, id: Int) {
  tx.must_change("delete from {access.relations_to_change(cataloger)} where id = {id}")
}
