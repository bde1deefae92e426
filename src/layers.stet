// Catalogers record the layers, and the director groups them into phases.
import error
import json { Json }
import sql { Row }
import server/db { Page, Tx }
import server/http { Created }
import server/row
import server/row_ids { Id }
import server/verbs { Verbs }
import ./access { Cataloger, Director, Layers, Member }
import ./contention
import ./finds
import ./names { Name }
import ./paging { Paging }
import ./queries { LayerFilter }
import ./references
import ./relations
import ./sign_in { Bearer }

pub fn add_routes(edit router: http.Router<Bearer>) {
  router.read("GET /layers", list_layers)
  router.change("POST /layers", add_layer)
  router.change("PATCH /layers/:id", change_layer)
  router.change("DELETE /layers/:id", delete_layer)
  router.change("POST /layers/:id/merge", merge_layer)
  router.change("PUT /layers/:id/phase", assign_phase)
}

// What a cataloger may set, which leaves out the phase.
data Details is Json, Row { name: Name, pit_id: Int? }

data Layer is Row { id: Id<Layers>, name: Name, pit_id: Int?, phase_id: Int? }
Layer is Json { writes_null = true }

fn list_layers(member: Member, filter: LayerFilter, paging: Paging) -> Page<Layer> {
  var layers = access.layers(member)
  if filter.pit_id is some(pit_id) { layers = layers.where("pit_id = {pit_id}") }
  if filter.phase_id is some(phase_id) { layers = layers.where("phase_id = {phase_id}") }
  db.page<Layer>(layers, "id", paging.page())
}

fn add_layer(cataloger: Cataloger, edit tx: Tx, new: Details) -> Created<Layer> {
  references.check_field(edit tx, "pit_id", new.pit_id, access.pits(cataloger.caller))
  Created(row.required(tx.execute_one<Layer>("""
    insert into {access.layers_to_change(cataloger)} (name, pit_id)
    values ({new.name}, {new.pit_id}) returning *
    """)))
}

fn change_layer(cataloger: Cataloger, edit tx: Tx, id: Int, patch: http.Patch<Details>) -> Layer {
  layers = access.layers_to_change(cataloger)
  new = patch.applied_to(error.found(tx.one<Details>("select * from {layers} where id = {id}")))
  references.check_field(edit tx, "pit_id", new.pit_id, access.pits(cataloger.caller))
  row.required(
    tx.execute_one<Layer>(
      "update {layers} set name = {new.name}, pit_id = {new.pit_id} where id = {id} returning *"
    )
  )
}

fn delete_layer(cataloger: Cataloger, edit tx: Tx, id: Int) {
  references.check_path(edit tx, id, access.layers(cataloger.caller))
  layers = access.layers_to_delete(cataloger)
  if tx.execute_and_count("delete from {layers} where id = {id}") == 0 {
    fail error.forbidden("That layer is in a phase, so only the director may delete it.")
  }
}

// The field is needed. It's optional here so that an unknown layer gets its 404 first.
data Target is Json { into_id: Int? }

// The layer `id` goes, and the one that's kept gets its finds and its relations.
fn merge_layer(cataloger: Cataloger, edit tx: Tx, id: Int, target: Target) -> Layer {
  layers = access.layers(cataloger.caller)
  references.check_path(edit tx, id, layers)
  kept = layer_to_keep(edit tx, layers, id, target)
  check_may_merge_away(cataloger, edit tx, id)

  contention.lock_layers(cataloger, edit tx, id, kept)
  relations.pass_on(cataloger, edit tx, gone: id, kept: kept)
  finds.move_all(cataloger, edit tx, gone: id, kept: kept)
  tx.must_change("delete from {access.layers_to_delete(cataloger)} where id = {id}")
  row.required(tx.find<Layer>(layers, kept))
}

// Fails with 400 unless the target is another layer.
fn layer_to_keep(edit tx: Tx, layers: sql.Rows<Layers>, gone: Int, target: Target) -> Int {
  kept = error.check_field("into_id", target.into_id, "is needed")
  references.check_field(edit tx, "into_id", kept, layers)
  if kept == gone {
    fail error.with_field(error.bad_request("must be another layer"), "into_id")
  }

  kept
}

fn check_may_merge_away(cataloger: Cataloger, edit tx: Tx, id: Int) {
  if references.find(edit tx, id, access.layers_to_delete(cataloger).read_only()) is none {
    fail error.forbidden(
      "That layer is in a phase, so only the director may merge it into another."
    )
  }
}

// A null takes the layer out of its phase. The field has to be sent, so that `{}` doesn't do that.
data Assignment is Json { phase_id: Int?? }

fn assign_phase(director: Director, edit tx: Tx, id: Int, assignment: Assignment) -> Layer {
  phase_id = error.check_field("phase_id", assignment.phase_id, "is needed")
  phases = access.phases_to_change(director).read_only()
  references.check_field(edit tx, "phase_id", phase_id, phases)
  error.found(
    tx.execute_one<Layer>(
      "update {access.layers_to_group(director)} set phase_id = {phase_id} where id = {id} returning *"
    )
  )
}
