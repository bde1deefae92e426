// Checks that an id in a request is a record's.
import error
import sql
import server/db { Tx }
import ./access { Layers, Phases, Pits, Types }

// A table that a field of a body can refer to.
pub trait Referenced: sql.Named { const refusal: Literal }

pub Layers is Referenced { refusal = "isn't a layer" }
pub Phases is Referenced { refusal = "isn't a phase" }
pub Pits is Referenced { refusal = "isn't a pit" }
pub Types is Referenced { refusal = "isn't a type" }

// Returns the id if one of these rows has it.
pub fn find<T: sql.Named>(edit tx: Tx, id: Int, rows: sql.Rows<T>) -> Int? {
  tx.one<Int>("select id from {rows} where id = {id}")
}

// Fails with 404 unless one of these rows has the id that's in the path.
pub fn check_path<T: sql.Named>(edit tx: Tx, id: Int, rows: sql.Rows<T>) {
  _ = error.found(find(edit tx, id, rows))
}

// Fails with 400 unless one of these rows has the id that's in the field. A null refers to nothing,
// so it passes.
pub fn check_field<T: Referenced>(edit tx: Tx, field: Str, id: Int?, rows: sql.Rows<T>) {
  _ = error.check_field(field, find(edit tx, id else return, rows), T.refusal)
}
