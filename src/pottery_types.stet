// The director's list of pottery types, with the years in which each was made.
import json { Json }
import sql { Row }
import server/db { Tx }
import server/http { Created }
import server/row
import server/row_ids { Id }
import server/verbs { Verbs }
import ./access { Director, Types }
import ./names { Name }
import ./years { Year }

pub fn add_routes(edit router: http.Router<Text>) { router.change("POST /types", add_type) }

// A type with no years is undated.
data Details is Json, Row { name: Name, first_year: Year?, last_year: Year? }
  where years.are_in_order(first_year, last_year), "needs both years in order, or neither"

data PotteryType is Row { id: Id<Types>, name: Name, first_year: Year?, last_year: Year? }
PotteryType is Json { writes_null = true }

fn add_type(director: Director, edit tx: Tx, new: Details) -> Created<PotteryType> {
  Created(row.required(tx.execute_one<PotteryType>("""
    insert into {access.types_to_change(director)} (name, first_year, last_year)
    values ({new.name}, {new.first_year}, {new.last_year}) returning *
    """)))
}
