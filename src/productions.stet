// The theater's productions.
import json { Json }
import sql { Row }
import server/db { Page, Tx }
import server/http { Created }
import server/row
import ./access { Designer, Member }
import ./routes
import ./wire { Added, Name, Paging }

pub fn add_routes(edit router: http.Router<Text>) {
  routes.add_read(edit router, "GET /productions", list_productions)
  routes.add_write(edit router, "POST /productions", add_production)
  routes.add_write(edit router, "PATCH /productions/:id", rename_production)
}

data Production is Json, Row { id: Int, name: Text }
data Details is Json { name: Name }

fn list_productions(member: Member, edit tx: Tx, paging: Paging) -> Page<Production> {
  tx.page<Production>(access.productions(member), "id", paging.page())
}

fn add_production(designer: Designer, edit tx: Tx, new: Details) -> Created<Added> {
  productions = access.productions_to_edit(designer)
  Created(
    row.required(
      tx.execute_one<Added>("insert into {productions} (name) values ({new.name}) returning id")
    )
  )
}

fn rename_production(designer: Designer, edit tx: Tx, id: Int, new: Details) {
  productions = access.productions_to_edit(designer)
  tx.must_change("update {productions} set name = {new.name} where id = {id}")
}
