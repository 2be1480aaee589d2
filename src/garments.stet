// A production's garments, and how long the designer says each takes to remove and put on.
import error
import json { Json }
import sql { Row }
import server/db { Page, Tx }
import server/http { Created }
import server/row
import ./access { Designer, Member }
import ./plan
import ./routes
import ./timing { Seconds }
import ./wire { Added, Name, Paging }

pub fn add_routes(edit router: http.Router<Text>) {
  routes.add_read(edit router, "GET /productions/:production/garments", list_garments)
  routes.add_write(edit router, "POST /productions/:production/garments", add_garment)
  routes.add_write(edit router, "PATCH /productions/:production/garments/:id", edit_garment)
  routes.add_write(edit router, "DELETE /productions/:production/garments/:id", cut_garment)
}

data Garment is Json, Row {
  id: Int,
  name: Text,
  take_off_seconds: Seconds,
  put_on_seconds: Seconds,
}

data Details is Json, Row { name: Name, take_off_seconds: Seconds, put_on_seconds: Seconds }
data Editable is Row { id: Int, details: Details }

fn list_garments(member: Member, edit tx: Tx, production: Int, paging: Paging) -> Page<Garment> {
  view = access.view_production(edit tx, member, production)
  tx.page<Garment>(access.garments(view), "id", paging.page())
}

fn add_garment(designer: Designer, edit tx: Tx, production: Int, new: Details) -> Created<Added> {
  Created(plan.revise(edit tx, designer, production, (same, revision) => {
    garments = access.garments_to_edit(revision)
    row.required(same.execute_one<Added>("""
      insert into {garments} (production_id, name, take_off_seconds, put_on_seconds)
      values ({production}, {new.name}, {new.take_off_seconds}, {new.put_on_seconds}) returning id
      """))
  }))
}

fn edit_garment(
  designer: Designer,
  edit tx: Tx,
  production: Int,
  id: Int,
  patch: http.Patch<Details>,
) {
  plan.revise(edit tx, designer, production, (same, revision) => {
    garments = access.garments_to_edit(revision)
    garment = error.found(same.find<Editable>(garments, id))
    same.save(garments, garment, Editable { id, details: patch.applied_to(garment.details) })
  })
}

fn cut_garment(designer: Designer, edit tx: Tx, production: Int, id: Int) {
  plan.revise(edit tx, designer, production, (same, revision) => {
    same.must_change("delete from {access.garments_to_edit(revision)} where id = {id}")
  })
}
