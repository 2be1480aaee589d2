// A production's scenes, and when each starts and ends.
import error
import json { Json }
import sql { Row }
import server/db { Page, Tx }
import server/http { Created }
import server/row
import ./access { Designer, Member }
import ./plan
import ./routes
import ./timing { Seconds }
import ./wire { Added, Name, Paging }

pub fn add_routes(edit router: http.Router<Text>) {
  routes.add_read(edit router, "GET /productions/:production/scenes", list_scenes)
  routes.add_write(edit router, "POST /productions/:production/scenes", add_scene)
  routes.add_write(edit router, "PATCH /productions/:production/scenes/:id", edit_scene)
  routes.add_write(edit router, "DELETE /productions/:production/scenes/:id", cut_scene)
}

data Scene is Json, Row { id: Int, name: Text, starts: Seconds, ends: Seconds }

data Details is Json, Row { name: Name, starts: Seconds, ends: Seconds }
  where starts < ends, "a scene has to end after it starts"

data Editable is Row { id: Int, details: Details }

fn list_scenes(member: Member, edit tx: Tx, production: Int, paging: Paging) -> Page<Scene> {
  view = access.view_production(edit tx, member, production)
  tx.page<Scene>(access.scenes(view), "starts, id", paging.page())
}

fn add_scene(designer: Designer, edit tx: Tx, production: Int, new: Details) -> Created<Added> {
  Created(plan.revise(edit tx, designer, production, (same, revision) => {
    row.required(same.execute_one<Added>("""
      insert into {access.scenes_to_edit(revision)} (production_id, name, starts, ends)
      values ({production}, {new.name}, {new.starts}, {new.ends}) returning id
      """))
  }))
}

fn edit_scene(
  designer: Designer,
  edit tx: Tx,
  production: Int,
  id: Int,
  patch: http.Patch<Details>,
) {
  plan.revise(edit tx, designer, production, (same, revision) => {
    scenes = access.scenes_to_edit(revision)
    scene = error.found(same.find<Editable>(scenes, id))
    same.save(scenes, scene, Editable { id, details: patch.applied_to(scene.details) })
  })
}

fn cut_scene(designer: Designer, edit tx: Tx, production: Int, id: Int) {
  plan.revise(edit tx, designer, production, (same, revision) => {
    same.must_change("delete from {access.scenes_to_edit(revision)} where id = {id}")
  })
}
