// Every edit to a production's plan, which is its scenes and all that's worn in them, is made here.
import error
import server/db { Tx }
import ./access { Designer, Revision }

// Makes an edit while the production is locked, so that designers take turns.
pub fn revise<R: Owned>(
  edit tx: Tx,
  designer: Designer,
  production_id: Int,
  make_edit: fn(edit Tx, Revision) -> R fails error.Error,
) -> R {
  revision = access.lock_production(edit tx, designer, production_id)
  make_edit(edit tx, revision)
}
