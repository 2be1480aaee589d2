import tasks
import server/scenarios
import ./harness { hire, new_show, assign_fitters, with_server }

with scenarios

test "a supervisor's list replaces an actor's fitters, and keeps its order" {
  with_server(() => {
    (show, sue) = (new_show(), hire("Sue", "supervisor").client)
    (fay, fin) = (hire("Fay", "fitter"), hire("Fin", "fitter"))
    (ann, bo) = (show.add_actor("Ann"), show.add_actor("Bo"))
    expect assign_fitters(sue, ann, [fin.id, fay.id]).status() == 204
    expect assign_fitters(sue, bo, [fay.id]).status() == 204
    expect show.designer.get("/actors/{ann}/fitters").json_at("fitters")
      == `[{"id":4,"name":"Fin"},{"id":3,"name":"Fay"}]`
    expect fin.client.get("/actors?fitter_id={fin.id}").json_at("items")
      == `[{"id":1,"name":"Ann"}]`

    expect assign_fitters(sue, ann, []).status() == 204
    expect sue.get("/actors/{ann}/fitters").int_at("fitters.size") == 0
    expect sue.get("/actors/{bo}/fitters").int_at("fitters.size") == 1
    expect sue.get("/actors/99/fitters").status() == 404
    expect assign_fitters(sue, 99, [fay.id]).status() == 404
  })
}

test "only a supervisor assigns, and only fitters" {
  with_server(() => {
    (show, sue, fay) = (new_show(), hire("Sue", "supervisor"), hire("Fay", "fitter"))
    ann = show.add_actor("Ann")
    expect assign_fitters(fay.client, ann, [fay.id]).status() == 403
    expect assign_fitters(show.designer, ann, [fay.id]).status() == 403
    for bad in [sue.id, fay.id, 99] {
      expect assign_fitters(sue.client, ann, [fay.id, bad]).status() == 400
    }

    expect sue.client.get("/actors/{ann}/fitters").int_at("fitters.size") == 0
  })
}

test "of lists that are saved at once, one is kept whole" {
  with_server(() => {
    (ann, sue) = (new_show().add_actor("Ann"), hire("Sue", "supervisor").client)
    ids = List.filled_by(4, i => hire("Fitter {i}", "fitter").id)
    _ = tasks.map_index(8, _ => sue.get("/actors"))  // This opens more connections.
    statuses = simulate(only: [], () => {
      tasks.map_index(4, i => assign_fitters(sue, ann, [ids[i]]).status())
    })

    expect statuses == [204, 204, 204, 204]
    expect sue.get("/actors/{ann}/fitters").int_at("fitters.size") == 1
  })
}
