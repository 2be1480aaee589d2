import server/scenarios
import ./harness { hire, new_show, with_server }

with scenarios

test "scenes are listed in running order, and can be moved and cut" {
  with_server(() => {
    show = new_show()
    (ball, duel) = (show.add_scene("Ball", 600, 900), show.add_scene("Duel", 0, 300))
    expect show.get("scenes").json_at("items")
      == `[{"id":2,"name":"Duel","starts":0,"ends":300},{"id":1,"name":"Ball","starts":600,"ends":900}]`

    expect show.patch("scenes/{duel}", `{"starts":1000,"ends":1300}`).status() == 204
    expect show.delete("scenes/{ball}").status() == 204
    expect show.delete("scenes/{ball}").status() == 404
    expect show.get("scenes").json_at("items")
      == `[{"id":2,"name":"Duel","starts":1000,"ends":1300}]`
  })
}

test "a scene has to end after it starts" {
  with_server(() => {
    show = new_show()
    for times in [`"starts":5,"ends":5`, `"starts":-1,"ends":5`, `"starts":0,"ends":604801`] {
      expect show.post("scenes", "\{\"name\":\"Ball\",{times}}").status() == 400
    }

    ball = show.add_scene("Ball", 0, 604_800)
    expect show.patch("scenes/{ball}", `{"starts":604800}`).status() == 400
  })
}

test "a scene is only edited by a designer, through its own production" {
  with_server(() => {
    (show, other) = (new_show(), new_show())
    ball = show.add_scene("Ball", 0, 300)
    expect other.patch("scenes/{ball}", `{"ends":400}`).status() == 404
    expect other.delete("scenes/{ball}").status() == 404
    expect other.get("scenes").int_at("items.size") == 0
    expect show.caller.get("/productions/99/scenes").status() == 404
    expect show.caller.delete("/productions/99/scenes/{ball}").status() == 404

    fay = hire("Fay", "fitter")
    expect fay.patch(show.path("scenes/{ball}"), `{"ends":400}`).status() == 403
    expect fay.get(show.path("scenes")).int_at("items.0.ends") == 300
  })
}
