import server/scenarios
import ./harness { Fitting, assign_fitters, new_fitting, with_server }

with scenarios

test "the report gives a change's garments, time to spare and responsible fitter" {
  with_server(() => {
    Fitting { show, sue, ann, fay, fin, .. } = new_fitting()
    (ball, duel) = (show.add_scene("Ball", 0, 300), show.add_scene("Duel", 400, 600))
    (gown, coat) = (show.add_garment("Gown", 60, 90), show.add_garment("Coat", 10, 20))
    wig = show.add_garment("Wig", 200, 200)
    worn = [(ball, ann, gown), (ball, ann, wig), (duel, ann, coat), (duel, ann, wig)]
    expect show.assign(worn).status() == 204

    who = `"actor":{"id":1,"name":"Ann"},"fitter":{"id":3,"name":"Fay"}}`
    expect show.get("quick-changes").body
      == [
        `{"items":[{"kind":"costume_change"`,
        `"from":{"scene":{"id":1,"name":"Ball","starts":0,"ends":300}`,
        who,
        `"to":{"scene":{"id":2,"name":"Duel","starts":400,"ends":600}`,
        who,
        `"take_off":[{"id":1,"name":"Gown"}],"put_on":[{"id":2,"name":"Coat"}]`,
        `"available_seconds":100,"needed_seconds":80,"spare_seconds":20}]}`,
      ].join(",")

    expect assign_fitters(sue, ann, [fin.id, fay.id]).status() == 204
    expect fay.client.get(show.path("quick-changes")).text_at("items.0.to.fitter.name") == "Fin"
    expect assign_fitters(sue, ann, []).status() == 204
    expect sue.get(show.path("quick-changes")).json_at("items.0.to.fitter") == "null"
    expect sue.get("/productions/99/quick-changes").status() == 404
  })
}

test "a handover names both actors and both fitters" {
  with_server(() => {
    Fitting { show, ann, bo, .. } = new_fitting()
    (ball, duel) = (show.add_scene("Ball", 0, 300), show.add_scene("Duel", 335, 600))
    coat = show.add_garment("Coat", 10, 20)
    expect show.assign([(ball, ann, coat), (duel, bo, coat)]).status() == 204

    report = show.get("quick-changes")
    expect report.int_at("items.size") == 1 and report.int_at("items.0.spare_seconds") == 5
    fields = [
      "kind", "put_on.0.name", "from.actor.name", "from.fitter.name", "to.actor.name",
      "to.fitter.name",
    ]
    expect fields.map(field => report.text_at("items.0.{field}"))
      == ["handover", "Coat", "Ann", "Fay", "Bo", "Fin"]
  })
}

test "the report is in running order, without leisurely changes or costumes that stay on" {
  with_server(() => {
    Fitting { show, ann, bo, .. } = new_fitting()
    scenes =
      [0, 100, 200, 1_100].map(starts => show.add_scene("From {starts}", starts, starts + 100))
    (gown, coat) = (show.add_garment("Gown", 0, 700), show.add_garment("Coat", 0, 0))
    (hat, cap) = (show.add_garment("Hat", 0, 0), show.add_garment("Cap", 0, 0))
    expect show.assign([(scenes[0], ann, coat), (scenes[3], ann, gown)]).status() == 204
    expect show.assign([(scenes[0], bo, hat), (scenes[1], bo, hat), (scenes[2], bo, cap)]).status()
      == 204

    expect show.spares() == [300, 0]
    expect show.spares("?max_spare_seconds=299") == [0]
    expect show.spares("?after=1") == [0] and show.spares("?after=3").is_empty()
    expect show.patch("garments/{gown}", `{"put_on_seconds":699}`).status() == 204
    expect show.spares() == [0]
  })
}

test "a page ends once it has enough names" {
  hat = Garment { id: 1, take_off: 0, put_on: 0 }
  change = Change {
    kind: :handover,
    from: 0,
    to: 1,
    take_off: [hat],
    put_on: [hat],
    available: 0,
    needed: 0,
  }

  three = List.filled(3, change)
  expect [1, 8, 9, 16, 17, 99].map(limit => first_page(three, limit).size) == [1, 1, 2, 2, 3, 3]
}
