import keys
import tasks
import server/scenarios { anonymous, checkpoint }
import ./harness {
  Cast, admin, assign_fitters, fake_keys, hire, hire_with_id, measure, measurements_of, new_cast,
  open_connections, readme_example, run_after, with_server,
}

with scenarios

test "an actor's fitter takes, corrects and deletes measurements" {
  with_server(() => {
    Cast { fay, fay_id, ann, .. } = new_cast()
    path = "/actors/{ann}/measurements"
    expect measure(fay, ann, "waist", 700).status() == 204
    expect measure(fay, ann, "waist", 713).status() == 204
    expect measure(fay, ann, "inside leg", 802).status() == 204
    expect measure(fay, ann, "waist", 0).status() == 400
    expect fay.get(path).text_at("items.0.name") == "inside leg"
    expect fay.delete("{path}/inside%20leg").status() == 204
    expect fay.delete("{path}/inside%20leg").status() == 404

    listed = fay.get(path)
    expect listed.int_at("items.size") == 1 and listed.int_at("items.0.millimeters") == 713
    expect listed.int_at("items.0.taken_by") == fay_id
  })
}

test "nobody else reads or changes them, not even another actor's fitter" {
  with_server(() => {
    Cast { show, dee, sue, fay, gil, gil_id, ann, .. } = new_cast()
    bo = show.add_fitted_actor("Bo", sue, gil_id)
    path = "/actors/{ann}/measurements"
    expect measure(fay, ann, "waist", 713).status() == 204
    for outsider in [admin(), sue, dee, gil] {
      expect outsider.get(path).status() == 403
      expect measure(outsider, ann, "waist", 1).status() == 403
      expect outsider.delete("{path}/waist").status() == 403
    }

    expect anonymous().get(path).status() == 401
    expect gil.get("/actors/{bo}/measurements").int_at("items.size") == 0
    expect gil.delete("/actors/{bo}/measurements/waist").status() == 404
    expect fay.get(path).int_at("items.0.millimeters") == 713
  })
}

test "a fitter who is replaced loses even what they measured, and the new one gains it" {
  with_server(() => {
    Cast { sue, fay, gil, gil_id, ann, .. } = new_cast()
    path = "/actors/{ann}/measurements"
    expect measure(fay, ann, "waist", 713).status() == 204
    expect assign_fitters(sue, ann, [gil_id]).status() == 204
    expect fay.get(path).status() == 403
    expect measure(fay, ann, "waist", 1).status() == 403
    expect gil.get(path).int_at("items.0.millimeters") == 713
  })
}

test "a measurement isn't in an error or the log" {
  with_server(() => {
    Cast { fay, ann, .. } = new_cast()
    (path, since) = ("/actors/{ann}/measurements/waist", checkpoint())
    for value in ["-7139", "713.9", `"7139"`, "7139 mm"] {
      refused = fay.put(path, "\{\"millimeters\":{value}}")
      expect refused.status() == 400 and not refused.body.contains("713")
    }

    expect measure(fay, ann, "waist", 7_139).status() == 204
    expect not since.was_logged("7139")
  })
}

// ## Names that are spelled in several ways

test "a correction replaces the figure, however its name is capitalized" {
  with_server(() => {
    Cast { sue, fay, gil, fay_id, gil_id, ann, .. } = readme_example()
    expect assign_fitters(sue, ann, [fay_id, gil_id]).status() == 204
    expect measure(gil, ann, "hip", 950).status() == 204
      and measure(fay, ann, "neck", 330).status() == 204

    expect measure(gil, ann, "Waist ", 740).status() == 204
    expect measurements_of(fay, ann) == [("Waist", 740), ("hip", 950), ("neck", 330)]
    expect fay.get("/actors/1/measurements").int_at("items.0.taken_by") == 4
    expect fay.delete("/actors/1/measurements/WAIST").status() == 204
    expect measurements_of(fay, ann) == [("hip", 950), ("neck", 330)]

    expect measure(fay, ann, "Épaule", 400).status() == 204
      and measure(fay, ann, "épaule", 410).status() == 204
    expect measurements_of(fay, ann)
      == [("hip", 950), ("neck", 330), ("Épaule", 400), ("épaule", 410)]
  })
}

test "twins from before are listed until their name is saved or deleted"
    with Keys, keys.KeyChecks = fake_keys() {
  old_rows: Sql = """
    insert into measurement (actor_id, name, millimeters, taken_by, taken_at)
    values (1, 'waist', 710, 1, now()), (1, 'Waist', 740, 1, now()), (1, ' waist ', 750, 1, now()),
      (1, 'hip', 950, 1, now()), (1, 'HIP', 960, 1, now()),
      (2, 'Waist', 800, 1, now()), (2, 'hip', 900, 1, now())
    """
  run_after(:index_measurement_by_name, old_rows, () => {
    (sue, (fay_id, fay)) = (hire("Sue", "supervisor"), hire_with_id("Fay", "fitter"))
    (ann, bo) = (1, 2)
    for actor in [ann, bo] { expect assign_fitters(sue, actor, [fay_id]).status() == 204 }
    expect measurements_of(fay, ann)
      == [(" waist ", 750), ("HIP", 960), ("Waist", 740), ("hip", 950), ("waist", 710)]

    expect measure(fay, ann, "waist", 720).status() == 204
    expect measurements_of(fay, ann) == [("HIP", 960), ("hip", 950), ("waist", 720)]
    expect fay.delete("/actors/1/measurements/Hip").status() == 204
    expect measurements_of(fay, ann) == [("waist", 720)]
    expect measurements_of(fay, bo).size == 2
  })
}

// Each row has the spellings of one measurement.
const spellings: List<List<Text>> = [
  ["size a-z", "SIZE A-Z", "Size a-Z"],
  ["size  a-z", "SIZE  A-Z", "Size  a-Z"],
  ["size a-z\u{a0}", "SIZE A-Z\u{a0}", "Size a-Z\u{a0}"],
  ["size%", "SIZE%", "Size%"],
  ["épaule", "éPAULE", "éPaule"],
  ["Épaule", "ÉPAULE", "ÉPaule"],
]

type Which = Int where 0 <= it <= 5
type Few = Int where 0 <= it <= 2
data Step { is_delete: Bool, which: Which, spelling: Few, spaces_before: Few, spaces_after: Few }

test "an actor has each measurement once, as it was last saved and spelled" (steps: List<Step>) {
  with_server(() => {
    Cast { fay, ann, .. } = new_cast()
    var expected = Map<Int, (Text, Int)>()
    for at, step in steps {
      name = spellings[step.which][step.spelling]
      sent = " ".repeat(step.spaces_before) + name + " ".repeat(step.spaces_after)
      if step.is_delete {
        status = if expected.swap_remove(step.which) is none { 404 } else { 204 }
        expect fay.delete("/actors/1/measurements/{sent.percent_encode()}").status() == status
      } else {
        expected[step.which] = (name, at + 1)
        expect measure(fay, ann, sent, at + 1).status() == 204
      }

      expect measurements_of(fay, ann) == expected.values().sorted()
    }
  })
}

test "of spellings that are saved at once, one is kept with its own figure" {
  with_server(() => {
    Cast { sue, fay, gil, fay_id, gil_id, ann, .. } = readme_example()
    expect assign_fitters(sue, ann, [fay_id, gil_id]).status() == 204
    open_connections(fay)
    (fitters, names) = ([fay, gil], ["Waist", "WAIST", "waisT", "wAist"])
    statuses = simulate(only: [], () => {
      tasks.map_index(4, i => measure(fitters[i % 2], ann, names[i], 700 + i).status())
    })

    expect statuses == [204, 204, 204, 204]
    listed = measurements_of(fay, ann)
    expect listed.size == 1 and listed[0].0 == names[listed[0].1 - 700]
  })
}
