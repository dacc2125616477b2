// Tests of correcting a service's details.
import server/scenarios { move_clock }
import ../scenes {
  answer, conflict_in, edit_service, hire_flutes, hire_substitute, manager, need_flutes, phone,
  programme_on, roster_of, schedule, with_server,
}

with scenarios

test "new details show at once, and the roster and the times stay" {
  with_server(() => {
    (ann, concert) = (hire_flutes(["Ann", "Bea"])[0], schedule(5))
    _ = (need_flutes(concert), answer(ann, concert, "accept"))
    roster = roster_of(concert).body

    edited = edit_service(concert, `{"title":"Brahms 4","kind":"rehearsal","venue":"Annex"}`)
    expect edited.status() == 200
    expect edited.body
      == `{"id":"`
        + concert
        + `","title":"Brahms 4","kind":"rehearsal","venue":"Annex",`
        + `"starts":"2027-03-05T19:00:00Z","ends":"2027-03-05T22:00:00Z"}`

    expect roster_of(concert).body == roster
    expect manager().get("/services/{concert}").body == edited.body
    expect ann.client.get("/services").json_at("services.0") == edited.body
    expect ann.client.get("/players/{ann.id}/calls").json_at("calls.0.service") == edited.body
    expect edit_service(concert, `{}`).body == edited.body
  })
}

test "an edited service stays in its programme, and goes on numbering its seats" {
  with_server(() => {
    week = programme_on()
    _ = (week.need_flutes(), manager().delete("{week.path}/seats/1"))
    for id in week.services {
      expect "/programmes/{edit_service(id, `{"venue":"Annex"}`).text_at("programme")}" == week.path
    }

    shown = week.need_flutes()
    expect shown.text_at("services.1.venue") == "Annex"
    expect shown.int_at("services.1.roster.empty_seats.0.seat") == 2
  })
}

test "an edit with a null, another field or a bad value is refused, and changes nothing" {
  with_server(() => {
    concert = schedule(5)
    before = manager().get("/services/{concert}").body
    for (field, value) in [
      ("title", "null"),
      ("kind", "null"),
      ("venue", "null"),
      ("starts", "null"),
      ("ends", "null"),
      ("title", `" "`),
      ("title", `{}`),
      ("kind", `"gala"`),
      ("venue", `"` + "x".repeat(201) + `"`),
    ] {
      refused = edit_service(concert, "\{\"{field}\":{value}}")
      expect refused.status() == 400 and refused.text_at("field") == field
    }

    for other in [`"programme":"x"`, `"programme":null`, `"id":"x"`, `"seats_added":0`] {
      refused = edit_service(concert, "\{\"venue\":\"Annex\",{other}}")
      expect refused.status() == 400 and refused.text_at("error") == "unknown_name"
    }

    for body in ["", "null", "[]", "7"] { expect edit_service(concert, body).status() == 400 }
    expect manager().get("/services/{concert}").body == before
  })
}

test "only a manager edits a service, and only a known one that hasn't begun" {
  with_server(() => {
    (ann, sam, concert) = (hire_flutes(["Ann"])[0], hire_substitute("Sam"), schedule(1, hour: 10))
    _ = (need_flutes(concert, 2), phone(sam, concert, 2))
    (before, annex) = (manager().get("/services/{concert}").body, `{"venue":"Annex"}`)
    for person in [ann, sam] {
      expect edit_service(concert, annex, by: person.client).status() == 403
    }

    expect edit_service("nothing", annex).status() == 404

    move_clock(1h)
    for body in [annex, `{}`, `{"title":null}`] {
      expect conflict_in(edit_service(concert, body)) == "begun"
    }

    expect manager().get("/services/{concert}").body == before
  })
}
