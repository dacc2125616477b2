import server/scenarios { move_clock }
import ../scenes {
  hire, hire_flutes, need_flutes, seated, manager, player_json, service_ids, service_json,
  with_server,
}

with scenarios

test "a member sees the schedule in order, by dates and in pages" {
  with_server(() => {
    ann = hire(player_json("Ann", 1))
    ids = [9, 2, 5, 4].map(day => scenes.schedule(day))
    expect ann.client.get("/services/{ids[0]}").text_at("starts") == "2027-03-09T19:00:00Z"

    query = "/services?from=2027-03-04&to=2027-03-09&limit=2"
    first = ann.client.get(query)
    expect first.text_at("services.0.id") == ids[3] and first.text_at("services.1.id") == ids[2]

    second = ann.client.get("{query}&cursor={first.text_at("next")}")
    expect second.int_at("services.size") == 1 and second.text_at("services.0.id") == ids[0]
    expect ann.client.get("/services?from=2027-03-09&to=2027-03-04").status() == 400
  })
}

test "a page holds 1 to 200 services, and a damaged cursor gives the first one" {
  with_server(() => {
    ids = [8, 9, 10].map(day => scenes.schedule(day))
    first = manager().get("/services?limit=2")
    expect service_ids(first) == ids[..2] and first.text_at("next") != ""
    expect manager().get("/services?limit=2&cursor=undefined").body == first.body

    whole = manager().get("/services?limit=200")
    expect service_ids(whole) == ids and not whole.body.contains(`"next"`)
    for limit in [0, 201] {
      expect manager().get("/services?limit={limit}").status() == 400
    }
  })
}

test "a service's times are checked" {
  with_server(() => {
    for (field, starts, ends) in [
      ("starts", "2027-03-05T19:00:00", "2027-03-05T22:00:00Z"),
      ("starts", "2027-03-01T08:00:00Z", "2027-03-01T11:00:00Z"),
      ("ends", "2027-03-05T19:00:00Z", "2027-03-05T19:00:00Z"),
      ("ends", "2027-03-05T19:00:00Z", "2027-03-06T19:00:01Z"),
      ("starts", "9999-12-31T22:00:00-05:00", "9999-12-31T23:00:00-05:00"),
    ] {
      refused = manager().post("/services", service_json(starts, ends))
      expect refused.status() == 400 and refused.text_at("field") == field
    }
  })
}

test "a service keeps its local time and day" {
  with_server(() => {
    body = service_json("2027-03-05T19:30:00-08:00", "2027-03-06T06:00:00Z")
    expect manager().post("/services", body).text_at("ends") == "2027-03-05T22:00:00-08:00"
    expect manager().get("/services?to=2027-03-05").int_at("services.size") == 1
  })
}

test "an end that's past the year 9999 by the local clock is written in UTC" {
  with_server(() => {
    body = service_json("9999-12-31T23:00:00+05:00", "9999-12-31T22:00:00Z")
    expect manager().post("/services", body).text_at("ends") == "9999-12-31T22:00:00Z"
  })
}

test "canceling a service gives its players their time and their turn back" {
  with_server(() => {
    ann = hire_flutes(["Ann", "Bo"])[0]
    concert = scenes.schedule(5)
    expect seated(need_flutes(concert)) == ["Ann"]
    expect ann.client.delete("/services/{concert}").status() == 403
    expect manager().delete("/services/{concert}").status() == 204

    expect ann.client.get("/services/{concert}").status() == 404
    expect ann.client.get("/players/{ann.id}/calls").int_at("calls.size") == 0
    expect seated(need_flutes(scenes.schedule(5))) == ["Ann"]
  })
}

test "a service that has begun can't be canceled or lose a seat" {
  with_server(() => {
    concert = scenes.schedule(1, hour: 10)
    _ = need_flutes(concert)
    move_clock(1h)
    expect manager().delete("/services/{concert}").text_at("error") == "begun"
    expect manager().delete("/services/{concert}/seats/1").text_at("error") == "begun"
  })
}
