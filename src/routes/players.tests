import server/scenarios { anonymous, as_user }
import ../scenes {
  hire, manager, need_flutes, need_json, needs_json, player_json, schedule, seated, set_rate,
  with_server,
}

with scenarios

test "a manager adds a player, and a stranger can't" {
  with_server(() => {
    added = manager().post("/players", player_json("Ann", 1))
    expect added.status() == 201 and added.text_at("name") == "Ann"
    expect anonymous().post("/players", player_json("Bo", 2)).status() == 401
  })
}

test "a player's details are checked" {
  with_server(() => {
    for (field, body) in [
      ("name", player_json(" ", 1)),
      ("rank", player_json("Ann", 0)),
      ("role", player_json("Ann", 1, role: "manager")),
      ("section", player_json("Ann", 1, section: "flutes ")),
      ("instruments", player_json("Ann", 1, instruments: [])),
      ("instruments[0]", player_json("Ann", 1, instruments: ["Flute"])),
      ("weekly_cap", player_json("Ann", 1, weekly_cap: -1)),
    ] {
      refused = manager().post("/players", body)
      expect refused.status() == 400 and refused.text_at("field") == field
    }
  })
}

// Otherwise its player would never be called for a seat that seems to ask for just what they play.
test "a spelling that only looks like an instrument's name is refused" {
  (usual, lookalike) = each(
    ("fl\u{fb}te", "flu\u{302}te"),
    ("cor anglais", "cor\u{a0}anglais"),
    ("cor anglais", "cor  anglais"),
    ("oboe d'amore", "oboe d\u{2019}amore"),
    ("piccolo", "\u{feff}piccolo"),
    ("alto flute", "alto \u{fb02}ute"),
    ("oboe d'amore", "oboe d\u{b4}amore"),
    ("oboe d'amore", "oboe d`amore"),
    ("oboe d'amore", "oboe d\u{201b}amore"),
    ("oboe d'amore", "oboe d\u{2032}amore"),
    ("e-flat clarinet", "e\u{2212}flat clarinet"),
    ("pijporgel", "p\u{133}porgel"),
    ("flute solo", "\u{ff46}lute solo"),
  )
  with_server(() => {
    refused = manager().post("/players", player_json("Bo", 1, instruments: ["flute", lookalike]))
    expect refused.status() == 400 and refused.text_at("field") == "instruments[1]"
    expect manager().post("/rates", "\{\"instrument\":\"{lookalike}\",\"rate\":45}").status() == 400
    expect need_flutes(schedule(5), doubles: [lookalike]).status() == 400
    expect manager().post("/players", player_json("Bo", 1, section: lookalike)).status() == 400
    for (section, instrument) in [(lookalike, "flute"), ("flutes", lookalike)] {
      needs = needs_json([need_json(section: section, instrument: instrument)])
      expect manager().post("/services/{schedule(5)}/seats", needs).status() == 400
    }

    _ = hire(player_json("Ann", 2, instruments: ["flute", usual]))
    set_rate(usual, "30")
    expect seated(need_flutes(schedule(5), doubles: [usual])) == ["Ann"]
  })
}

test "players are listed by section and rank, for managers only" {
  with_server(() => {
    _ = hire(player_json("Sam", 1, role: "substitute"))
    bo = hire(player_json("Bo", 2))
    _ = hire(player_json("Ann", 1))
    _ = hire(player_json("Cy", 3, section: "cellos"))

    listed = manager().get("/players")
    expect [0, 1, 2, 3].map(i => listed.text_at("players.{i}.name")) == ["Cy", "Ann", "Bo", "Sam"]
    expect bo.client.get("/players").status() == 403
  })
}

test "a player sees their own details and nobody else's" {
  with_server(() => {
    (ann, bo) = (hire(player_json("Ann", 1)), hire(player_json("Bo", 2)))
    expect ann.client.get("/me").text_at("id") == ann.id
    expect ann.client.get("/players/{bo.id}").status() == 404
    expect manager().get("/players/{bo.id}").text_at("phone") == "phone of Bo"
  })
}

test "only a manager changes a player, and what they leave out is kept" {
  with_server(() => {
    ann = hire(player_json("Ann", 2))
    expect ann.client.patch("/players/{ann.id}", `{"rank":1}`).status() == 403
    expect manager().patch("/players/{ann.id}", `{"rank":0}`).status() == 400
    expect manager().patch("/players/{ann.id}", `{"weekly_cap":3}`).status() == 200

    own = ann.client.get("/me")
    expect own.int_at("weekly_cap") == 3 and own.int_at("rank") == 2
  })
}

test "a token ends when it's replaced or revoked" {
  with_server(() => {
    ann = hire(player_json("Ann", 1))
    renewed = as_user("Ann").with_login(manager().post("/players/{ann.id}/token", ""))
    expect ann.client.get("/me").status() == 401 and renewed.get("/me").status() == 200

    expect manager().delete("/players/{ann.id}/token").status() == 204
    expect renewed.get("/me").status() == 401
    expect manager().post("/players/nobody/token", "").status() == 404
  })
}
