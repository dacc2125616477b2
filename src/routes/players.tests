import server/scenarios { anonymous }
import ../scenes { manager, player_json, with_server }

with scenarios

test "a manager adds a player, and a stranger can't" {
  with_server(() => {
    added = manager().post("/players", player_json("Ann", 1))
    expect added.status() == 201 and added.text_at("name") == "Ann"
    expect anonymous().post("/players", player_json("Bo", 2)).status() == 401
  })
}

test "a player's details are checked" {
  with_server(() => {
    for (field, body) in [
      ("name", player_json(" ", 1)),
      ("rank", player_json("Ann", 0)),
      ("role", player_json("Ann", 1, role: "manager")),
      ("section", player_json("Ann", 1, section: "flutes ")),
      ("instruments", player_json("Ann", 1, instruments: [])),
      ("instruments[0]", player_json("Ann", 1, instruments: ["Flute"])),
      ("weekly_cap", player_json("Ann", 1, weekly_cap: -1)),
    ] {
      refused = manager().post("/players", body)
      expect refused.status() == 400 and refused.text_at("field") == field
    }
  })
}
