import server/scenarios { move_clock, Reply }
import ../scenes {
  answer, hire, manager, need_flutes, player_json, schedule, set_rate, with_server,
}

with scenarios

fn unknown_name_in(reply: Reply) -> Text {
  expect reply.status() == 400 and reply.text_at("error") == "unknown_name"
  reply.text_at("field")
}

test "a misspelled filter is refused, and doesn't give the all-time payroll" {
  with_server(() => {
    ann = hire(player_json("Ann", 1, instruments: ["flute", "piccolo"]))
    set_rate("piccolo", "35.50")
    concert = schedule(5)
    _ = (need_flutes(concert, doubles: ["piccolo"]), answer(ann, concert, "accept"))
    move_clock(24h * 7)
    expect manager().get("/fees").json_at("total") == "35.50"
    expect manager().get("/fees?from=2035-03-01").json_at("total") == "0.00"

    for path in ["/fees", "/services", "/players/{ann.id}/calls", "/players/{ann.id}/fees"] {
      expect unknown_name_in(manager().get("{path}?form=2035-03-01")) == "form"
      expect unknown_name_in(manager().get("{path}?From=2035-03-01")) == "From"
    }

    expect unknown_name_in(manager().get("/fees?from=2035-03-01&To=2035-03-31")) == "To"
    expect unknown_name_in(manager().get("/fees?limit=5")) == "limit"
    expect manager().get("/services?from=2035-03-01&to=2035-03-31&limit=5&cursor=").status() == 200
  })
}
