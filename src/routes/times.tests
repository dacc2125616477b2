import server/scenarios { move_clock, Reply }
import ../scenes {
  answer, hire, hire_doublers, manager, need_flutes, player_json, schedule, with_server,
}

with scenarios

fn unknown_name_in(reply: Reply) -> Text {
  expect reply.status() == 400 and reply.text_at("error") == "unknown_name"
  reply.text_at("field")
}

test "a misspelled filter is refused, and doesn't give the all-time payroll" {
  with_server(() => {
    ann = hire_doublers(["Ann"])[0]
    concert = schedule(5)
    _ = (need_flutes(concert, doubles: ["piccolo"]), answer(ann, concert, "accept"))
    move_clock(24h * 7)
    expect manager().get("/fees").json_at("total") == "35.50"
    expect manager().get("/fees?from=2035-03-01").json_at("total") == "0.00"

    for path in ["/fees", "/services", "/players/{ann.id}/calls", "/players/{ann.id}/fees"] {
      expect unknown_name_in(manager().get("{path}?form=2035-03-01")) == "form"
      expect unknown_name_in(manager().get("{path}?From=2035-03-01")) == "From"
    }

    expect unknown_name_in(manager().get("/fees?from=2035-03-01&To=2035-03-31")) == "To"
    expect unknown_name_in(manager().get("/fees?limit=5")) == "limit"
    expect unknown_name_in(manager().get("/services?limit=0&form=2035-03-01")) == "form"
    expect manager().get("/services?from=2035-03-01&to=2035-03-31&limit=5&cursor=").status() == 200
  })
}

table Filter | value: Str {
  from       | "2035-03-01"
  to         | "2035-03-31"
  cursor     | ""
  limit      | "5"
}

// Ways to write a name in a query. The first two still mean the filter's own name.
type Spelling = plain | escaped | capitals | shortened | followed_by(Text) | without_value(Text)

type Typing = List<(Filter, Spelling)> where it.size <= 4

// The name that's meant, and the part of the query that has it.
fn typed(filter: Filter, spelling: Spelling) -> (Text, Text) {
  name: Text = match spelling {
    :plain | :escaped => filter.name
    :capitals => filter.name.upper_ascii()
    :shortened => filter.name[1..]
    :followed_by(more) => "{filter.name}{more}"
    :without_value(other) => return ("x{other}", "x{other.percent_encode()}")
  }

  written = if spelling is :escaped {
    "%{name[0].hex(2)}{name[1..]}"
  } else {
    name.percent_encode()
  }

  (name, "{written}={filter.value}")
}

fn check_lists(player_id: Str, typing: Typing) {
  parts = Map.of(typing, ((filter, spelling)) => typed(filter, spelling))
  query = parts.values().join("&")
  for (path, taken) in [
    ("/fees", "from to"),
    ("/players/{player_id}/fees", "from to"),
    ("/services", "from to cursor limit"),
    ("/players/{player_id}/calls", "from to cursor limit"),
  ] {
    others = parts.keys().filter(name => not taken.words().has(name))
    reply = manager().get("{path}?{query}")
    if others.is_empty() {
      expect reply.status() == 200
    } else {
      expect others.has(unknown_name_in(reply))
    }
  }
}

type Queries = List<Typing> where it.size <= 12

test "a list is sent just when its route takes every name in the query" (queries: Queries) {
  with_server(() => {
    ann = hire(player_json("Ann", 1))
    for typing in queries { check_lists(ann.id, typing) }
  })
}
