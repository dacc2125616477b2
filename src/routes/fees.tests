import server/scenarios
import ../scenes { manager, set_rate, with_server }

with scenarios

test "a rate is an exact amount that isn't negative" {
  with_server(() => {
    set_rate("cor anglais", "42.5")
    expect manager().post("/rates", `{"instrument":"piccolo","rate":-1}`).status() == 400
    expect manager().post("/rates", `{"instrument":"piccolo","rate":1.005}`).status() == 400
    expect manager().get("/rates").body == `{"rates":{"cor anglais":42.50}}`
  })
}
