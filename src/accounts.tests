import server/scenarios { anonymous }
import ./scene { with_server }

with scenarios

test "anyone with a name can sign up, but not as staff" {
  with_server(() => {
    expect anonymous().post("/sign-up", `{"name":"Ann"}`).text_at("token").size >= 16
    expect anonymous().post("/sign-up", `{"name":" "}`).status() == 400
    expect anonymous().post("/sign-up", `{"name":"Ann","role":"staff"}`).status() == 400
  })
}
