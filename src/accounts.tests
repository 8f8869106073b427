import sql { Sql }
import server/scenarios { TestClient, anonymous, start }
import ./model { Few }
import ./scene { admin, sign_up, with_server, with_server_after, with_token }

with scenarios

test "anyone with a name can sign up, but not as staff" {
  with_server(() => {
    expect anonymous().post("/sign-up", `{"name":"Ann"}`).text_at("token").size >= 16
    expect anonymous().post("/sign-up", `{"name":" "}`).status() == 400
    expect anonymous().post("/sign-up", `{"name":"Ann","role":"staff"}`).status() == 400
  })
}

test "only staff replace a token, and a new token ends the last one" {
  with_server(() => {
    ann = sign_up("ann")
    path = "/shop/accounts/{ann.get("/me").int_at("id")}/token"
    expect ann.post(path, "").status() == 403
    token = admin().post(path, "").text_at("token")
    expect ann.get("/me").status() == 401
    expect with_token("ann", token).get("/me").text_at("name") == "ann"
  })
}

test "the admin's token can't be replaced by a request, since it's a setting" {
  with_server(() => {
    refusal = admin().post("/shop/accounts/1/token", "")
    expect refusal.status() == 409 and refusal.text_at("code") == "admin_token"
  })
}

test "a token that an earlier version stored for the admin signs nobody in" {
  stored: List<Sql> = [
    "update account set token_hash = sha256('admins-token') where id = 1",
    "insert into account (name, role, token_hash) values ('Sam', 'staff', sha256('sams-token'))",
  ]
  with_server_after(stored, () => {
    expect with_token("sam", "sams-token").get("/me").status() == 200
    expect with_token("admin", "admins-token").get("/me").status() == 401
  })
}

type Holder = admin | staff | customer
type TokenChange = replace(Holder) | new_setting

test "however tokens are changed, only each account's latest signs in" (changes: [TokenChange; 6]) {
  with_server(() => {
    ann = sign_up("ann")
    sam_id = admin().post("/shop/accounts", `{"name":"Sam","role":"staff"}`).int_at("id")
    sam = with_token("sam", admin().post("/shop/accounts/{sam_id}/token", "").text_at("token"))

    // Both are in the order of Holder's cases. Each account has a client for every token it has
    // had.
    ids = [1, sam_id, ann.get("/me").int_at("id")]
    var clients: List<List<TestClient>> = [[admin()], [sam], [ann]]
    for step, change in changes {
      match change {
        :replace(holder) => {
          held = clients[Int(if holder is :staff { Holder.admin } else { Holder.staff })]
          by = held.last() else panic("each account has a token")
          reply = by.post("/shop/accounts/{ids[Int(holder)]}/token", "")
          if holder is not :admin or reply.status() == 201 {
            clients[Int(holder)].push(with_token("token {step}", reply.text_at("token")))
          }
        }
        :new_setting => {
          token = "the admin's token after step {step}"
          start(["ADMIN_TOKEN={token}"])
          clients[Int(Holder.admin)].push(with_token("token {step}", token))
        }
      }

      for at, held in clients {
        for earlier in held[..held.size - 1] { expect earlier.get("/me").status() == 401 }
        expect held[held.size - 1].get("/me").int_at("id") == ids[at]
      }
    }
  })
}

test "the admin adds staff, and a customer can't" {
  with_server(() => {
    body = `{"name":"Sam","role":"staff"}`
    expect sign_up("ann").post("/shop/accounts", body).status() == 403
    id = admin().post("/shop/accounts", body).int_at("id")
    sam = with_token("sam", admin().post("/shop/accounts/{id}/token", "").text_at("token"))
    expect sam.get("/me").text_at("role") == "staff"
  })
}

// Returns the account's id, and a client that's signed in to it.
fn add_staff(name: Str) -> (Int, TestClient) {
  id = admin().post("/shop/accounts", "\{\"name\":\"{name}\",\"role\":\"staff\"}").int_at("id")
  (id, with_token(name, admin().post("/shop/accounts/{id}/token", "").text_at("token")))
}

test "other staff can't add staff or replace their tokens, so the admin can shut them out" {
  with_server(() => {
    ((sam_id, sam), (tia_id, tia)) = (add_staff("sam"), add_staff("tia"))
    expect sam.post("/shop/accounts", `{"name":"Sam again","role":"staff"}`).status() == 403
    for id in [tia_id, sam_id] {
      expect sam.post("/shop/accounts/{id}/token", "").status() == 403
    }

    expect sam.get("/me").status() == 200 and tia.get("/me").status() == 200
    expect sam.post("/shop/accounts/1/token", "").text_at("code") == "admin_token"
    expect sam.post("/shop/accounts/999/token", "").status() == 404

    id = sam.post("/shop/accounts", `{"name":"Ann","role":"customer"}`).int_at("id")
    ann = with_token("ann", sam.post("/shop/accounts/{id}/token", "").text_at("token"))
    expect ann.get("/me").text_at("role") == "customer"

    expect admin().post("/shop/accounts/{sam_id}/token", "").status() == 201
    expect sam.get("/me").status() == 401
  })
}

test "staff who try are told that only the admin can" {
  with_server(() => {
    (sam_id, sam) = add_staff("sam")
    for refusal in [
      sam.post("/shop/accounts", `{"name":"Tia","role":"staff"}`),
      sam.post("/shop/accounts/{sam_id}/token", ""),
    ] {
      expect refusal.status() == 403 and refusal.text_at("error").contains("only the admin")
    }

    expect sam.post("/shop/accounts", `{"name":"Ann","role":"customer"}`).status() == 201
  })
}

// A token is taken for one of the latest three accounts.
type Attempt = add(Role) | take_token(Few)

test "whatever Sam tries, he's no longer staff once the admin replaces his token" (
  attempts: [Attempt; 8],
) {
  with_server(() => {
    ((sam_id, sam), (tia_id, tia)) = (add_staff("sam"), add_staff("tia"))
    var ids: List<Int> = [1, tia_id, sam_id], held: List<TestClient> = [sam]
    for step, attempt in attempts {
      // He tries with every token that he has got.
      for client in copy held {
        match attempt {
          :add(role) => {
            reply = client.post("/shop/accounts", "\{\"name\":\"Sam\",\"role\":\"{role.name}\"}")
            if reply.status() == 201 { ids.push(reply.int_at("id")) }
          }
          :take_token(back) => {
            reply = client.post("/shop/accounts/{ids[ids.size - back]}/token", "")
            if reply.status() == 201 { held.push(with_token("sam {step}", reply.text_at("token"))) }
          }
        }
      }
    }

    _ = admin().post("/shop/accounts/{sam_id}/token", "")
    for client in held { expect client.get("/shop/orders").status() is 401 | 403 }
    expect tia.get("/shop/orders").status() == 200
  })
}

test "whatever Sam is refused and the admin isn't, he's told that only the admin can" (
  attempts: [Attempt; 8],
) {
  with_server(() => {
    ((sam_id, sam), (tia_id, _)) = (add_staff("sam"), add_staff("tia"))
    var ids: List<Int> = [1, tia_id, sam_id], client = sam
    for attempt in attempts {
      (path, body) = match attempt {
        :add(role) => ("/shop/accounts", "\{\"name\":\"Uma\",\"role\":\"{role.name}\"}")
        :take_token(back) => ("/shop/accounts/{ids[ids.size - back]}/token", "")
      }

      (his, admins) = (client.post(path, body), admin().post(path, body))
      if his.status() != admins.status() {
        expect his.status() == 403 and his.text_at("error").contains("only the admin")
      }

      match attempt {
        :add(_) => ids.push(admins.int_at("id"))
        :take_token(back) => if ids[ids.size - back] == sam_id {
          client = with_token("sam", admins.text_at("token"))
        }
      }
    }
  })
}

test "one address signs up at most 200 accounts in an hour" {
  with_server(() => {
    body = `{"name":"Ann"}`
    for _ in 0..200 { expect anonymous().post("/sign-up", body).status() == 201 }
    expect anonymous().post("/sign-up", body).status() == 429
  })
}
