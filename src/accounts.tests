import sql { Sql }
import server/scenarios { Reply, TestClient, anonymous, start }
import ./model { Few }
import ./scene { admin, sign_up, with_server, with_server_after, with_token }

with scenarios

fn ask_for_account(by: TestClient, name: Str, role: Role) -> Reply {
  by.post("/shop/accounts", json.object().text("name", name).text("role", role.name).finish())
}

fn ask_for_token(by: TestClient, id: Int) -> Reply { by.post("/shop/accounts/{id}/token", "") }

// Returns the account's id, and a client that's signed in to it.
fn add_staff(name: Str) -> (Int, TestClient) {
  id = ask_for_account(admin(), name, :staff).int_at("id")
  (id, with_token(name, ask_for_token(admin(), id).text_at("token")))
}

test "anyone with a name can sign up, but not as staff" {
  with_server(() => {
    expect anonymous().post("/sign-up", `{"name":"Ann"}`).text_at("token").size >= 16
    expect anonymous().post("/sign-up", `{"name":" "}`).status() == 400
    expect anonymous().post("/sign-up", `{"name":"Ann","role":"staff"}`).status() == 400
  })
}

test "only staff replace a token, and a new token ends the last one" {
  with_server(() => {
    ann = sign_up("ann")
    id = ann.get("/me").int_at("id")
    expect ask_for_token(ann, id).status() == 403
    token = ask_for_token(admin(), id).text_at("token")
    expect ann.get("/me").status() == 401
    expect with_token("ann", token).get("/me").text_at("name") == "ann"
  })
}

test "the admin's token can't be replaced by a request, since it's a setting" {
  with_server(() => {
    refusal = ask_for_token(admin(), 1)
    expect refusal.status() == 409 and refusal.text_at("code") == "admin_token"
  })
}

test "a token that an earlier version stored for the admin signs nobody in" {
  stored: List<Sql> = [
    "update account set token_hash = sha256('admins-token') where id = 1",
    "insert into account (name, role, token_hash) values ('Sam', 'staff', sha256('sams-token'))",
  ]
  with_server_after(stored, () => {
    expect with_token("sam", "sams-token").get("/me").status() == 200
    expect with_token("admin", "admins-token").get("/me").status() == 401
  })
}

type Holder = admin | staff | customer
type TokenChange = replace(Holder) | new_setting

test "however tokens are changed, only each account's latest signs in" (changes: [TokenChange; 6]) {
  with_server(() => {
    ann = sign_up("ann")
    (sam_id, sam) = add_staff("sam")

    // Both are in the order of Holder's cases. Each account has a client for every token it has
    // had.
    ids = [1, sam_id, ann.get("/me").int_at("id")]
    var clients: List<List<TestClient>> = [[admin()], [sam], [ann]]
    for step, change in changes {
      match change {
        :replace(holder) => {
          held = clients[Int(if holder is :staff { Holder.admin } else { Holder.staff })]
          by = held.last() else panic("each account has a token")
          reply = ask_for_token(by, ids[Int(holder)])
          if holder is not :admin or reply.status() == 201 {
            clients[Int(holder)].push(with_token("token {step}", reply.text_at("token")))
          }
        }
        :new_setting => {
          token = "the admin's token after step {step}"
          start(["ADMIN_TOKEN={token}"])
          clients[Int(Holder.admin)].push(with_token("token {step}", token))
        }
      }

      for at, held in clients {
        for earlier in held[..held.size - 1] { expect earlier.get("/me").status() == 401 }
        expect held[held.size - 1].get("/me").int_at("id") == ids[at]
      }
    }
  })
}

test "the admin adds staff, and a customer can't" {
  with_server(() => {
    expect ask_for_account(sign_up("ann"), "Sam", :staff).status() == 403
    (_, sam) = add_staff("sam")
    expect sam.get("/me").text_at("role") == "staff"
  })
}

test "only the admin can add staff or replace their tokens, and so can shut them out" {
  with_server(() => {
    ((sam_id, sam), (tia_id, tia)) = (add_staff("sam"), add_staff("tia"))
    expect ask_for_account(sam, "Sam again", :staff).status() == 403
    for id in [tia_id, sam_id] { expect ask_for_token(sam, id).status() == 403 }

    expect sam.get("/me").status() == 200 and tia.get("/me").status() == 200
    expect ask_for_token(sam, 1).text_at("code") == "admin_token"
    expect ask_for_token(sam, 999).status() == 404

    id = ask_for_account(sam, "Ann", :customer).int_at("id")
    ann = with_token("ann", ask_for_token(sam, id).text_at("token"))
    expect ann.get("/me").text_at("role") == "customer"

    expect ask_for_token(admin(), sam_id).status() == 201
    expect sam.get("/me").status() == 401
  })
}

test "staff who try to add staff or replace their tokens are told that only the admin can" {
  with_server(() => {
    (sam_id, sam) = add_staff("sam")
    for refusal in [ask_for_account(sam, "Tia", :staff), ask_for_token(sam, sam_id)] {
      expect refusal.status() == 403 and refusal.text_at("error").contains("only the admin")
    }

    expect ask_for_account(sam, "Ann", :customer).status() == 201
  })
}

// A token is taken for one of the latest three accounts.
type Attempt = add(Role) | take_token(Few)

test "whatever staff try, they're shut out once the admin replaces their token" (
  attempts: [Attempt; 8],
) {
  with_server(() => {
    ((sam_id, sam), (tia_id, tia)) = (add_staff("sam"), add_staff("tia"))
    var ids: List<Int> = [1, tia_id, sam_id], held: List<TestClient> = [sam]
    for step, attempt in attempts {
      // He tries with every token that he has got.
      for client in copy held {
        match attempt {
          :add(role) => {
            reply = ask_for_account(client, "Sam", role)
            if reply.status() == 201 { ids.push(reply.int_at("id")) }
          }
          :take_token(back) => {
            reply = ask_for_token(client, ids[ids.size - back])
            if reply.status() == 201 { held.push(with_token("sam {step}", reply.text_at("token"))) }
          }
        }
      }
    }

    _ = ask_for_token(admin(), sam_id)
    for client in held { expect client.get("/shop/orders").status() is 401 | 403 }
    expect tia.get("/shop/orders").status() == 200
  })
}

test "whatever staff are refused and the admin isn't, they're told that only the admin can" (
  attempts: [Attempt; 8],
) {
  with_server(() => {
    ((sam_id, sam), (tia_id, _)) = (add_staff("sam"), add_staff("tia"))
    var ids: List<Int> = [1, tia_id, sam_id], client = sam
    for attempt in attempts {
      replies = [client, admin()].map(by => {
        match attempt {
          :add(role) => ask_for_account(by, "Uma", role)
          :take_token(back) => ask_for_token(by, ids[ids.size - back])
        }
      })

      (his, admins) = (replies[0], replies[1])
      if his.status() != admins.status() {
        expect his.status() == 403 and his.text_at("error").contains("only the admin")
      }

      match attempt {
        :add(_) => ids.push(admins.int_at("id"))
        :take_token(back) => if ids[ids.size - back] == sam_id {
          client = with_token("sam", admins.text_at("token"))
        }
      }
    }
  })
}

test "one address signs up at most 200 accounts in an hour" {
  with_server(() => {
    body = `{"name":"Ann"}`
    for _ in 0..200 { expect anonymous().post("/sign-up", body).status() == 201 }
    expect anonymous().post("/sign-up", body).status() == 429
  })
}
