import tasks
import server/scenarios
import ./scene { add_wedding, admin, invite_as, join_with, race, sign_up, statuses_of, with_server }

with scenarios

test "a registry is seen by its couple and its guests, and changed by its couple" {
  with_server(() => {
    wedding = add_wedding("ann")
    (bo, stranger) = (wedding.add_guest("bo"), sign_up("stranger"))
    expect bo.get(wedding.path).text_at("address") == "ann's house"
    expect bo.get("/registries").int_at("items.size") == 1
    expect stranger.get(wedding.path).status() == 404
    expect stranger.get("/registries").int_at("items.size") == 0

    expect bo.patch(wedding.path, `{"title":"Ours"}`).status() == 403
    expect bo.post("{wedding.path}/invitations", `{"role":"couple"}`).status() == 403
    expect wedding.couple.patch(wedding.path, `{"title":"Ours"}`).status() == 200
    expect bo.get(wedding.path).text_at("title") == "Ours"
  })
}

test "a new invitation ends the last one, and those who have joined stay" {
  with_server(() => {
    wedding = add_wedding("ann")
    (bo, cy) = (wedding.add_guest("bo"), sign_up("cy"))
    code = invite_as(wedding.couple, wedding.path, "guest")
    expect join_with(cy, wedding.guest_code).status() == 404
    expect join_with(cy, code).text_at("role") == "guest"
    expect join_with(bo, code).text_at("code") == "already_joined"
    expect join_with(wedding.couple, code).text_at("code") == "already_joined"
  })
}

test "when several people use the partner's invitation at once, one joins" {
  with_server(() => {
    wedding = add_wedding("ann")
    code = invite_as(wedding.couple, wedding.path, "couple")
    people = [sign_up("bo"), sign_up("cy"), sign_up("di")]
    statuses = statuses_of(race(3, i => join_with(people[i], code)))
    expect statuses.sorted() == [201, 409, 409]
  })
}

test "staff can't have a registry or join one" {
  with_server(() => {
    body = `{"title":"Mine","wedding_at":"2027-06-01T12:00:00Z","address":"Here"}`
    expect admin().post("/registries", body).status() == 403
    expect join_with(admin(), add_wedding("ann").guest_code).status() == 403
  })
}

test "an account is in at most 200 registries, whether it started or joined them" {
  with_server(() => {
    (ann, bo) = (add_wedding("ann"), add_wedding("bo"))
    cy = ann.add_guest("cy")
    body = `{"title":"Mine","wedding_at":"2027-06-01T12:00:00Z","address":"Here"}`
    for _ in 0..198 { expect cy.post("/registries", body).status() == 201 }
    expect tasks.map_index(3, _ => cy.post("/registries", body).status()).sorted()
      == [201, 409, 409]
    expect join_with(cy, bo.guest_code).text_at("code") == "too_many_registries"
  })
}
