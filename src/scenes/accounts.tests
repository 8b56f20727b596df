// Accounts, matters, and who is on them.
import tasks
import server/scenarios { anonymous }
import /src/main { with_server }
import ./teams { add_user, admin, open_matter }

with main

// ## Accounts

test "only the admin manages accounts" {
  with_server(() => {
    ann = add_user("ann", :lawyer)
    expect admin().get("/accounts").json_at("items") == `[{"id":1,"name":"ann","role":"lawyer"}]`
    expect anonymous().get("/accounts").status() == 401
    expect ann.client.get("/accounts").status() == 403
    expect ann.client.post("/accounts", `{"name":"bo","role":"lawyer"}`).status() == 403
    expect ann.client.post("/accounts/{ann.id}/token", "").status() == 403
    expect ann.client.delete("/accounts/{ann.id}/token").status() == 403
  })
}

test "a token stops working once it's replaced or revoked" {
  with_server(() => {
    (ann, bo) = (add_user("ann", :lawyer), add_user("bo", :reviewer))
    expect admin().post("/accounts/{ann.id}/token", "").status() == 201
    expect admin().delete("/accounts/{bo.id}/token").status() == 204
    for user in [ann, bo] { expect user.client.get("/accounts").status() == 401 }
  })
}

// ## Matters

test "only a lawyer opens a matter, and only its members see it" {
  with_server(() => {
    (team, other) = (open_matter(), open_matter("Roe"))
    for client in [team.paralegal, team.reviewer, admin()] {
      expect client.post("/matters", `{"name":"Poe v. City"}`).status() == 403
    }

    expect team.reviewer.get("/matters").json_at("items") == `[{"id":1,"name":"Doe v. City"}]`
    expect team.reviewer.get(team.path).text_at("name") == "Doe v. City"
    expect other.lawyer.get(team.path).status() == 404
    expect admin().get(team.path).status() == 403
  })
}

test "a matter's lawyer adds and removes its members" {
  with_server(() => {
    team = open_matter()
    expert = team.add_member("expert", :reviewer)
    expect team.paralegal.get("{team.path}/members").int_at("items.size") == 4
    expect team.lawyer.put("{team.path}/members/999", "").status() == 404
    expect team.paralegal.delete("{team.path}/members/{expert.id}").status() == 403
    expect team.lawyer.delete("{team.path}/members/{expert.id}").status() == 204
    expect expert.client.get(team.path).status() == 404
  })
}

test "a matter keeps a lawyer, even if two remove each other at once" {
  with_server(() => {
    team = open_matter()
    second = team.add_member("second", :lawyer)
    expect team.lawyer.delete("{team.path}/members/1").status() == 409

    removals = [(team.lawyer, second.id), (second.client, 1)]
    statuses = tasks.map_index(2, i => {
      (client, removed) = removals[i]
      client.delete("{team.path}/members/{removed}").status()
    })

    expect statuses.sorted() == [204, 404]
  })
}
