// Accounts, crews and invitations.
import tasks
import server/scenarios { anonymous, day, move_clock }
import ../main { with_server }
import ./helpers { add_account, admin, invite, join, new_band }
import ./sample_tours { short_tour }

with main

// ## Accounts

test "only staff hand out tokens, and a new token ends the last one" {
  with_server(() => {
    (id, ann) = add_account("ann")
    expect ann.post("/tours", `{"name":"Spring"}`).text_at("name") == "Spring"
    expect anonymous().post("/tours", `{"name":"Spring"}`).status() == 401
    expect ann.post("/accounts/{id}/token", "").status() == 403
    expect ann.post("/accounts", `{"name":"me","role":"staff"}`).status() == 403
    expect admin().post("/accounts/999/token", "").status() == 404
    expect admin().post("/accounts/{id}/token", "").status() == 201
    expect ann.post("/tours", `{"name":"Fall"}`).status() == 401
  })
}

test "ADMIN_TOKEN is the only way to sign in as the admin" {
  with_server(() => {
    (_, clerk) = add_account("clerk", role: "staff")
    for staff in [clerk, admin()] {
      refused = staff.post("/accounts/1/token", "")
      expect refused.status() == 409 and refused.text_at("code") == "admin_account"
    }
  })
}

// ## Crews

test "only a manager changes the crew, and someone who's removed loses the tour" {
  with_server(() => {
    band = new_band()
    seat = "{band.path}/crew/{band.seller_id}"
    expect band.seller.get("/tours").text_at("items.0.name") == "ann"
    expect band.seller.get("{band.path}/crew").text_at("items.1.job") == "seller"
    expect band.seller.put(seat, `{"job":"manager"}`).status() == 403
    expect band.manager.put("{band.path}/crew/999", `{"job":"seller"}`).status() == 404

    expect band.manager.delete(seat).status() == 204
    expect band.seller.get("{band.path}/crew").status() == 404
    expect band.seller.get("/tours").int_at("items.size") == 0
  })
}

test "when both managers step down at once, one of them stays" {
  with_server(() => {
    band = new_band()
    _ = band.manager.put("{band.path}/crew/{band.seller_id}", `{"job":"manager"}`)
    (first, second) = tasks.all(
      () => band.manager.delete("{band.path}/crew/{band.manager_id}").status(),
      () => band.seller.put("{band.path}/crew/{band.seller_id}", `{"job":"seller"}`).status(),
    )
    expect [first, second].sorted() == [204, 409]
  })
}

// ## Invitations

test "an invitation works once, for a week, and only while its sender manages the tour" {
  with_server(() => {
    band = new_band()
    ((_, bo), (_, cy)) = (add_account("bo"), add_account("cy"))
    used = invite(band.manager, band.path, "manager")
    expect join(band.seller, used).text_at("code") == "already_on_crew"
    expect join(bo, used).status() == 201 and join(cy, used).status() == 404

    (stale, orphaned) = (invite(bo, band.path, "seller"), invite(band.manager, band.path, "seller"))
    expect bo.put("{band.path}/crew/{band.manager_id}", `{"job":"seller"}`).status() == 204
    expect join(cy, orphaned).status() == 404
    move_clock(day * 8)
    expect join(cy, stale).status() == 404
  })
}

test "removing anyone ends all of that tour's unused invitations" {
  with_server(() => {
    (band, other, (_, cy)) = (new_band(), new_band("bo"), add_account("cy"))
    (as_manager, as_seller) =
      (invite(band.manager, band.path, "manager"), invite(band.manager, band.path, "seller"))
    elsewhere = invite(other.manager, other.path, "seller")
    expect band.manager.delete("{band.path}/crew/{band.seller_id}").status() == 204
    expect join(band.seller, as_manager).status() == 404 and join(cy, as_seller).status() == 404
    expect band.seller.get("{band.path}/van").status() == 404
    expect join(band.seller, elsewhere).status() == 201

    // A removal that's refused ends none.
    later = invite(band.manager, band.path, "seller")
    expect band.manager.delete("{band.path}/crew/{band.manager_id}").text_at("code")
      == "last_manager"
    expect join(band.seller, later).status() == 201
    expect band.seller.get("{band.path}/van").status() == 200
  })
}

test "leaving a crew ends its invitations, and a change of job ends nobody else's" {
  with_server(() => {
    band = short_tour().band
    ((bo_id, bo), (_, cy), (_, di)) = (add_account("bo"), add_account("cy"), add_account("di"))
    expect join(bo, invite(band.manager, band.path, "manager")).status() == 201
    invitations = ["seller", "seller"].map(job => invite(band.manager, band.path, job))
    seat = "{band.path}/crew/{bo_id}"
    expect band.manager.put(seat, `{"job":"seller"}`).status() == 204
    expect join(cy, invitations[0]).status() == 201

    expect band.manager.put(seat, `{"job":"manager"}`).status() == 204
    expect bo.delete(seat).status() == 204
    expect join(di, invitations[1]).status() == 404
  })
}

test "unused invitations count toward the crew's limit, until a removal ends them" {
  with_server(() => {
    band = short_tour().band
    (path, body) = ("{band.path}/invitations", `{"job":"seller"}`)
    for _ in 0..98 { expect band.manager.post(path, body).status() == 201 }
    refused = band.manager.post(path, body)
    expect refused.status() == 409 and refused.text_at("code") == "over_quota"

    expect band.manager.delete("{band.path}/crew/{band.seller_id}").status() == 204
    expect band.manager.post(path, body).status() == 201
  })
}

test "someone who joins just as they're removed doesn't get back in" {
  set_time_limit(120s)
  with_server(() => {
    band = new_band()
    spare = invite(band.manager, band.path, "manager")
    (removed, joined) = simulate(
      only: [],
      () => tasks.all(
        () => band.manager.delete("{band.path}/crew/{band.seller_id}").status(),
        () => join(band.seller, spare).status(),
      ),
    )

    expect removed == 204 and (joined == 404 or joined == 409)
    expect band.seller.get("{band.path}/van").status() == 404
  })
}
