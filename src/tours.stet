// Tours, and who is on their crews.
import error
import json { Json }
import sql { Row }
import server/auth
import server/db { Page, Tx }
import server/http { Created, SignedIn }
import server/owned
import server/row
import server/row_ids { Id }
import server/verbs { Verbs }
import ./access { Crew, Job, Manager, Tours }
import ./bodies { NoBody }
import ./quota { Quota }
import ./terms { Name }

pub fn add_routes(edit router: http.Router<Text>) {
  router.change("POST /tours", add_tour)
  router.read("GET /tours", list_tours)
  router.query("GET /tours/:tour/crew", list_crew)
  router.change("POST /tours/:tour/invitations", invite, key: :ignored)
  router.change("POST /join", join)
  router.change("PUT /tours/:tour/crew/:account", set_job)
  router.change("DELETE /tours/:tour/crew/:account", remove_from_crew)
}

data NewTour is Json { name: Name }
data Tour is Json, Row { id: Id<Tours>, name: Text }

fn add_tour(caller: SignedIn<Text>, edit tx: Tx, new: NewTour) -> Created<Tour> {
  Quota.tours.check(row.required(tx.execute_one<Int>("""
    update {access.own_account(caller)} set tours_started = tours_started + 1
    returning tours_started
    """)))

  tours = access.start_tour(edit tx, caller)
  Created(
    row.required(tx.execute_one<Tour>("insert into {tours} (name) values ({new.name}) returning *"))
  )
}

fn list_tours(caller: SignedIn<Text>, paging: owned.Wanted<100>) -> Page<Tour> {
  db.page<Tour>(access.tours_of(caller), "name, id", paging.page())
}

data Member is Json, Row { account_id: Int, job: Job }
data CrewList is Json { items: List<Member> }

fn list_crew(crew: Crew, edit tx: Tx) -> CrewList {
  CrewList {
    items: tx.all<Member>(
      "select who::bigint as account_id, role as job from {crew.seats()} order by n"
    ),
  }
}

data NewJob is Json { job: Job }

// A token is never stored, so a retry gets another invitation.
fn invite(manager: Manager, edit tx: Tx, new: NewJob) -> http.Response {
  token = auth.new_token()
  tx.execute("delete from {manager.invitations()} where expires_at <= now()")
  tx.execute("""
    insert into {manager.invitations()} (token_hash, job, sent_by, expires_at)
    values ({token.hash}, {new.job}, {manager.account}, now() + {24h * 7})
    """)

  Quota.crew.check(
    row.required(
      tx.one<Int>(
        "select (select count(*) from {manager.seats()}) + count(*) from {manager.invitations()}"
      )
    )
  )

  http.json_with_token(201, "token", token)
}

data Invitation is Json { token: Text }

fn join(caller: SignedIn<Text>, edit tx: Tx, invitation: Invitation) -> Created<Tour> {
  tour = access.accept_invitation(edit tx, caller, invitation.token)
  Created(row.required(tx.one<Tour>("select * from {tour}")))
}

fn set_job(manager: Manager, edit tx: Tx, account: Int, new: NewJob) {
  who: Text = "{account}"
  tx.must_change("update {manager.seats()} set role = {new.job} where who = {who}")
  if new.job is :manager { return }

  // Someone who no longer manages the tour mustn't get back in by an invitation that they made.
  tx.execute("delete from {manager.invitations()} where sent_by = {who}")
  check_has_manager(manager, edit tx)
}

// They may have any of the tour's invitations, whoever it was meant for.
fn remove_from_crew(manager: Manager, edit tx: Tx, account: Int, _: NoBody) {
  who: Text = "{account}"
  tx.must_change("delete from {manager.seats()} where who = {who}")
  tx.execute("delete from {manager.invitations()}")
  check_has_manager(manager, edit tx)
}

fn check_has_manager(manager: Manager, edit tx: Tx) {
  if not tx.all<Job>("select role from {manager.seats()}").has(:manager) {
    fail error.conflict("a tour needs a manager", code: "last_manager")
  }
}
