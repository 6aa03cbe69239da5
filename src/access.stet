// Who is calling, and which rows they may reach. A statement takes each table from one of these
// functions, and the library adds the owner's condition, so a handler can't forget it.

import error
import json { Json }
import keys
import sha256
import sql { Row }
import uuid { Uuid }
import server/auth
import server/db { Tx }
import server/http { SignedIn, Staff }
import server/owned
import server/row_ids
import server/tables { Admits, OfTenant }
import server/verbs

// ## Signing in

// Staff run the service and add its accounts. In order of rank, since the library knows a role by
// its number.
pub type Role = member | staff
pub Role is Json
pub Role is Row

// The first migration adds this account, which is staff.
pub const admin_id = 1

data TokenOwner is Row { id: Int, role: Role }

// The admin's token is a setting. Every other is stored, as its hash.
pub fn sign_in(request: http.SignInRequest, admin_token: keys.Key) -> auth.SignIn<Text> {
  proof = auth.verify_key("ADMIN_TOKEN", request.bearer(), admin_token) catch e {
    return auth.key_unavailable(e)
  }

  if proof is not none {
    return auth.by_proof_lookup(proof, _ => :found("{admin_id}", Int(Role.staff)))
  }

  auth.by_hash(request.bearer(), hash => {
    owner = Accounts.whole().find_by_token<TokenOwner>("token_hash", hash) else return :unknown
    :found("{owner.id}", Int(owner.role))
  })
}

// ## Accounts

pub type Accounts {}

Accounts is tables.OfMember {
  name = "account"
  member_column = "id"
}

pub fn accounts_for_staff(staff: Staff<Text>) -> sql.Writable<Accounts, sql.Everyone> {
  Accounts.whole().for_staff(staff)
}

pub fn own_account(caller: SignedIn<Text>) -> sql.Writable<Accounts> {
  Accounts.writable(caller.owner())
}

// ## Crews
// A route under /tours/:tour takes a Crew or a Manager. Anyone who isn't on that tour's crew gets
// 404. On a route that writes, admitting either locks the tour until the commit.

pub type Job = seller | manager
pub Job is Json
pub Job is Row

pub data Seat is Row { role: Job }
pub type Seats = tables.Seats<Seat>

data InTour { tour: Text }

// A seller or a manager.
pub check Crew { tour: owned.Tenant }

pub Crew is verbs.Caller<Text> {
  checks = ["crew"]
  fn admit(take by: SignedIn<Text>, given: InTour, edit tx: Tx) -> Crew {
    (tour, _) = Seats.admit_in(edit tx, by.owner(), given.tour)
    Crew { tour }
  }
}

pub check Manager { pub readonly crew: Crew, pub readonly account: Text }

pub Manager is verbs.Caller<Text> {
  checks = ["crew", "manager"]
  fn admit(take by: SignedIn<Text>, given: InTour, edit tx: Tx) -> Manager {
    (tour, seat) = Seats.admit_in(edit tx, by.owner(), given.tour)
    if seat.role is not :manager { fail error.forbidden("only a manager may do that") }
    Manager { crew: Crew { tour }, account: copy by.id }
  }
}

pub fn Crew.seats(self) -> sql.Rows<Seats> { Seats.readable(@tour) }
pub fn Manager.seats(self) -> sql.Writable<Seats> { Seats.writable(@crew.tour) }

// ## Tours
// Each tour is a tenant, and owns every row below.

pub type Tours {}

Tours is tables.OfTenant {
  name = "tour"
  tenant_column = "id"
}

pub Tours is row_ids.Table {
  fn column() -> row_ids.Column { Tours.whole().ids_in("id") }
}

// Makes a tour that the caller manages, and returns the place for its row.
pub fn start_tour(edit tx: Tx, caller: SignedIn<Text>) -> sql.Writable<Tours> {
  Tours.writable(owned.create_tenant(edit tx, caller.owner(), "manager"))
}

pub fn tours_of(caller: SignedIn<Text>) -> sql.Rows<Tours> {
  Tours.readable_in(Seats.tenants_of(caller.owner()))
}

// ## Invitations

pub type Invitations {}

Invitations is tables.OfTenant {
  name = "invitation"
  tenant_column = "tour_id"
}

pub fn Manager.invitations(self) -> sql.Writable<Invitations> { Invitations.writable(@crew.tour) }

// Uses up an invitation, and puts the caller on its tour's crew. Returns that tour's one row.
pub fn accept_invitation(edit tx: Tx, caller: SignedIn<Text>, token: Str) -> sql.Rows<Tours> {
  hash = sha256.sha256(token)
  tour = error.found(owned.owner_by_row_in(edit tx, Invitations.whole(), "token_hash", hash))
  tx.lock(tour)
  job = error.found(tx.execute_one<Job>("""
    delete from {Invitations.writable(tour)} where token_hash = {hash} and expires_at > now()
    returning job
    """))

  added = tx.execute_and_count("""
    insert into {Seats.writable(tour)} (who, role) values ({caller.id}, {job})
    on conflict (tenant, who) do nothing
    """)
  if added == 0 {
    fail error.conflict("you're on that crew already", code: "already_on_crew")
  }

  Tours.readable(tour)
}

// ## Items
// The crew reads them, and a manager changes them.

pub type Items {}

Items is tables.OfTenant {
  name = "item"
  tenant_column = "tour_id"
}

pub Items is row_ids.Table {
  Key = Uuid
  fn column() -> row_ids.Column { Items.whole().ids_in("id") }
}

pub type Skus {}

Skus is tables.OfTenant {
  name = "sku"
  tenant_column = "tour_id"
}

pub Skus is row_ids.Table {
  Key = Uuid
  fn column() -> row_ids.Column { Skus.whole().ids_in("id") }
}

pub fn Crew.items(self) -> sql.Rows<Items> { Items.readable(@tour) }
pub fn Crew.skus(self) -> sql.Rows<Skus> { Skus.readable(@tour) }
pub fn Manager.items(self) -> sql.Writable<Items> { Items.writable(@crew.tour) }
pub fn Manager.skus(self) -> sql.Writable<Skus> { Skus.writable(@crew.tour) }

// ## The van
// The whole crew loads it and corrects its stock.

pub type VanChanges {}

VanChanges is tables.OfTenant {
  name = "van_change"
  tenant_column = "tour_id"
}

pub type VanCounts {}

VanCounts is tables.OfTenant {
  name = "van_count"
  tenant_column = "tour_id"
}

pub type Allowances {}

Allowances is tables.OfTenant {
  name = "allowance"
  tenant_column = "tour_id"
}

pub fn Crew.van_changes(self) -> sql.Writable<VanChanges> { VanChanges.writable(@tour) }
pub fn Crew.van_counts(self) -> sql.Writable<VanCounts> { VanCounts.writable(@tour) }
pub fn Crew.allowances(self) -> sql.Writable<Allowances> { Allowances.writable(@tour) }

// ## Stops
// The crew reads them, and a manager changes them.

pub type Stops {}

Stops is tables.OfTenant {
  name = "stop"
  tenant_column = "tour_id"
}

pub Stops is row_ids.Table {
  Key = Uuid
  fn column() -> row_ids.Column { Stops.whole().ids_in("id") }
}

pub fn Crew.stops(self) -> sql.Rows<Stops> { Stops.readable(@tour) }
pub fn Manager.stops(self) -> sql.Writable<Stops> { Stops.writable(@crew.tour) }

// ## Sheets
// The whole crew fills them in.

pub type Lines {}

Lines is tables.OfTenant {
  name = "line"
  tenant_column = "tour_id"
}

pub type Entries {}

Entries is tables.OfTenant {
  name = "entry"
  tenant_column = "tour_id"
}

pub Entries is row_ids.Table {
  Key = Uuid
  fn column() -> row_ids.Column { Entries.whole().ids_in("id") }
}

pub type Tills {}

Tills is tables.OfTenant {
  name = "takings"
  tenant_column = "tour_id"
}

pub fn Crew.lines(self) -> sql.Writable<Lines> { Lines.writable(@tour) }
pub fn Crew.entries(self) -> sql.Writable<Entries> { Entries.writable(@tour) }
pub fn Crew.takings(self) -> sql.Writable<Tills> { Tills.writable(@tour) }

// ## Settlements
// The whole crew settles. Only a manager's route deletes one.

pub type Settlements {}

Settlements is tables.OfTenant {
  name = "settlement"
  tenant_column = "tour_id"
}

pub type Sales {}

Sales is tables.OfTenant {
  name = "sale"
  tenant_column = "tour_id"
}

pub fn Crew.sales(self) -> sql.Writable<Sales> { Sales.writable(@tour) }
pub fn Crew.settlements(self) -> sql.Writable<Settlements> { Settlements.writable(@tour) }

// ## Reprints
// A manager orders them. The rest of the crew can only say that one has come.

pub type Reprints {}

Reprints is tables.OfTenant {
  name = "reprint"
  tenant_column = "tour_id"
}

pub type ReprintLines {}

ReprintLines is tables.OfTenant {
  name = "reprint_line"
  tenant_column = "tour_id"
}

pub fn Crew.reprints(self) -> sql.Rows<Reprints> { Reprints.readable(@tour) }
pub fn Crew.reprint_lines(self) -> sql.Rows<ReprintLines> { ReprintLines.readable(@tour) }
pub fn Manager.reprints(self) -> sql.Writable<Reprints> { Reprints.writable(@crew.tour) }

pub fn Manager.reprint_lines(self) -> sql.Writable<ReprintLines> {
  ReprintLines.writable(@crew.tour)
}

pub fn Crew.mark_received(self, id: Uuid) -> sql.Statement {
  "update {Reprints.writable(@tour)} set received_at = now() where id = {id}"
}
