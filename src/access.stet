// Who is calling, and which rows they may reach. A statement takes each table from one of these
// functions, and the library adds the owner's condition, so a handler can't forget it.

import error
import json { Json }
import keys
import sql { Row }
import time { Date }
import server/auth
import server/db { Tx }
import server/http { SignedIn, Staff }
import server/owned
import server/tables { Admits }
import server/verbs
import ./chosen_cuts { StoredCut }
import ./entries { Entry }
import ./pricing { EntryFacts }

// ## Callers

// In order of rank, since the library knows a role by its number. An account's role never changes.
pub type Role = reviewer | paralegal | lawyer
pub Role is Json
pub Role is Row

// The admin has no account and none of those roles, and only manages the accounts.
pub const admin_rank = Role.all.size

data TokenOwner is Row { id: Int, role: Role }

// The admin's token is a setting. Every other is stored, as its hash.
pub fn sign_in(request: http.SignInRequest, admin_token: keys.Key) -> auth.SignIn<Text> {
  proof = auth.verify_key("ADMIN_TOKEN", request.bearer(), admin_token) catch e {
    return auth.key_unavailable(e)
  }

  if proof is not none {
    return auth.by_proof_lookup(proof, _ => :found("admin", admin_rank))
  }

  auth.by_hash(request.bearer(), hash => {
    owner = Accounts.whole().find_by_token<TokenOwner>("token_hash", hash) else return :unknown
    :found("{owner.id}", Int(owner.role))
  })
}

// Anyone who has an account, which leaves out the admin.
pub check User { account: auth.Owner, role: Role }

fn user_of(by: SignedIn<Text>) -> User {
  User { account: by.owner(), role: Role.all.get(by.role) else fail error.forbidden() }
}

pub User is verbs.Caller<Text> {
  checks = ["account"]
  may_write = false
  fn admit(take by: SignedIn<Text>, _given: (), edit _tx: verbs.NoDatabase) -> User { user_of(by) }
}

// One of the firm's lawyers, who may open a matter.
pub check Lawyer { user: User } where user.role is :lawyer

pub Lawyer is verbs.Caller<Text> {
  checks = ["account"]
  role = Int(Role.lawyer)
  fn admit(take by: SignedIn<Text>, _given: (), edit _tx: verbs.NoDatabase) -> Lawyer {
    Lawyer { user: user_of(by) }
  }
}

pub type Matter {}
pub Matter is auth.TenantKind { name = "matter" }

pub data InMatter { matter: Int }

// Anyone who's on the matter in the path, and so may read it. Others get 404.
pub check Member { matter: owned.TenantOf<Matter>, pub readonly role: Role }

fn member_of(by: SignedIn<Text>, given: InMatter, edit tx: Tx) -> Member {
  user = user_of(by)

  // The lock has a matter's writes take turns, across all copies of the server. So none acts on a
  // stale check, or is saved after its writer's removal.
  (admitted, _) = Memberships.admit_in(edit tx, user.account, "{given.matter}", lock: true)
  Member { matter: admitted, role: user.role }
}

pub Member is verbs.Caller<Text> {
  checks = ["member"]
  may_write = false
  fn admit(take by: SignedIn<Text>, given: InMatter, edit tx: Tx) -> Member {
    member_of(by, given, edit tx)
  }
}

// A paralegal or a lawyer on the matter, who may load its records.
pub check Preparer { member: Member } where member.role is not :reviewer

pub Preparer is verbs.Caller<Text> {
  checks = ["member"]
  role = Int(Role.paralegal)
  fn admit(take by: SignedIn<Text>, given: InMatter, edit tx: Tx) -> Preparer {
    Preparer { member: member_of(by, given, edit tx) }
  }
}

// A lawyer on the matter, who decides what's cut and who may see it.
pub check Supervisor { pub member: Member, pub account_id: Text } where member.role is :lawyer

pub Supervisor is verbs.Caller<Text> {
  checks = ["member"]
  role = Int(Role.lawyer)
  fn admit(take by: SignedIn<Text>, given: InMatter, edit tx: Tx) -> Supervisor {
    Supervisor { member: member_of(by, given, edit tx), account_id: by.id }
  }
}

// ## Accounts and matters

pub type Accounts {}
pub data Account is Json, Row { id: Int, name: Text, role: Role }

Accounts is tables.OfMember {
  name = "account"
  member_column = "id"
}

pub fn all_accounts(admin: Staff<Text>) -> sql.Writable<Accounts, sql.Everyone> {
  Accounts.whole().for_staff(admin)
}

data AccountId is Row { id: Int }

// A supervisor may give any account a place on their matter.
pub fn has_account(edit tx: Tx, _: Supervisor, id: Int) -> Bool {
  Accounts.whole().any_owner_lookup_in<AccountId>(edit tx, "id", id) is not none
}

pub type Matters {}

Matters is tables.OfTenant {
  Tenant = Matter
  name = "matter"
  tenant_column = "id"
}

pub type Memberships {}

Memberships is tables.OfTenant {
  Tenant = Matter
  name = "membership"
  tenant_column = "matter_id"
}

Memberships is tables.Admits { member_column = "account_id" }

// Adds a matter with this lawyer on it, and returns its id.
pub fn open_matter(edit tx: Tx, lawyer: Lawyer, name: Str) -> Int {
  opened = Matters.add_tenant(edit tx, "name = {name}")
  account_id = lawyer.user.account.id.to_int() else panic("an account's id is a number")
  tx.execute("insert into {Memberships.writable(opened)} (account_id) values ({account_id})")
  opened.id.to_int() else panic("a matter's id is a number")
}

pub fn matters_of(user: User) -> sql.Rows<Matters> {
  Matters.readable_in(Memberships.tenants_of(user.account))
}

pub fn matter(member: Member) -> sql.Rows<Matters> { Matters.readable(member.matter) }

pub fn member_accounts(preparer: Preparer) -> sql.Rows<Account> {
  Accounts.readable_of_members(Memberships.members_of(preparer.member.matter))
}

pub fn editable_memberships(supervisor: Supervisor) -> sql.Writable<Memberships> {
  Memberships.writable(supervisor.member.matter)
}

// ## A matter's records

pub type People {}

People is tables.OfTenant {
  Tenant = Matter
  name = "person"
  tenant_column = "matter_id"
}

pub fn people(member: Member) -> sql.Rows<People> { People.readable(member.matter) }

pub fn editable_people(preparer: Preparer) -> sql.Writable<People> {
  People.writable(preparer.member.matter)
}

pub type Rates {}

Rates is tables.OfTenant {
  Tenant = Matter
  name = "rate"
  tenant_column = "matter_id"
}

pub fn rates(member: Member) -> sql.Rows<Rates> { Rates.readable(member.matter) }

pub fn editable_rates(preparer: Preparer) -> sql.Writable<Rates> {
  Rates.writable(preparer.member.matter)
}

pub type Phases {}

Phases is tables.OfTenant {
  Tenant = Matter
  name = "phase"
  tenant_column = "matter_id"
}

pub fn phases(member: Member) -> sql.Rows<Phases> { Phases.readable(member.matter) }

pub fn editable_phases(preparer: Preparer) -> sql.Writable<Phases> {
  Phases.writable(preparer.member.matter)
}

pub type Claims {}

Claims is tables.OfTenant {
  Tenant = Matter
  name = "legal_claim"
  tenant_column = "matter_id"
}

pub fn claims(member: Member) -> sql.Rows<Claims> { Claims.readable(member.matter) }

pub fn editable_claims(preparer: Preparer) -> sql.Writable<Claims> {
  Claims.writable(preparer.member.matter)
}

pub type Entries {}

Entries is tables.OfTenant {
  Tenant = Matter
  name = "entry"
  tenant_column = "matter_id"
}

pub fn editable_entries(preparer: Preparer) -> sql.Writable<Entries> {
  Entries.writable(preparer.member.matter)
}

// Which of a matter's entries a read covers.
pub type Scope = recorded | next_request(through: Date?)

fn entries_in(member: Member, scope: Scope) -> sql.Rows<Entries> {
  recorded = Entries.readable(member.matter)
  match scope {
    :recorded => recorded
    :next_request(none) => recorded.where("filed_in is null")
    :next_request(some(through)) => recorded.where("filed_in is null and date <= {through}")
  }
}

pub fn entry_facts(member: Member, scope: Scope) -> sql.Rows<EntryFacts> {
  """
    select reference, date, person, phase, legal_claim, hours, meeting_key, word_count, is_travel,
      is_vague
    from {entries_in(member, scope)}
    """
}

// Notes are left out here, as they're read, so a reviewer's request never has one to leak.
pub fn Member.sees_notes(self) -> Bool {
  match @role {
    :reviewer => false
    :paralegal | :lawyer => true
  }
}

pub fn visible_entries(member: Member, scope: Scope) -> sql.Rows<Entry> {
  """
    select reference, date, person, phase, legal_claim, hours, description, meeting, is_travel,
      is_vague, case when {member.sees_notes()} then note end as note
    from {entries_in(member, scope)}
    """
}

pub fn entries_without_notes(member: Member, scope: Scope) -> sql.Rows<Entry> {
  """
    select reference, date, person, phase, legal_claim, hours, description, meeting, is_travel,
      is_vague, null::text as note
    from {entries_in(member, scope)}
    """
}

pub type Cuts {}

Cuts is tables.OfTenant {
  Tenant = Matter
  name = "cut"
  tenant_column = "matter_id"
}

pub fn editable_cuts(supervisor: Supervisor) -> sql.Writable<Cuts> {
  Cuts.writable(supervisor.member.matter)
}

pub fn visible_cuts(member: Member) -> sql.Rows<StoredCut> {
  """
    select step, rule, case when {member.sees_notes()} then note end as note
    from {Cuts.readable(member.matter)}
    """
}

// ## What has been filed

pub type Filings {}

Filings is tables.OfTenant {
  Tenant = Matter
  name = "filing"
  tenant_column = "matter_id"
}

pub fn filings(member: Member) -> sql.Rows<Filings> { Filings.readable(member.matter) }

pub fn editable_filings(supervisor: Supervisor) -> sql.Writable<Filings> {
  Filings.writable(supervisor.member.matter)
}

pub type FiledLines {}

FiledLines is tables.OfTenant {
  Tenant = Matter
  name = "filed_line"
  tenant_column = "matter_id"
}

pub fn filed_lines(member: Member) -> sql.Rows<FiledLines> { FiledLines.readable(member.matter) }

pub fn editable_filed_lines(supervisor: Supervisor) -> sql.Writable<FiledLines> {
  FiledLines.writable(supervisor.member.matter)
}

// Moves the next request's entries into this filing, and returns how many there were.
pub fn mark_filed(edit tx: Tx, supervisor: Supervisor, number: Int, through: Date) -> Int {
  tx.execute_and_count("""
    update {Entries.writable(supervisor.member.matter)} set filed_in = {number}
    where filed_in is null and date <= {through}
    """)
}

// Returns this filing's entries to the next request.
pub fn mark_unfiled(edit tx: Tx, supervisor: Supervisor, number: Int) {
  recorded = Entries.writable(supervisor.member.matter)
  tx.execute("update {recorded} set filed_in = null where filed_in = {number}")
}
