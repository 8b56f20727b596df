// A matter is one case, with its fee requests. Its lawyers say who else is on it.
import error
import json { Json }
import sql { Row }
import server/db { Page, Tx }
import server/http { Created }
import server/owned
import server/row
import server/verbs { Verbs }
import ./access { Account, Lawyer, Member, Preparer, Supervisor, User }
import ./texts { Name }

pub fn add_routes(edit router: http.Router<Text>) {
  router.read("GET /matters", list_matters)
  router.change("POST /matters", open_matter)
  router.query("GET /matters/:matter", show_matter)
  router.query("GET /matters/:matter/members", list_members)
  router.change("PUT /matters/:matter/members/:account", add_member)
  router.change("DELETE /matters/:matter/members/:account", remove_member)
}

data Matter is Json, Row { id: Int, name: Text }

fn list_matters(user: User, paging: owned.Wanted<100>) -> Page<Matter> {
  db.page<Matter>(access.matters_of(user), "id", paging.page())
}

data NewMatter is Json { name: Name }
data Opened is Json { id: Int }

fn open_matter(lawyer: Lawyer, edit tx: Tx, new: NewMatter) -> Created<Opened> {
  Created(Opened { id: access.open_matter(edit tx, lawyer, new.name) })
}

fn show_matter(member: Member, edit tx: Tx) -> Matter {
  row.required(tx.one<Matter>("select * from {access.matter(member)}"))
}

fn list_members(preparer: Preparer, edit tx: Tx, paging: owned.Wanted<100>) -> Page<Account> {
  tx.page<Account>(access.member_accounts(preparer), "id", paging.page())
}

fn add_member(supervisor: Supervisor, edit tx: Tx, account: Int) {
  if not access.has_account(edit tx, supervisor, account) { fail error.not_found() }
  tx.execute("""
    insert into {access.editable_memberships(supervisor)} (account_id) values ({account})
    on conflict (matter_id, account_id) do nothing
    """)
}

// Only a lawyer can remove another, so a matter always has one.
fn remove_member(supervisor: Supervisor, edit tx: Tx, account: Int) {
  if supervisor.account_id == "{account}" {
    fail error.conflict("another lawyer has to remove you", code: "own_membership")
  }

  tx.must_change(
    "delete from {access.editable_memberships(supervisor)} where account_id = {account}"
  )
}
