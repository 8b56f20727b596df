// The phases and the claims that entries are tagged with. They're declared first, so that a
// misspelled claim is refused instead of escaping its cut.
import json { Json }
import sql { Row }
import server/db { Tx }
import server/http
import server/row
import server/verbs { Verbs }
import ./access { Member, Preparer }
import ./quotas { Quota }
import ./texts { Code, Name }

pub fn add_routes(edit router: http.Router<Text>) {
  router.query("GET /matters/:matter/phases", list_phases)
  router.change("PUT /matters/:matter/phases/:code", put_phase)
  router.change("DELETE /matters/:matter/phases/:code", delete_phase)
  router.query("GET /matters/:matter/claims", list_claims)
  router.change("PUT /matters/:matter/claims/:code", put_claim)
  router.change("DELETE /matters/:matter/claims/:code", delete_claim)
}

pub data Tag is Json, Row { code: Text, name: Text }
pub data Phases is Json { phases: List<Tag> }
pub data Claims is Json { claims: List<Tag> }

pub fn list_phases(member: Member, edit tx: Tx) -> Phases {
  Phases { phases: tx.all<Tag>("select * from {access.phases(member)} order by code") }
}

pub fn list_claims(member: Member, edit tx: Tx) -> Claims {
  Claims { claims: tx.all<Tag>("select * from {access.claims(member)} order by code") }
}

pub fn tag_for(declared: [Tag], code: Str) -> Tag {
  declared.first_where(tag => tag.code == code)
    else panic("the database keeps each tag that an entry or a cut names")
}

data Named is Json { name: Name }

fn put_phase(preparer: Preparer, edit tx: Tx, code: Code, named: Named) {
  put_tag(edit tx, access.editable_phases(preparer), :phases, Tag { code, name: named.name })
}

fn put_claim(preparer: Preparer, edit tx: Tx, code: Code, named: Named) {
  put_tag(edit tx, access.editable_claims(preparer), :claims, Tag { code, name: named.name })
}

fn put_tag<T: sql.Named>(edit tx: Tx, tags: sql.Writable<T>, quota: Quota, tag: Tag) {
  others = row.required(tx.one<Int>("select count(*) from {tags} where code <> {tag.code}"))
  quotas.enforce(quota, others + 1)
  tx.execute("""
    insert into {tags} (code, name) values ({tag.code}, {tag.name})
    on conflict (matter_id, code) do update set name = excluded.name
    """)
}

fn delete_phase(preparer: Preparer, edit tx: Tx, code: Code) {
  tx.must_change("delete from {access.editable_phases(preparer)} where code = {code}")
}

fn delete_claim(preparer: Preparer, edit tx: Tx, code: Code) {
  tx.must_change("delete from {access.editable_claims(preparer)} where code = {code}")
}
