// The cuts that a matter's lawyers have chosen, in the order that they apply.
import error
import format
import json { Json }
import sql { Row }
import server/db { Tx }
import server/http
import server/verbs { Verbs }
import ./access { Member, Supervisor }
import ./cuts { Cut }
import ./notes
import ./quotas
import ./tags
import ./texts { Note }

pub fn add_routes(edit router: http.Router<Text>) {
  router.query("GET /matters/:matter/cuts", list_cuts)
  router.change("PUT /matters/:matter/cuts", replace_cuts)
}

pub data ChosenCut is Json { cut: format.Flat<Cut>, note: Note? = none }
pub data ChosenCuts is Json { cuts: List<ChosenCut> }
pub data StoredCut is Row { step: Int, rule: json.AsText<Cut>, note: Note? }

pub fn list_cuts(member: Member, edit tx: Tx) -> ChosenCuts {
  claim if succeeds and member.role is :reviewer {
    every chosen in result.cuts { chosen.note is none }
  }

  stored = notes.read_cuts(member, edit tx)
  ChosenCuts {
    cuts: stored.map(row => ChosenCut { cut: format.Flat(row.rule.value), note: row.note }),
  }
}

fn replace_cuts(supervisor: Supervisor, edit tx: Tx, new: ChosenCuts) {
  quotas.enforce(:cuts, new.cuts.size)
  refuse_unknown_codes(supervisor.member, edit tx, new.cuts)

  rows = access.editable_cuts(supervisor)
  tx.execute("delete from {rows}")
  for at, chosen in new.cuts {
    tx.insert(rows, StoredCut {
      step: at + 1,
      rule: json.AsText(chosen.cut.value),
      note: chosen.note,
    })
  }
}

fn refuse_unknown_codes(member: Member, edit tx: Tx, new: [ChosenCut]) {
  claims = Set.of(tags.list_claims(member, edit tx).claims.map(tag => tag.code))
  phases = Set.of(tags.list_phases(member, edit tx).phases.map(tag => tag.code))
  for at, chosen in new {
    cut = chosen.cut.value
    if cut is :unsuccessful_claims(rule) and not rule.claims.all(code => claims.has(code)) {
      fail unknown(at + 1, "claim")
    }

    if cut.phases() is some(codes) and not codes.all(code => phases.has(code)) {
      fail unknown(at + 1, "phase")
    }
  }
}

fn unknown(step: Int, kind: Literal) -> error.Error {
  error.bad_request("cut {step} names a {kind} that this matter doesn't have", code: "unknown_code")
}
