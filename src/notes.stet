// Keeps the firm's notes from reviewers. A Member reads rows that have notes only through this
// module, as package.stet enforces. The statements in access.stet already leave a reviewer's notes
// out, but a proof can't see what SQL does, so the ones here don't rely on that.
import server/db { Page, Tx }
import ./access { Member, Scope }
import ./chosen_cuts { StoredCut }
import ./entries { Entry }
import ./texts { Code, Note }

// Each of these three returns only what's shown of the rows that it read, and adds no refusal.

pub fn read_entries(
  member: Member,
  edit tx: Tx,
  scope: Scope,
  wanted: db.PageRequest,
) -> Page<Entry> {
  claim if fails { Tx.page<Entry> failed _ }
  claim if succeeds {
    any Tx.page<Entry>(_, _, _, _) returned page {
      result.items == page.items.map(entry => shown_entry(member, entry))
        and result.next == page.next
    }
  }

  page = tx.page<Entry>(access.visible_entries(member, scope), "date, reference", wanted)
  Page { items: page.items.map(entry => shown_entry(member, entry)), next: page.next }
}

pub fn read_entry(member: Member, edit tx: Tx, reference: Code) -> Entry? {
  claim if fails { Tx.one<Entry> failed _ }
  claim if succeeds {
    any Tx.one<Entry>(_, _) returned found {
      result == found.map(entry => shown_entry(member, entry))
    }
  }

  recorded = access.visible_entries(member, :recorded)
  tx.one<Entry>("select * from {recorded} where reference = {reference}")
    .map(entry => shown_entry(member, entry))
}

pub fn read_cuts(member: Member, edit tx: Tx) -> List<StoredCut> {
  claim if fails { Tx.all<StoredCut> failed _ }
  claim if succeeds {
    any Tx.all<StoredCut>(_, _) returned rows { result == rows.map(cut => shown_cut(member, cut)) }
  }

  tx.all<StoredCut>("select * from {access.visible_cuts(member)} order by step")
    .map(cut => shown_cut(member, cut))
}

fn shown_entry(member: Member, entry: Entry) -> Entry {
  claim result == if member.role is :reviewer { Entry { ..entry, note: none } } else { entry }

  if member.sees_notes() { entry } else { Entry { ..entry, note: none } }
}

fn shown_cut(member: Member, cut: StoredCut) -> StoredCut {
  claim result == if member.role is :reviewer { StoredCut { ..cut, note: none } } else { cut }

  if member.sees_notes() { cut } else { StoredCut { ..cut, note: none } }
}

// Adding, changing or removing a note makes no difference to what a reviewer's request is given.
pub proof fn notes_make_no_difference(member: Member, entry: Entry, cut: StoredCut, note: Note?) {
  require member.role is :reviewer
  claim shown_entry(member, Entry { ..entry, note }) == shown_entry(member, entry)
  claim shown_cut(member, StoredCut { ..cut, note }) == shown_cut(member, cut)
}
