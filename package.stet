stet 55 sha384:26ddffcae810c9e652173bd82c143449b901fbec22662ef3d37be99e9c436ea6b13803723d2f2c6d0cbd96cded67af8a

// All that this program may access. If its code needs more, stet check says what to add.
limits src/main.stet
  may listen on ($HOST or 127.0.0.1):($PORT or 8080)
  may connect to $DATABASE_URL

  // One file says which rows a statement can reach. Plain SQL can reach any.
  only src/access may use server/tables
  nobody may use db.unchecked

  // These are the only rows with notes that a reviewer's request can reach.
  only src/notes may use src/access.visible_entries, src/access.visible_cuts

  // An entry is only saved where its person's day is checked.
  only src/entry_changes may use src/access.editable_entries

  // An entry only joins or leaves a filing as that filing is saved or withdrawn.
  only src/filings may use src/access.mark_filed, src/access.mark_unfiled
  only src/filings may use src/access.editable_filings, src/access.editable_filed_lines

  // A route takes the admin or one of src/access's callers, and no caller that lets in a reviewer
  // may write.
  nobody may use http.SignedIn.admit, http.MaybeStaff.admit, verbs.HasRole.admit
  nobody may use http.Anyone.admit, http.IfSignedIn.admit, http.Visitor.admit
