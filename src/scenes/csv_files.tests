// Loading entries from CSV.
import server/scenarios { Reply }
import server/test_db
import /src/entries { Entry }
import /src/main { with_server }
import /src/samples { csv_headings }
import ./sample_matters { matter_for_four, plain_entry, prepared_matter }
import ./teams { column, saved_entries }

with main

// ## Columns and cells

test "entries load from CSV, and a bad cell or a missing column refuses the file" {
  with_server(() => {
    team = prepared_matter()
    file = """
      {csv_headings}
      T1,2025-03-03,AP,L300,force,4,"Drive to the jail, and back",,yes,,Client may recant
      T2,2025-03-04,BA,L300,force,1.5,Attend meeting,Strategy,,no,
      """
    expect team.load_raw_csv(file.replace("1.5", "25")).text_at("error")
      == "hours: must be 0.01 to 24, on line 3"
    expect team.load_raw_csv(file.replace("travel", "trip")).status() == 400
    expect team.reviewer.post("{team.path}/entries.csv", file, :text).status() == 403
    expect team.load_raw_csv(file).int_at("loaded") == 2
    expect test_db.rows("select reference from entry where is_travel and not is_vague").size == 1
  })
}

test "a CSV file may have a byte order mark, CR LF, spaces around cells and columns in any order" {
  with_server(() => {
    team = matter_for_four([`{"type":"travel","percent":50}`])
    headings = csv_headings.split(',').list().reversed().join(",")
    row = ",,TRUE,, Drive to jail , 4 ,force,L300,AP,2025-03-03,T1"
    expect team.load_raw_csv("\u{feff}{headings}\r\n{row}\r\n").int_at("loaded") == 1
    expect column(team.entries(), "items", "description") == ["Drive to jail"]
    expect team.requested() == "1200.00"
  })
}

test "a CSV file's extra columns have no effect" {
  with_server(() => {
    team = prepared_matter()
    file = """
      {csv_headings},no_charge,rate
      T1,2025-03-03,AP,L300,force,1,Call the client,,,,,yes,1
      """
    expect team.load_raw_csv(file).status() == 201
    expect team.requested() == "600.00"
  })
}

test "a CSV file that could be read in two ways is refused" {
  with_server(() => {
    team = prepared_matter()
    start = "T1,2025-03-03,AP,L300,force,4,Drive"
    files = [
      "{csv_headings},hours\n{start},,,,,5",
      // This note would be taken for a meeting's name.
      "{csv_headings}\n{start},Client may recant",
      "{csv_headings}\n{start}, and back,,,,",
      "{csv_headings}\n{start},,maybe,,",
      "{csv_headings}\n{start},,,,\"Unclosed\nT2,2025-03-03,AP,L300,force,1,Call,,,,",
    ]
    for file in files { expect team.load_raw_csv(file).status() == 400 }

    latin1 = concat(["{csv_headings}\n{start},,,,", [0xe9]])
    expect team.paralegal.call_with_bytes("POST", "{team.path}/entries.csv", latin1)
        .text_at("error")
      == "the file has to be in UTF-8"
    expect saved_entries() == 0
  })
}

// ## Stray quotation marks

const ditto_file: Str = """
  {csv_headings}
  T1,2025-03-03,AP,L300,force,1,Draft brief,,,,
  T2,2025-03-04,AP,L300,force,2,",,,,Weak witness
  T3,2025-03-05,AP,L300,force,5,",,,,
  """

fn expect_stray_mark(reply: Reply, heading: Str) {
  expect reply.status() == 400
  expect reply.text_at("error")
    == "{heading}: a cell spans lines and begins or ends with a comma, so a quotation mark may be stray, on line 3"
}

test "ditto marks refuse a CSV file, whichever column they're in" {
  with_server(() => {
    team = prepared_matter()
    expect_stray_mark(team.load_raw_csv(ditto_file), "description")

    endings = [
      ("meeting", `",,,Weak witness,`, `",,,,`),
      ("note", `,,,",`, `,,,",`),
      ("extra", `,,,Weak witness,"`, `,,,,"`),
    ]
    for (heading, second, third) in endings {
      file = """
        {csv_headings},extra
        {ditto_file.lines()[1]},
        T2,2025-03-04,AP,L300,force,2,Edit brief,{second}
        T3,2025-03-05,AP,L300,force,5,Call Smith,{third}
        """
      expect_stray_mark(team.load_raw_csv(file), heading)
    }

    expect saved_entries() == 0
  })
}

test "a cell may span lines or end with a comma, and in JSON it may do both" {
  with_server(() => {
    team = prepared_matter()
    file = ditto_file
      .replace(`2,",`, "2,\"Edit brief,\nand file it\",")
      .replace(`5,",`, `5,"Call Smith,",`)
    expect team.load_raw_csv(file).int_at("loaded") == 3
    both = Entry { ..plain_entry("T4", "AP", 1, "2025-03-06"), description: ",Edit\nbrief," }
    expect team.load_as_json([both]).status() == 201
    expect column(team.entries(), "items", "description")
      == ["Draft brief", "Edit brief,\nand file it", "Call Smith,", ",Edit\nbrief,"]
  })
}
