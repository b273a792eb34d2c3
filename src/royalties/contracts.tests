// What the command makes of changes to a book's contracts.
import server/scenarios { CommandResult, run_command, write_file }
import ../helpers { example_json, sales_header }
import ./main {
  add_editions, column, payments, refusal, shares_after_edit, statements_for, with_tool,
}

// An edition that takes each of the example's latest chapters whole, and has these other fields.
fn reprint(name: Str, fields: Str = "") -> Text {
  """
    \{"name": "{name}", "royalty": "10%", {fields} "chapters": [
      \{"title": "Basics", "from": [\{"chapter": "Basics"}]},
      \{"title": "Algorithms", "from": [\{"chapter": "Algorithms"}]},
      \{"title": "Tools", "from": [\{"chapter": "Tools"}]},
      \{"title": "Errors", "from": [\{"chapter": "Errors"}]}]}
    """
}

test "a reprint advances a step-down, and leaves an older edition's payments alone" with scenarios {
  with_tool(() => {
    add_editions([reprint("5")])
    shown = run_command("shares book.json --edition 5").stdout
    expect shown.contains("Bo      retired, keeps 25%")
    expect column(shown, 1) == "17751/40960 13/320 1/20 19497/40960"
    expect payments(statements_for(sales_header + "5,Tools,10,100.00")) == "3.14 0.00 1.00 5.86"
    expect payments(statements_for(sales_header + "4,Tools,10,100.00")) == "7.86 0.00 2.50 14.64"
  })
}

test "an author who returns and retires again starts their step-down again" with scenarios {
  with_tool(() => {
    add_editions([reprint("5", `"returning": ["Bo"],`), reprint("6", `"retiring": ["Bo"],`)])
    expect column(run_command("shares book.json --edition 5").stdout, 1)
      == "1159/3080 247/1540 1/20 1273/3080"
    shown = run_command("shares book.json --edition 6").stdout
    expect shown.contains("Bo      retired, keeps 75%")
    expect column(shown, 1) == "3233/8192 39/320 1/20 3551/8192"
  })
}

test "a mistake in the contracts is reported with its edition" with scenarios {
  with_tool(() => {
    expect shares_after_edit(`{"author": "Di"}`, `{"author": "Di"}, {"author": "Di"}`)
      == refusal(`book.json: edition "3": Di has two contracts`)
    expect shares_after_edit(`"retiring": ["Cy"]`, `"retiring": ["Bo"]`)
      == refusal(`book.json: edition "4": Bo has already retired`)
    expect shares_after_edit(`"retiring": ["Cy"]`, `"returning": ["Cy"]`)
      == refusal(`book.json: edition "4": Cy is returning, but hadn't retired`)
    expect shares_after_edit(`"retiring": ["Cy"]`, `"retiring": ["Ann", "Cy", "Di"]`)
      == refusal(`book.json: edition "4": there has to be an active author`)

    // Bo keeps 75% of 104/3 pages in 160, which is 13/80.
    expect shares_after_edit(`"floor": "5%"`, `"floor": "90%"`) == refusal(
      `book.json: edition "3": the floors and the retired authors' shares come to 17/16, `
        + "which is more than the whole"
    )
  })
}

test "a contract under a name that looks like another author's is refused" with scenarios {
  with_tool(() => {
    pasted = `{"author": "Di"}, {"author": "Cy\u200b", "floor": "8%"}`
    expect shares_after_edit(`{"author": "Di"}`, pasted) == refusal(
      `book.json: edition "3": a contract's name looks like that of Cy, but is typed differently`
    )
  })
}

// Lee has a floor in both editions, and is named `first` in one and `second` in the other.
fn statements_for_lee(first: Str, second: Str) -> CommandResult {
  write_file(
    "book.json",
    """
      \{"title": "T", "editions": [
        \{"name": "1", "royalty": "10%",
         "contracts": [\{"author": "Bo"}, \{"author": "{first}", "floor": "20%"}],
         "chapters": [\{"title": "A", "added": 90, "writers": \{"Bo": 8, "{first}": 1}}]},
        \{"name": "2", "royalty": "10%",
         "contracts": [\{"author": "{second}", "floor": "25%"}],
         "chapters": [\{"title": "A", "from": [\{"chapter": "A"}],
                       "added": 10, "writers": \{"{second}": 1}}]}]}
      """,
  )
  statements_for(sales_header + "2,,100,10000.00\n")
}

test "one author can't draw two floors under two spellings" with scenarios {
  with_tool(() => {
    pairs: List<(Text, Text)> = [
      ("J. R. Lee", "J.R. Lee"),
      ("O'Neil", "O\u{b4}Neil"),
      ("O'Neil", "O`Neil"),
      ("O'Neil", "O\u{2032}Neil"),
      ("Ann-Lee", "Ann - Lee"),
      ("Ann-Lee", "Ann\u{2212}Lee"),
      ("Jo Ann", "Joann"),
    ]
    for (first, second) in pairs {
      expect statements_for_lee(first, second) == refusal(
        `book.json: edition "2": `
          + "a contract's name looks like that of {first}, but is typed differently"
      )
    }

    expect statements_for_lee("J. R. Lee", "J. R. Lee").stdout
      .contains("Bo          750.00\nJ. R. Lee   250.00\n")
  })
}

// Gives the example's fourth edition this contract, and these other fields.
fn statements_with(contract: Str, fields: Str = "") -> CommandResult {
  added = `"contracts": [` + contract + "], " + fields
  retiring = `"retiring": ["Cy"]`
  write_file("book.json", example_json.replace(retiring, added + retiring))
  run_command("statements book.json sales.csv")
}

// The contract was meant for Cy.
fn statements_with_typo(fields: Str) -> CommandResult {
  statements_with(`{"author": "Cyy", "step_down": ["50%"], "floor": "8%"}`, fields)
}

test "a contract under a new name is refused, unless they write or are joining" with scenarios {
  with_tool(() => {
    expect statements_with_typo("") == refusal(
      `book.json: edition "4": a contract has the new name Cyy, `
        + `which is neither among this edition's writers nor in "joining"`
    )
    expect statements_with_typo(`"joining": ["Cyy"], `).stdout
      .contains("statement for Cyy\nPayment: 568.66\n")
    expect statements_with_typo(`"joining": ["Cyy", "Cy"], `)
      == refusal(`book.json: edition "4": Cy is joining, but isn't getting a first contract`)
  })
}

test "a new contract that leaves out a term of the old one is refused" with scenarios {
  with_tool(() => {
    floor = `"floor" (write "0" to end it)`
    step_down = `"step_down" (write [] to end it)`
    start = `book.json: edition "4": the new contract for`
    expect statements_with(`{"author": "Cy", "step_down": ["60%"]}`)
      == refusal("{start} Cy leaves out the old one's {floor}")
    expect statements_with(`{"author": "Bo", "floor": "1%"}`)
      == refusal("{start} Bo leaves out the old one's {step_down}")
    expect statements_with(`{"author": "Cy"}`)
      == refusal("{start} Cy leaves out the old one's {floor} and {step_down}")
  })
}

test "a new contract can repeat a term, end it, or leave out one that the old one lacks"
    with scenarios {
  with_tool(() => {
    expect payments(statements_with(`{"author": "Cy", "step_down": ["60%"], "floor": "5%"}`))
      == "3,030.37 600.93 396.99 3,329.92"
    expect payments(statements_with(`{"author": "Cy", "step_down": ["60%"], "floor": "0"}`))
      == "3,123.53 600.93 201.51 3,432.24"
    expect payments(statements_with(`{"author": "Bo", "floor": "1%", "step_down": []}`))
      == "2,756.14 1,178.48 394.87 3,028.72"
    expect payments(statements_with(`{"author": "Ann", "floor": "1%"}`))
      == "3,031.38 600.93 394.87 3,331.03"
  })
}

test "a contract's term can't be null" with scenarios {
  with_tool(() => {
    term = each("floor", "step_down")
    expect statements_with(`{"author": "Ann", "` + term + `": null}`)
      == refusal("book.json: \"editions[3].contracts[0].{term}\": is null")
  })
}
