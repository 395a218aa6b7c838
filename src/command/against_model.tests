// Compares all that the command prints with the plain model in model.tests.
import server/scenarios { run_command, write_file }
import ./harness { Printout, with_nodes }
import ../model { Batches, Choices }
import ../samples { export }

// Every record comes twice, in two files, and the first time in reverse order.
fn expect_rows(batches: Batches, choices: Choices, options: Str, expected: [Text]) {
  lines = model.records_for(batches)
  with_nodes(samples.nodes_file, () => {
    write_file("first", export(lines.reversed()))
    write_file("second", export(lines))
    result =
      run_command("TZ={choices.place.tz} --nodes nodes first second {choices.options()} {options}")
    expect Printout(result).rows() == expected
  })
}

test "the printed report matches a plain model's" (batches: Batches, choices: Choices)
    with scenarios {
  expect_rows(batches, choices, "", model.report_on(batches, choices))
}

test "the printed plan matches a plain model's" (
  batches: Batches,
  choices: Choices,
  is_chem_only: Bool,
) with scenarios {
  options = if is_chem_only { "--plan --lab chem" } else { "--plan" }
  expect_rows(batches, choices, options, model.plan_on(batches, choices, is_chem_only))
}
