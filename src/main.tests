// The tests of the command line, and of files that can't be read. Those of each rule are in runs/,
// by subject, and all of them run the real main on a simulated machine.
import server/scenarios
import ./runs/book { until_may }
import ./runs/tool { is_refused, refused, run, run_main }
import ./samples { rate_table }

with scenarios

// Gives a test a machine with an empty disk, to run the command on. Call it just once in a test,
// since `--thorough` damages only the inputs that the first machine is given.
pub fn with_tool(scene: fn()) { scenarios.run(main, autostart: false, scene) }

test "nothing is billed without a rate table" {
  with_tool(() => {
    expect is_refused(run_main("", [("rates", rate_table)], until_may))
  })
}

test "nothing is billed if an input can't be read in full" {
  with_tool(() => {
    expect run("", options: "x") == refused("x: no such file or folder")
    expect run("{until_may}HDR PA-1") == refused(
      "standard input: line 6: expected a change number from 001 to 999 in columns 18-20"
    )
    expect run(until_may, options: "--ledger x") == refused("x: no such file or folder")
    expect run_main("latin1 --rates rates", [("rates", rate_table), ("latin1", [0xFC])])
      == refused("latin1: it isn't UTF-8 text")
    expect run(until_may, "{rate_table}AREA,CITY,,2\n")
      == refused("rates: AREA has two rows for CITY")
  })
}

test "nothing is billed if a second ledger or rate table would be ignored" {
  with_tool(() => {
    (north, south) = (run(until_may).stdout, run("").stdout)
    (arguments, option) = each(
      ("--rates rates --ledger north --ledger south", "--ledger"),
      ("--rates north --rates rates", "--rates"),
    )
    expect run_main(
      arguments,
      [("rates", rate_table), ("north", north), ("south", south)],
      until_may,
    ) == refused("{option} was given twice (see --help)")
  })
}

test "--trailers is refused if it's given twice, like any other option" {
  with_tool(() => {
    expect run("", options: "--trailers --trailers")
      == refused("--trailers was given twice (see --help)")
  })
}
