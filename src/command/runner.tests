// Runs the real main on a simulated machine, for the other tests in this folder.
import server/scenarios { CommandResult, run_command }
import /src/main

pub const header = "name,x,y,z,length,width,height,weight,limit"

pub fn plan_of(rows: [Str]) -> Text { "{header}\n{rows.join("\n")}" }

// Gives the plan to the command on standard input.
pub fn check_plan(plan: Str, options: Str = "", pallet: Str = "1200x800") -> CommandResult {
  run_main("--pallet {pallet} {options}", plan)
}

// This is for tests of the command line itself. Each file is a name and its contents.
pub fn run_main(arguments: Str, input: Str = "", files: [(Str, [u8])] = []) -> CommandResult {
  var ended: CommandResult? = none
  scenarios.run(main.main, autostart: false, files: files, () => {
    ended = run_command(arguments, input: input)
  })

  ended else panic("the command was run")
}

pub fn refusal(message: Str) -> CommandResult {
  CommandResult { exit_code: 2, stderr: "stackcheck: {message}\n" }
}
