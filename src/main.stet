// demag PLANS
//
// Checks a file of step plans.
import cli
import io
import system
import ./plan { Plan }

// Demagnetizes rock specimens in steps.
data Options { plans: cli.File }

Options is cli.Cli { plans as "PLANS" }

// Why the run didn't start. Nothing has been heated.
data CannotStart { message: Text }

fn read_plans(file: cli.File) -> List<Plan> {
  text = io.read_text(file.path()) catch e { fail CannotStart { message: "{e}" } }
  plan.parse(text) catch e { fail CannotStart { message: "{e}" } }
}

fn complain(exit_code: u8, message: Str) -> u8 {
  io.report(exit_code, "demag: {system.unquoted_line(message)}")
}

fn main() -> u8 {
  options = cli.read<Options>("demag") catch e { return cli.report(e) }
  plans = read_plans(options.plans) catch e { return complain(2, e.message) }
  Console.print("{plans.size.with_noun("plan", "plans")}")
  0
}
