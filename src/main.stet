// stackcheck --pallet LENGTHxWIDTH [FILE]
import cli
import io
import system
import ./geometry { Rect, max_distance }
import ./loading_order { Preference }
import ./plan { NoCartons }
import ./plan_row { InvalidPlan }
import ./report
import ./stack { Collision, arrange }
import ./verdict { judge }

// Checks a stack of cartons for support and balance, and prints an order to load it in.
data Options {
  pallet: PalletSize,  // the deck's size in mm, such as 1200x800
  contacts: Bool,      // also list each contact rectangle, with its exact load
  tipping: Bool,       // also check that no pile tips, and load in an order that doesn't tip
  from_back: Bool,     // load from back to front, but each carton after all those beneath it
  // a CSV file with name,x,y,z,length,width,height,weight,limit in mm and kg
  file: cli.FileOrDash?,
}

Options is cli.Cli { pallet as "--pallet LENGTHxWIDTH", file as "FILE" }

type Length = Int where 1 <= it <= max_distance
data PalletSize { length: Length, width: Length }

PalletSize is Shown, FromText {
  misfit = "must be a length and a width in whole millimeters, such as 1200x800"

  fn text(self) -> Text { "{@length}x{@width}" }

  fn read(text: Str) -> PalletSize? {
    (length, some(width)) = text.cut('x') else return none
    PalletSize {
      length: try Length.of(try length.to_int()),
      width: try Length.of(try width.to_int()),
    }
  }
}

// Prints the report, and returns whether the stack passes.
fn run(options: Options) -> Bool {
  // What's returned and what's printed are the verdict on the cartons that were read, on this
  // pallet, and there's at least one.
  claim if succeeds {
    any plan.read_cartons(_) returned cartons {
      any arrange(arranged, deck) returned stack {
        arranged == cartons
          and stack.size >= 1
          and deck
            == Rect { left: 0, right: options.pallet.length, back: 0, front: options.pallet.width }
          and result
            == judge(stack, if options.from_back { :from_back } else { :usual }, options.tipping)
              .passes()
          and io.printed() is some(out)
          and report.states_verdict(out, stack, result)
      }
    }
  }

  // The plan that's judged is all of the input, so a read that fails never leads to a verdict.
  claim before plan.read_cartons(bytes) {
    any io.Reader.read_all(_, _) returned all { bytes == all }
  }

  // A plan that's refused gets no part of a report.
  claim if fails InvalidPlan(_) or fails NoCartons(_) or fails Collision(_) {
    io.write_stdout never called
  }

  input = io.reader_or_stdin(if options.file is some(file) { file.path() } else { none })
  deck = Rect { left: 0, right: options.pallet.length, back: 0, front: options.pallet.width }
  stack = arrange(plan.read_cartons(input.read_all()), deck)
  preference: Preference = if options.from_back { :from_back } else { :usual }
  verdict = judge(stack, preference, options.tipping)
  io.write_stdout(report.describe(stack, deck, verdict))
  if options.contacts {
    io.write_stdout("\n" + report.describe_contacts(stack, verdict.inspection.loads))
  }

  verdict.passes()
}

// If cli printed the help, a failure to write it would exit with 101.
fn print_help(lines: [LogLine]) -> u8 {
  io.write_stdout(lines.map(line => line.unquoted() + "\n").join("")) catch e {
    return complain("{e}")
  }

  0
}

fn complain(message: Str) -> u8 { io.report(2, "stackcheck: {system.unquoted_line(message)}") }

fn main() -> u8 {
  claim if run returned true { result == 0 }
  claim if run returned false { result == 1 }
  claim if run failed _ { result == 2 }

  // Once the command line is accepted, there's no way out that skips the check.
  claim after cli.read<Options>(_) returned given { run(given) called }

  options = cli.read<Options>("stackcheck", prints_help: false) catch e {
    return if e.reason is :help { print_help(e.help) } else { cli.report(e) }
  }

  passes = run(options) catch failure {
    message = match failure {
      InvalidPlan(e) => "line {e.line}: {e.reason}"
      NoCartons(_) => "the plan has no cartons"
      Collision(e) => "{e.first} and {e.second} take up some of the same space"
      io.Error(e) => "{e}"
    }

    return complain(message)
  }

  if passes { 0 } else { 1 }
}
