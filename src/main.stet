// The command line. README.md describes each command.
import cli
import client
import io
import sockets
import system
import ./history
import ./phones
import ./roster
import ./timeline
import ./worker

// Keeps duty numbers forwarded to the right handsets.
data Options { command: Command }

type Command =
  | run(roster: cli.File, state: cli.File)    // keep the numbers forwarded, until stopped
  | check(roster: cli.File)                   // say whether a roster can be used
  | timeline(state: cli.File, history.Query)  // show who held each number

Options is cli.Cli { command as "COMMAND" }

// Stopping leaves every number forwarded as it is.
fn run_worker(roster_path: Path, state: Path) {
  with Http = client.new_pool(quiet: true) {
    api = phones.from_env()
    _ = sockets.until_signal([:int, :term, :hup], 10s, () => worker.run(api, roster_path, state))
  }
}

fn check_roster(path: Path) {
  checked = roster.parse(io.read(path), Clock.now())
  for role in checked.roles {
    flaw = checked.flaw_in_fallback(role) else continue
    if flaw is :switchboard { continue }  // That's harmless, as it's the same as having none.
    Log.line(
      "warning: {system.unquoted_line(role.name)}: its fallback is never used, as {flaw.why}"
    )
  }

  roles = checked.roles.size.with_noun("role", "roles")
  staff = checked.staff.size.with_noun("person", "people")
  Console.print("The roster is valid, with {roles} and {staff}.")
}

fn print_timeline(state: Path, query: history.Query) {
  io.write_stdout(history.report(timeline.file_in(state), query))
}

fn main() -> u8 {
  options = cli.read<Options>("dutyphone") catch e { return cli.report(e) }
  match options.command {
    :run(file, state) => run_worker(file.path(), state.path())
    :check(file) => check_roster(file.path())
    :timeline(state, query) => print_timeline(state.path(), query)
  } catch e {
    return io.report(1, "dutyphone: {e}")
  }

  0
}
