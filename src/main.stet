// dutyphone check ROSTER
import cli
import io
import ./roster

// Keeps duty numbers forwarded to the right handsets.
data Options { command: Command }

type Command =
  | check(roster: cli.File)  // say whether a roster can be used

Options is cli.Cli { command as "COMMAND" }

fn check_roster(path: Path) {
  checked = roster.parse(roster.read_file(path))
  roles = checked.roles.size.with_noun("role", "roles")
  staff = checked.staff.size.with_noun("person", "people")
  Console.print("The roster is valid, with {roles} and {staff}.")
}

fn main() -> u8 {
  options = cli.read<Options>("dutyphone") catch e { return cli.report(e) }
  match options.command {
    :check(file) => check_roster(file.path())
  } catch e {
    return io.report(1, "dutyphone: {e}")
  }

  0
}
