// The job that keeps a prompt on a handset for each open question, and collects the answers.
import tasks
import zone { Zone }
import ./board { Board }
import ./handovers { Ask }
import ./phones { Phones }
import ./roster { Roster }
import ./rounds { Warnings }

pub fn run(phones: Phones, local_zone: Zone) {
  rounds.repeat((edit warnings) => update_prompts(phones, local_zone, edit warnings))
}

// It remembers nothing between rounds, so a lost call or a restart at either end mends itself. An
// answered prompt stays until the clerk has saved its answer, as it's the only copy till then.
fn update_prompts(phones: Phones, local_zone: Zone, edit warnings: Warnings) {
  prompts = phones.prompts() catch e { return warnings.add("can't read the prompts: {e}") }
  Board.set_replies(prompts.map(prompt => prompt.reply()))
  for prompt in prompts {
    if prompt.known_answer() is not none { continue }
    answer = prompt.answer?.text() else "nothing"
    warnings.add("prompt {prompt.id} counts as pending, since its answer is unknown: {answer}")
  }

  desk = Board.desk()
  open = desk.handovers.unanswered()
  missing = open.filter(ask => not prompts.any(prompt => prompt.id == ask.id))
  kept = if desk.is_saved { open } else { desk.handovers.asks }
  finished = prompts.filter(prompt => not kept.any(ask => ask.id == prompt.id))
  (not_shown, not_withdrawn) = tasks.all(
    () => tasks.map(missing, max_tasks: 8, ask => show(phones, desk.roster.value, local_zone, ask)),
    () => tasks.map(finished, max_tasks: 8, prompt => withdraw(phones, prompt.id)),
  )

  for problem in not_shown + not_withdrawn {
    if problem is some(line) { warnings.add(line) }
  }
}

// Returns what went wrong, if anything did.
fn show(phones: Phones, roster: Roster, local_zone: Zone, ask: Ask) -> LogLine? {
  role = roster.role(ask.turn.role) else panic("an ask is for a role on its roster")
  kind = if ask.turn.swap is none { "for your shift" } else { "as a swap" }
  start = ask.turn.shown_start(local_zone)
  phones.show_prompt(
    ask.id,
    ask.handset,
    "Take {role.name} ({role.number}) {kind}, from {start}?",
  ) catch e {
    return "can't ask {ask.turn.person} to take {role.name}: {e}"
  }

  none
}

fn withdraw(phones: Phones, id: Str) -> LogLine? {
  phones.withdraw_prompt(id) catch e { return "can't withdraw a prompt: {e}" }
  none
}
