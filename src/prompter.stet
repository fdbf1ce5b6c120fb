// The jobs that keep a prompt on a handset for each open question and offer, and collect the
// answers.
import tasks
import zone { Zone }
import ./board { Board }
import ./handovers { Ask, Offer, Turn }
import ./phones { Phones, Prompt }
import ./roster { Roster }
import ./rounds { Warnings }
import ./troubles

// Each offer's id begins with this, so that the two jobs leave each other's prompts alone.
pub const offer_prefix = "again-"

fn is_offer(id: Str) -> Bool { id.starts_with(offer_prefix) }

pub fn run(phones: Phones, local_zone: Zone) {
  rounds.repeat((edit warnings) => update_prompts(phones, local_zone, edit warnings))
}

// It remembers nothing between rounds, so a lost call or a restart at either end mends itself. An
// answered prompt stays until the clerk has saved its answer, as it's the only copy till then.
fn update_prompts(phones: Phones, local_zone: Zone, edit warnings: Warnings) {
  prompts = phones.prompts() catch e { return warnings.add("can't read the prompts: {e}") }
  Board.set_replies(prompts.map(prompt => prompt.reply()))
  for prompt in prompts {
    if prompt.known_answer() is not none { continue }
    answer = prompt.answer?.text() else "nothing"
    warnings.add("prompt {prompt.id} counts as pending, since its answer is unknown: {answer}")
  }

  desk = Board.desk()
  open = desk.handovers.unanswered()
  missing = open.filter(ask => not prompts.any(prompt => prompt.id == ask.id))
  kept = if desk.is_saved { open } else { desk.handovers.asks }
  finished =
    prompts.filter(prompt => not is_offer(prompt.id) and not kept.any(ask => ask.id == prompt.id))
  show_and_withdraw(phones, missing, finished, edit warnings, ask => {
    show(phones, desk.roster.value, local_zone, ask)
  })
}

// Offers have a job of their own, so that one that hangs doesn't hold up the answers to handovers.
pub fn run_offers(phones: Phones, local_zone: Zone) {
  rounds.repeat((edit warnings) => update_offers(phones, local_zone, edit warnings))
}

fn update_offers(phones: Phones, local_zone: Zone, edit warnings: Warnings) {
  is_any_shown = Board.replies().any(reply => is_offer(reply.id))
  if not is_any_shown and Board.desk().handovers.open_offers().is_empty() { return }
  prompts = phones.prompts() catch e { return warnings.add("can't check the offers: {e}") }

  desk = Board.desk()
  open = desk.handovers.open_offers()
  missing = open.filter(((offer, _)) => not prompts.any(prompt => prompt.id == offer.id))
  kept = if desk.is_saved {
    open.map(((offer, _)) => offer.id)
  } else {
    desk.handovers.asks.filter_map(ask => ask.offer?.id)
  }

  finished = prompts.filter(prompt => is_offer(prompt.id) and not kept.has(prompt.id))
  show_and_withdraw(phones, missing, finished, edit warnings, ((offer, turn)) => {
    show_offer(phones, desk.roster.value, local_zone, offer, turn)
  })
}

fn show_and_withdraw<T>(
  phones: Phones,
  missing: [T],
  finished: [Prompt],
  edit warnings: Warnings,
  show_one: concurrent fn(T) -> LogLine?,
) {
  (not_shown, not_withdrawn) = tasks.all(
    () => tasks.map(missing, max_tasks: 8, show_one),
    () => tasks.map(finished, max_tasks: 8, prompt => withdraw(phones, prompt.id)),
  )

  for problem in not_shown + not_withdrawn {
    if problem is some(line) { warnings.add(line) }
  }
}

// Returns what went wrong, if anything did.
fn show(phones: Phones, roster: Roster, local_zone: Zone, ask: Ask) -> LogLine? {
  role = roster.role(ask.turn.role) else panic("an ask is for a role on its roster")
  kind = if ask.turn.swap is none { "for your shift" } else { "as a swap" }
  start = ask.turn.shown_start(local_zone)
  phones.show_prompt(
    ask.id,
    ask.handset,
    "Take {role.name} ({role.number}) {kind}, from {start}?",
  ) catch e {
    return "can't ask {ask.turn.person} to take {role.name}: {e}"
  }

  none
}

fn show_offer(
  phones: Phones,
  roster: Roster,
  local_zone: Zone,
  offer: Offer,
  turn: Turn,
) -> LogLine? {
  text = "Ask {turn.person} again to take {troubles.duty(turn, roster, local_zone)}?"
  phones.show_prompt(offer.id, offer.handset, text) catch e {
    return "can't offer to ask {turn.person} again to take {turn.role}: {e}"
  }

  none
}

fn withdraw(phones: Phones, id: Str) -> LogLine? {
  phones.withdraw_prompt(id) catch e { return "can't withdraw a prompt: {e}" }
  none
}
