// The jobs that keep a prompt on a handset for each open question and offer, and collect the
// answers.
import tasks
import zone { Zone }
import ./board { Board }
import ./handovers { Handovers, Turn }
import ./phones { Phones, Prompt }
import ./roster { Roster }
import ./rounds { Warnings }
import ./troubles

// Each offer's id begins with this, so that the two jobs leave each other's prompts alone.
pub const offer_prefix = "again-"

// An ask goes to the person who would take a role, and an offer to the coordinator.
type Kind = ask | offer

fn kind_of(id: Str) -> Kind {
  if id.starts_with(offer_prefix) { :offer } else { :ask }
}

// An ask or an offer that has no answer yet.
data Question { id: Text, handset: Text, turn: Turn }

pub fn run(phones: Phones, local_zone: Zone) {
  rounds.repeat((edit warnings) => update_prompts(phones, local_zone, edit warnings))
}

// This job collects the replies to both kinds.
fn update_prompts(phones: Phones, local_zone: Zone, edit warnings: Warnings) {
  prompts = phones.prompts() catch e { return warnings.add("can't read the prompts: {e}") }
  Board.set_replies(prompts.map(prompt => prompt.reply()))
  for prompt in prompts {
    if prompt.known_answer() is not none { continue }
    answer = prompt.answer?.text() else "nothing"
    warnings.add("prompt {prompt.id} counts as pending, since its answer is unknown: {answer}")
  }

  show_and_withdraw(phones, local_zone, :ask, prompts, edit warnings)
}

// Offers have a job of their own, so that one that hangs doesn't hold up the answers to handovers.
pub fn run_offers(phones: Phones, local_zone: Zone) {
  rounds.repeat((edit warnings) => update_offers(phones, local_zone, edit warnings))
}

fn update_offers(phones: Phones, local_zone: Zone, edit warnings: Warnings) {
  is_any_shown = Board.replies().any(reply => kind_of(reply.id) is :offer)
  if not is_any_shown and Board.desk().handovers.open_offers().is_empty() { return }
  prompts = phones.prompts() catch e { return warnings.add("can't check the offers: {e}") }
  show_and_withdraw(phones, local_zone, :offer, prompts, edit warnings)
}

// Brings the prompts of one kind into line with the desk. It remembers nothing between rounds, so a
// lost call or a restart at either end mends itself.
fn show_and_withdraw(
  phones: Phones,
  local_zone: Zone,
  kind: Kind,
  prompts: [Prompt],
  edit warnings: Warnings,
) {
  desk = Board.desk()
  open = open_questions(desk.handovers.value, kind)
  missing = open.filter(question => not prompts.any(prompt => prompt.id == question.id))

  // An answered prompt stays until the clerk has saved its answer, as it's the only copy till then.
  kept = if desk.is_saved {
    open.map(question => question.id)
  } else {
    all_ids(desk.handovers.value, kind)
  }

  finished = prompts.filter(prompt => kind_of(prompt.id) == kind and not kept.has(prompt.id))

  (not_shown, not_withdrawn) = tasks.all(
    () => tasks.map(
      missing,
      max_tasks: 8,
      it => show(phones, kind, it, desk.roster.value, local_zone),
    ),
    () => tasks.map(finished, max_tasks: 8, prompt => withdraw(phones, prompt.id)),
  )

  for problem in not_shown + not_withdrawn {
    if problem is some(line) { warnings.add(line) }
  }
}

fn open_questions(handovers: Handovers, kind: Kind) -> List<Question> {
  match kind {
    :ask => handovers.unanswered()
      .map(ask => Question { id: ask.id, handset: ask.handset, turn: ask.turn })
    :offer => handovers.open_offers()
      .map(((offer, turn)) => Question { id: offer.id, handset: offer.handset, turn })
  }
}

fn all_ids(handovers: Handovers, kind: Kind) -> List<Text> {
  match kind {
    :ask => handovers.asks.map(ask => ask.id)
    :offer => handovers.asks.filter_map(ask => ask.offer?.id)
  }
}

// Returns what went wrong, if anything did.
fn show(
  phones: Phones,
  kind: Kind,
  question: Question,
  roster: Roster,
  local_zone: Zone,
) -> LogLine? {
  turn = question.turn
  phones.show_prompt(
    question.id,
    question.handset,
    wording(kind, turn, roster, local_zone),
  ) catch e {
    return match kind {
      :ask => "can't ask {turn.person} to take {turn.role}: {e}"
      :offer => "can't offer to ask {turn.person} again to take {turn.role}: {e}"
    }
  }

  none
}

fn wording(kind: Kind, turn: Turn, roster: Roster, local_zone: Zone) -> Text {
  match kind {
    :ask => {
      role = roster.role(turn.role) else panic("an ask is for a role on its roster")
      how = if turn.swap is none { "for your shift" } else { "as a swap" }
      "Take {role.name} ({role.number}) {how}, from {turn.shown_start(local_zone)}?"
    }
    :offer => "Ask {turn.person} again to take {troubles.duty(turn, roster, local_zone)}?"
  }
}

fn withdraw(phones: Phones, id: Str) -> LogLine? {
  phones.withdraw_prompt(id) catch e { return "can't withdraw a prompt: {e}" }
  none
}
