// A phone system that fails the test at any change that breaks a rule, by the roster that it has.
import json
import server/scenarios { FakeResponse, PeerRequest, Peers }
import ../model
import ../roster { Roster }
import ../samples { hospital }

pub data Prompt { handset: Text, text: Text, answer: Text = "pending" }

// How a change of forwarding fails. It's never made.
pub type Failure =
  | refused  // at once
  | hangs    // while other calls are answered
  | blocks   // after 12 s, which every other call has to wait for
  | trips    // at once, and so does every call in the next 0.3 s

// Changes of this number to this line fail. None stands for any.
pub data Fault { number: Text? = none, to: Text? = none, failure: Failure }

pub fn Fault.applies_to(self, number: Text, to: Text) -> Bool {
  (@number else number) == number and (@to else to) == to
}

pub shared type FakePhones {
  pub roster: Roster = hospital(),
  pub reachable: List<Text> = ["201", "202", "203", "204", "205"],
  pub forwards: Map<Text, Text> = Map(),
  pub revision: Int = 0,
  pub prompts: Map<Text, Prompt> = Map(),
  pub prompts_shown: Int = 0,
  pub accepting: List<Text> = [],  // These handsets accept each prompt as it arrives.
  pub messages: List<Text> = [],
  pub alerts: List<Text> = [],  // These, and their clearings, aren't among the messages.
  pub changes: List<Text> = [],
  pub taken_from: List<Text> = [],  // For each change, where its number was before.
  pub ignored_number: Text = "",    // Changes to this one are acknowledged, and not made.
  pub slow_handset: Text = "",      // Prompts to this one hang, and aren't shown.

  // For each of these handsets, this JSON is listed in place of "pending", or else no answer is.
  pub odd_answers: Map<Text, Text?> = Map(),

  pub faults: List<Fault> = [],
  pub calls_per_second: Int? = none,  // Any call beyond these gets a 429.
  pub recent_calls: List<Moment> = [],
  pub blocked_until: Moment? = none,
  pub tripped_until: Moment? = none,
}

pub FakePhones is Peers {
  fn respond(edit self, request: PeerRequest) -> FakeResponse {
    if request.header("authorization") != "Bearer secret" { return FakeResponse { status: 401 } }
    if @tripped_until is some(end) and request.at < end { return FakeResponse { status: 503 } }
    if @calls_per_second is some(limit) {
      @recent_calls.retain(time => request.at - time < 1s)
      if @recent_calls.size >= limit { return FakeResponse { status: 429 } }
      @recent_calls.push(request.at)
    }

    var response = @carry_out(request)
    if @blocked_until is some(end) and request.at < end {
      response.delay_ms += (end - request.at).ms()
    }

    response
  }
}

fn FakePhones.carry_out(edit self, request: PeerRequest) -> FakeResponse {
  match request.route {
    ["GET", "handsets"] => FakeResponse {
      body: json.object().put("reachable", @reachable).finish(),
    }
    ["GET", "forwards"] => FakeResponse {
      body: json.object().put("revision", @revision).put("forwards", @forwards).finish(),
    }
    ["PUT", "forwards", number] => {
      if request.int_at("if_revision") != @revision { return FakeResponse { status: 409 } }
      if @faults.first_where(it => it.applies_to(number, request.text_at("to"))) is some(fault) {
        return @fail_change(fault.failure, request.at)
      }

      if number != @ignored_number { @change(number, request.text_at("to")) }
      FakeResponse {}
    }
    ["GET", "prompts"] => {
      listed = @prompts.map((id, prompt) => @listing(id, prompt))
      FakeResponse { body: json.object().raw_list("prompts", listed).finish() }
    }
    ["PUT", "prompts", id] => {
      handset = request.text_at("handset")
      if handset == @slow_handset { return FakeResponse { status: 504, delay_ms: 60_000 } }
      answer = if @accepting.has(handset) { "accepted" } else { "pending" }
      if not @prompts.has(id) { @prompts_shown += 1 }
      _ = @prompts.get_or_insert(id, Prompt { handset, text: request.text_at("text"), answer })
      FakeResponse {}
    }
    ["DELETE", "prompts", id] => {
      @prompts.swap_remove(id)
      FakeResponse {}
    }
    ["POST", "messages"] => {
      text = request.text_at("text")
      is_alert = text.starts_with("Alert: ") or text.starts_with("Cleared: ")
      edit shown = if is_alert { @alerts } else { @messages }
      shown.push("{request.text_at("handset")}: {text}")
      FakeResponse {}
    }
    else => FakeResponse { status: 404 }
  }
}

fn FakePhones.fail_change(edit self, failure: Failure, now: Moment) -> FakeResponse {
  match failure {
    :refused => return FakeResponse { status: 403 }
    :hangs => return FakeResponse { status: 504, delay_ms: 60_000 }
    :blocks => @blocked_until = max(now, @blocked_until else now) + 12s
    :trips => @tripped_until = now + 300ms
  }

  FakeResponse { status: 500 }
}

fn FakePhones.listing(self, id: Text, prompt: Prompt) -> Text {
  if prompt.answer == "pending" and @odd_answers.get(prompt.handset) is some(odd) {
    answer = odd else return json.object().put("id", id).finish()
    return json.object().put("id", id).raw("answer", answer).finish()
  }

  json.object().put("id", id).put("answer", prompt.answer).finish()
}

fn FakePhones.change(edit self, number: Text, to: Text) {
  @taken_from.push(@forwards.get(number) else "")
  @forward_by_hand(number, to)
  @changes.push("{number}>{to}")
  model.expect_safe_change(@roster, @forwards, number)
}

pub fn FakePhones.forward_by_hand(edit self, number: Text, to: Text) {
  @forwards[number] = to
  @revision += 1
}

// Refuses every change that would forward to this line, until `faults` is emptied.
pub fn FakePhones.refuse(edit self, to: Text) { @faults.push(Fault { to, failure: :refused }) }

pub fn FakePhones.switch_off(edit self, handset: Text) {
  @reachable.retain(other => other != handset)
}

// Returns where the porter's number and the pharmacist's are forwarded.
pub fn FakePhones.duty_lines(self) -> Text {
  "{@forwards.get("400") else "-"} {@forwards.get("401") else "-"}"
}

// Returns the question that a handset is showing, or "" if there's none.
pub fn FakePhones.question_on(self, handset: Text) -> Text {
  for _, prompt in @prompts {
    if prompt.handset == handset and prompt.answer == "pending" { return prompt.text }
  }

  ""
}

pub fn FakePhones.answer(edit self, handset: Text, answer: Text) {
  expect @question_on(handset) != ""
  for _, edit prompt in @prompts {
    if prompt.handset == handset { prompt.answer = answer }
  }
}

// Returns the last thing that a handset was told about a number, or "" if there's nothing.
pub fn FakePhones.last_message(self, handset: Text, number: Text) -> Text {
  for message in reverse @messages {
    text = message.strip_prefix("{handset}: ") else continue
    if text.contains("({number})") { return text }
  }

  ""
}

// Returns the troubles on which a handset's last word is an alert.
pub fn FakePhones.open_alerts(self, handset: Text) -> List<Text> {
  var open = Set<Text>()
  for message in @alerts {
    if message.strip_prefix("{handset}: Alert: ") is some(words) { open.add(words) }
    if message.strip_prefix("{handset}: Cleared: ") is some(words) { open.swap_remove(words) }
  }

  open.keys().sorted()
}
