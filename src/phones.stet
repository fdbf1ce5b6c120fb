// The phone system's API, which README.md describes.
import json { Json }
import web
import ./forwarding { Table }
import ./handovers { Answer, Reply }
import ./permits { Permit }

pub type Phones { api: web.Client }

// Calls aren't retried here, since the next round starts again from what's true by then.
pub fn from_env() -> Phones {
  Phones {
    api: web.Client { ..web.from_env(url: "PHONES_URL", bearer: "PHONES_TOKEN"), timeout: 5s },
  }
}

data Handsets is Json { reachable: List<Text> }

pub fn Phones.reachable(self) -> Set<Text> {
  Set.of(@api.get_json<Handsets>("/handsets").reachable)
}

pub fn Phones.forwarding(self) -> Table { @api.get_json<Table>("/forwards") }

data Change is Json { to: Text, if_revision: Int }

pub fn Phones.forward(self, permit: Permit) {
  body = json.encode(Change { to: permit.to, if_revision: permit.revision })
  _ = @api.request("/forwards/{permit.number}", web.Request { method: "PUT", body: :json(body) })
}

// The answer is read later, so that an unknown one doesn't spoil the whole list.
pub data Prompt { id: Text, answer: json.RawJson? }

// Returns none if it isn't one of the API's three.
pub fn Prompt.known_answer(self) -> Answer? {
  Answer.from_name(try json.try_decode<Text>(try @answer?.text()))
}

pub fn Prompt.reply(self) -> Reply { Reply { id: @id, answer: @known_answer() else :pending } }

data Prompts is Json { prompts: List<Prompt> }

// Returns each prompt that hasn't been withdrawn, whether or not it has been answered.
pub fn Phones.prompts(self) -> List<Prompt> { @api.get_json<Prompts>("/prompts").prompts }

data Message is Json { handset: Text, text: Text }

pub fn Phones.show_prompt(self, id: Str, handset: Str, text: Str) {
  body = json.encode(Message { handset, text })
  _ = @api.request("/prompts/{id}", web.Request { method: "PUT", body: :json(body) })
}

pub fn Phones.withdraw_prompt(self, id: Str) {
  _ = @api.request("/prompts/{id}", web.Request { method: "DELETE" })
}

pub fn Phones.send_message(self, handset: Str, text: Str) {
  _ = @api.post("/messages", :json(json.encode(Message { handset, text })))
}
