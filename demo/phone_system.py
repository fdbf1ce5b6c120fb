"""A stand-in phone system, for trying the worker: python3 phone_system.py PORT HANDSET...

It prints what each handset shows. Type `accept 201`, `decline 201`, `off 201` or `on 201` to play
the handset's owner. It stops at the end of its input, and doesn't check the token.
"""
import contextlib
import json
import sys
import threading
from http.server import BaseHTTPRequestHandler, ThreadingHTTPServer


class PhoneSystem:
    def __init__(self, handsets, show=print):
        self.lock = threading.Lock()
        self.reachable = set(handsets)
        self.forwards, self.revision, self.prompts = {}, 0, {}
        self.show = show

    def forward(self, number, to):
        self.forwards[number] = to
        self.revision += 1
        self.show(f"{number} is forwarded to {to}")

    def respond(self, route, body):
        match route:
            case ["GET", "handsets"]:
                return 200, {"reachable": sorted(self.reachable)}
            case ["GET", "forwards"]:
                return 200, {"revision": self.revision, "forwards": self.forwards}
            case ["PUT", "forwards", number]:
                if body["if_revision"] != self.revision:
                    return 409, {}
                self.forward(number, body["to"])
            case ["GET", "prompts"]:
                return 200, {"prompts": list(self.prompts.values())}
            case ["PUT", "prompts", key]:
                if key not in self.prompts:
                    self.prompts[key] = {"id": key, "handset": body["handset"], "answer": "pending"}
                    self.show(f"{body['handset']} asks: {body['text']}")
            case ["DELETE", "prompts", key]:
                self.prompts.pop(key, None)
            case ["POST", "messages"]:
                self.show(f"{body['handset']} shows: {body['text']}")
            case _:
                return 404, {}
        return 200, {}

    def play(self, command):
        with self.lock:
            match command.split():
                case ["on", handset]:
                    self.reachable.add(handset)
                case ["off", handset]:
                    self.reachable.discard(handset)
                case ["accept" | "decline" as verb, handset]:
                    for prompt in self.prompts.values():
                        if prompt["handset"] == handset and prompt["answer"] == "pending":
                            prompt["answer"] = "accepted" if verb == "accept" else "declined"
                case _:
                    self.show("Type accept, decline, off or on, and then a handset.")

    def serve(self, port):
        """Answers calls in the background, until the process ends."""
        system = self

        class Handler(BaseHTTPRequestHandler):
            def handle(self):
                # A worker that's stopped hangs up in the middle of its calls.
                with contextlib.suppress(ConnectionError):
                    super().handle()

            def respond(self):
                body = json.loads(self.rfile.read(int(self.headers["content-length"] or 0)) or "{}")
                with system.lock:
                    status, reply = system.respond([self.command, *self.path.split("/")[1:]], body)
                    text = json.dumps(reply).encode()
                self.send_response(status)
                self.send_header("content-type", "application/json")
                self.send_header("content-length", str(len(text)))
                self.end_headers()
                self.wfile.write(text)

            do_GET = do_PUT = do_POST = do_DELETE = respond

            def log_message(self, *_):
                pass

        class Server(ThreadingHTTPServer):
            request_queue_size = 64

        server = Server(("127.0.0.1", port), Handler)
        threading.Thread(target=server.serve_forever, daemon=True).start()


if __name__ == "__main__":
    phones = PhoneSystem(sys.argv[2:])
    phones.serve(int(sys.argv[1]))
    for line in sys.stdin:
        phones.play(line)
