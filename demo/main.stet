// Four modules that know each other only by name contribute the steps of a web server's pipeline.
import registry { Entry, Registry, Wish }

const inbound = 0
const outbound = 1

fn main() {
  var steps = Registry<Text>.new()

  // A plug-in loads first, and names steps that don't exist yet.
  steps.insert(Entry {
    key: "passkey",
    value: "check a passkey",
    place: :instead_of("password"),
    wishes: [Wish.after("session")],
  })

  // The server's own steps go in together, or not at all.
  steps.insert_all([
    Entry { key: "session", value: "load the session", place: :phase(inbound) },
    Entry { key: "password", value: "check a password", place: :phase(inbound) },
    Entry {
      key: "handler",
      value: "build the page",
      place: :phase(inbound),
      wishes: [Wish.after("password")],
    },
    Entry { key: "compress", value: "compress the page", place: :phase(outbound) },
  ])

  // A cache must not answer before the sign-in, and would rather not wait for the session.
  steps.insert(Entry {
    key: "cache",
    value: "look for a saved page",
    place: :phase(inbound),
    wishes: [Wish.after("password"), Wish.before("handler"), Wish.before("session").if_possible()],
  })

  // This one asks for the impossible.
  steps.insert(Entry {
    key: "audit",
    value: "record the visit",
    place: :phase(inbound),
    wishes: [Wish.after("handler"), Wish.before("password")],
  }) catch refusal {
    Console.print("refused: {refusal}")
  }

  for (key, action) in steps.iter() { Console.print("{key}: {action}") }
  for wish in steps.dropped_wishes() { Console.print("dropped: {wish}") }
  for key in steps.waiting_replacements() { Console.print("nothing to replace: {key}") }
}
