// A new client meets an old server, and then one that's too old. Each message is printed where a
// real program would write it to its connection.
import handshake { Choice, ChoiceValue, Declaration, Feature, Limit, Negotiation }

fn new_client() -> Declaration {
  Declaration.new(
    versions: [2, 3],
    features: [
      Feature { name: "checksums", is_required: true },
      Feature { name: "streams" },
      Feature { name: "resume", needs: ["streams"] },
    ],
    limits: [Limit { name: "message_size", min: 1024, max: 65536 }],
    choices: [
      Choice {
        name: "compression",
        values: [ChoiceValue { name: "zstd", needs: ["streams"] }, ChoiceValue { name: "gzip" }],
      },
    ],
  )
}

// Its own kinds of "resume" and "zstd" need no streams, but the client's do.
fn old_server(largest_message: Int) -> Declaration {
  Declaration.new(
    versions: [1, 2],
    features: [Feature { name: "checksums" }, Feature { name: "resume" }],
    limits: [Limit { name: "message_size", min: 256, max: largest_message }],
    choices: [
      Choice {
        name: "compression",
        values: [ChoiceValue { name: "zstd" }, ChoiceValue { name: "gzip" }],
      },
    ],
  )
}

fn show_handshake(client_declaration: Declaration, server_declaration: Declaration) {
  var (client, opening) = Negotiation.initiate(client_declaration)
  var server = Negotiation.respond(server_declaration)
  var line = opening.to_json()
  loop {
    Console.print("client > {line}")
    line = server.receive_json(line) else break
    Console.print("server > {line}")
    line = client.receive_json(line) else break
  }

  report("client", client)
  report("server", server)
}

fn report(name: Str, side: Negotiation) {
  match side.outcome {
    :agreed(terms) => Console.print(
      "{name}: version {terms.version}, {terms.features.keys()}, {terms.limits}, {terms.choices}"
    )
    :failed(failure) => Console.print("{name}: {failure}")
    :pending => Console.print("{name}: still waiting")
  }
}

fn main() {
  show_handshake(new_client(), old_server(largest_message: 4096))
  Console.print("")
  show_handshake(new_client(), old_server(largest_message: 512))
}
