// Answers datagrams. A request gets its reply only once what it changed is on disk.
import error
import net
import tasks
import server/rules
import server/saved_state
import ./entries
import ./orchard { Orchard }
import ./protocol { Request }
import ./refusal { Refusal }
import ./signing { Key, Signed }
import ./state { database, State }
import ./status

const max_datagram_size = 1_200  // This fits in one packet on any network.

data Datagram { sender: net.Peer, bytes: List<u8> }

// Gives each datagram a task of its own. Returns true if it was canceled, and false if the socket
// failed.
pub fn serve(socket: net.Socket, key: Key, orchard: Orchard) -> Bool {
  tasks.workers<Datagram>(
    limits: tasks.request_limits,
    () => next_datagram(socket),
    datagram => answer(socket, key, orchard, datagram),
  )
  tasks.is_canceled()
}

fn next_datagram(socket: net.Socket) -> tasks.Next<Datagram> {
  var bytes = List<u8>()
  match Udp.receive(socket, edit bytes, max_datagram_size) {
    :ok(_, sender) => :ok(Datagram { sender, bytes })
    :refused | :timed_out => :not_yet
    :closed | :canceled | :malformed => :done
  }
}

// Only a signed request gets a reply, so a stranger who has overheard none can't use the server to
// flood someone else.
fn answer(socket: net.Socket, key: Key, orchard: Orchard, datagram: Datagram) {
  // Only a line that was signed is acted on, and nothing is sent but the reply to it.
  claim never uses saved_state.Store except [reply_to]
  claim before reply_to(_, line) {
    last Key.verify returned some(request) and request.line == line
  }

  claim before Signed.sign_reply(_, line) { last reply_to returned some(text) and text == line }
  claim before Udp.reply(_, _, bytes) {
    last Signed.sign_reply returned sent and sent.bytes == bytes
  }

  signed = key.verify(datagram.bytes) else return
  reply = reply_to(orchard, signed.line) else return

  // If the reply is lost, the sender asks again.
  _ = Udp.reply(socket, datagram.sender, signed.sign_reply(reply))
}

fn reply_to(orchard: Orchard, line: Str) -> Text? {
  // It isn't given the key and can't look it up, so no reply or refusal can depend on that.
  claim never uses Env

  // Any other reply is a refusal, so a failure is never passed off as `OK` or a plan.
  claim if result is some(text) {
    text.starts_with("ERR ") or any respond(_, _) returned reply { reply == text }
  }

  request = try (protocol.parse(line) catch refusal { return protocol.refusal_line(refusal) })
  respond(orchard, request) catch e {
    match e {
      Refusal(refusal) => protocol.refusal_line(refusal)
      error.Error(failure) => {
        Log.line("can't save a change: {failure}")
        "ERR down"
      }
    }
  }
}

fn respond(orchard: Orchard, request: Request) -> Text {
  // **A crash loses nothing that was answered,** since an entry's reply comes from its saved
  // change.
  claim if succeeds and request is :entry(_) {
    any saved_state.Database<State>.change<Text>(_, _) returned saved { saved == result }
  }

  match request {
    // This works on a draft of the State, and returns its reply once the edits are on disk.
    :entry(entry) => database.change(rules.no_caller(), (state, tx) => {
      // What's saved is what this entry did, and the reply is the one that went with it.
      claim if succeeds {
        any entries.apply(edited, _, _, applied) returned reply {
          applied == entry and identical(edited, state) and reply == result
        }
      }

      entries.apply(edit state, orchard, orchard.day_at(tx.now), entry)
    })
    :status(name) => {
      today = orchard.day_at(Clock.now())
      status.describe(database.state(), orchard.block(name, today), today)
    }
  }
}
