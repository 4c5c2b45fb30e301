// An unreliable host that speaks catalog.json, for the demo and the tests. A flight has as many
// seats as its number, and a booking's reference is the passenger's name, so that anyone can see
// whose reply is whose.
import net
import random
import tasks
import server/listener

pub type FakeHost { rng: random.Rng, trouble_percent: Int, bookings: Map<Text, Int> = Map() }

pub fn FakeHost.new(seed: Int, trouble_percent: Int) -> FakeHost {
  FakeHost { rng: random.new(seed), trouble_percent }
}

// Forgets all bookings, and from now on makes this much trouble.
pub fn FakeHost.start_over(edit self, trouble_percent: Int) { self = FakeHost(1, trouble_percent) }

pub fn FakeHost.times_booked(self, name: Str) -> Int { @bookings.get(name) else 0 }

// What the host does about one request, in this order.
pub data Response { is_late: Bool = false, text: Text = "", hangs_up: Bool = false }

pub fn true_reply(request: Str) -> Text {
  match request.words().list() {
    ["ECHO", marker] => "ECHO {marker}"
    ["STATUS", flight] => "FLT {flight} ON TIME"
    ["SEATS", flight] if flight.strip_prefix("BA")?.to_u64() is some(number) => "{number} SEATS"
    ["BOOK", _, name] => "BOOKED {name}"
    else => "NO SUCH FLIGHT"
  }
}

pub fn FakeHost.respond(edit self, request: Str) -> Response {
  if request.words().list() is ["BOOK", _, name] { @bookings.increment(name) }
  reply = "{true_reply(request)}\r\n"
  if @rng.below(100) >= @trouble_percent { return Response { text: reply } }
  match @rng.below(20) {
    0..=9 => Response {}
    10..=13 => Response { text: "NOTICE SYSTEM CLOSES AT 2300\r\n{reply}" }
    14..=16 => Response { text: "FLT BA1 DIVERTED TO LGW\r\n{reply}" }
    17 | 18 => Response { is_late: true, text: reply }
    else => Response { hangs_up: true }
  }
}

pub shared port Host = FakeHost { respond, times_booked, start_over }

// Keeps one line dialed in to the relay until it's canceled. A late reply is `delay` late.
pub fn keep_line(host: net.Host, port: net.Port, delay: Duration) {
  while not tasks.is_canceled() {
    answer_call(host, port, delay) catch _ {}  // The relay is down or has hung up, so dial again.
    _ = tasks.sleep(100ms)
  }
}

fn answer_call(host: net.Host, port: net.Port, delay: Duration) {
  socket = net.connect(host, port)
  var connection = listener.wrap_outgoing(socket.id(), forever)
  loop {
    response = Host.respond(connection.read_line(2048).utf8_lossy())
    if response.is_late or response.hangs_up { connection.flush() }
    if response.hangs_up { return }
    if response.is_late { _ = tasks.sleep(delay) }
    connection.send(response.text)
  }
}
