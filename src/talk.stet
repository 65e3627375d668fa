// Handles one connection: it reads each line, carries out the request, and sends the reply.
import net
import shared_state
import tasks
import server/config
import server/listener
import ./machine { Machine, Scanner }
import ./protocol { Request }
import ./refusal { Refusal }
import ./reply

const max_line_size = 65_536
const memory_for_trays = 2 << 20    // With 20,000 sheets in them.
const memory_for_listing = 2 << 20  // To build the reply to TRAY, for a tray of 20,000.

pub const options: listener.Options = listener.Options {
  idle_timeout: 5m,
  request_read_timeout: 30s,
  shutdown_timeout: 4s,
  files_per_connection: 0,
  memory_per_connection: 1 << 20,  // Enough to send the listing of a full tray.
  limits: tasks.Limits { cpu: :per_slice(10s), memory: 16 << 20 },
}

pub fn handle_connection(edit connection: listener.Connection) {
  // What's run is the whole of the line that was just read, and it's run once.
  claim before protocol.parse(text) {
    last listener.Connection.read_line returned line and line == text
  }

  claim before respond(request) { last protocol.parse returned parsed and parsed == request }
  claim before respond(_) {
    after respond(_) returned _ { listener.Connection.read_line returned _ }
  }

  loop {
    connection.mark_idle()  // A shutdown doesn't wait for a connection that is between requests.
    line = connection.read_line(max_line_size)
    response = {
      request = protocol.parse(line)
      if request is :tray(_) { connection.reserve_memory(memory_for_listing) }
      respond(request)
    } catch Refusal(reason) {
      // The caller may be speaking another protocol, so its later lines mustn't run as commands.
      if reason is :unknown_command { return connection.send("ERR {reason.name}\n") }
      "ERR {reason.name}"
    }

    connection.send("{response}\n")
  }
}

// Each request is one call on the machine, so no other caller can act in the middle of it.
fn respond(request: Request) -> Text {
  claim shared_state.change.calls.size + shared_state.read.calls.size <= 1

  // The machine is changed only as the request asks. Loading a pair calls `load` for each sheet.
  claim before Machine.set_form(_, form) { request == :set_form(form) }
  claim before Machine.load(_, grid) { request == :load(grid) or request is :load_stuck(_, _) }
  claim before Machine.load_stuck(_, top, bottom) { request == :load_stuck(top, bottom) }
  claim before Machine.feed(_) { request is :feed }
  claim before Machine.eject(_, id, wanted, answers) { request == :eject(id, wanted, answers) }
  claim before Machine.refeed(_, id, keeps_decisions) { request == :refeed(id, keeps_decisions) }
  claim before Machine.settle(_, id, decisions) {
    request is :settle(named, written) and named == id and written == decisions
  }

  claim before Machine.reset(_) { request is :reset }

  // A request is refused, or is carried out. So a pair is never loaded as two single sheets.
  claim if succeeds and request is :set_form(_) { Machine.set_form returned _ }
  claim if succeeds and request is :load(_) { Machine.load returned _ }
  claim if succeeds and request is :load_stuck(_, _) { Machine.load_stuck returned _ }
  claim if succeeds and request is :feed { Machine.feed returned _ }
  claim if succeeds and request is :path { Machine.waiting returned _ }
  claim if succeeds and request is :eject(_, _, _) { Machine.eject returned _ }
  claim if succeeds and request is :refeed(_, _) { Machine.refeed returned _ }
  claim if succeeds and request is :view(id, row) { Machine.view(id: id, row: row) returned _ }
  claim if succeeds and request is :settle(_, _) { Machine.settle returned _ }
  claim if succeeds and request is :tray(tray) { Machine.contents(tray: tray) returned _ }
  claim if succeeds and request is :count { Machine.counts returned _ }
  claim if succeeds and request is :reset { Machine.reset returned _ }

  match request {
    :set_form(form) => {
      shared_state.change(Scanner, (scanner, _) => scanner.set_form(form))
      "OK"
    }
    :load(grid) => {
      check_memory()
      id = shared_state.change(Scanner, (scanner, _) => scanner.load(grid))
      "OK sheet={id}"
    }
    :load_stuck(top, bottom) => {
      check_memory()
      (id, below) = shared_state.change(Scanner, (scanner, _) => scanner.load_stuck(top, bottom))
      "OK sheet={id} with={below}"
    }
    :feed => reply.scan(shared_state.change(Scanner, (scanner, _) => scanner.feed()))
    :path => reply.scan(shared_state.read(Scanner, scanner => scanner.waiting()))
    :eject(id, wanted, answers) => {
      tray = shared_state.change(Scanner, (scanner, _) => scanner.eject(id, wanted, answers))
      "{if tray == wanted { "OK" } else { "DIVERTED" }} sheet={id} tray={tray.name}"
    }
    :refeed(id, keeps_decisions) => {
      shared_state.change(Scanner, (scanner, _) => scanner.refeed(id, keeps_decisions))
      "OK sheet={id}"
    }
    :view(id, row) =>
      reply.view(id, row, shared_state.read(Scanner, scanner => scanner.view(id, row)))
    :settle(id, decisions) =>
      reply.scan(shared_state.change(Scanner, (scanner, _) => scanner.settle(id, decisions)))
    :tray(tray) => reply.tray(shared_state.read(Scanner, scanner => scanner.contents(tray)))
    :count => reply.counts(shared_state.read(Scanner, scanner => scanner.counts()))
    :reset => {
      shared_state.change(Scanner, (scanner, _) => scanner.reset())
      "OK"
    }
  }
}

// A load has to leave room to move every sheet to a tray, and then to list that tray.
fn check_memory() {
  if not config.has_memory_for_growth(memory_for_trays + memory_for_listing) { fail Refusal.full }
}

// The listener calls this whenever a connection ends, unless handle_connection returned normally.
pub fn send_goodbye(socket: net.Conn, reason: listener.EndReason) {
  match reason {
    :full => _ = Net.write(socket, "ERR overloaded\n")
    :too_long => _ = Net.write(socket, "ERR line_too_long\n")
    :draining | :idle | :stopped(_) | :closed | :aborted => {}
  }
}
