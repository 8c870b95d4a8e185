// cooler-gauge --listen HOST:PORT --handbook FOLDER
//
// A UDP server that interprets refrigeration gauge readings. It keeps nothing between datagrams, so
// a gauge that hears no reply just sends its reading again.

import addr
import cli
import io
import net
import serving
import tasks
import ./handbook { Handbook }
import ./protocol

const max_request_size = 8192

data Options is cli.Cli {
  listen: net.Address,  // where the gauges send their readings
  handbook: cli.File,   // the folder that has your charts, gauge accuracy and fault rules
}

data Datagram { sender: net.Peer, bytes: List<u8> }

// Nothing is sent to a public, multicast or Teredo address, whichever function sends it. The local
// NAT64 range, 64:ff9b:1::/48, is still answered, and on some networks it leads to the internet.
claim before Udp.reply(_, to, _) {
  to.endpoint() is some(peer)
    and peer.address.scope() is not :public | :multicast
    and not is_teredo(peer.address)
}

// Whether its first 32 bits are 2001:0000.
spec fn is_teredo(address: addr.Addr) -> Bool {
  address is :v6(high, _) and high >> 32 == 0x2001_0000
}

claim never uses network except [net.listen_udp, LocalPort.of_socket, Udp.receive, Udp.reply]

// A sender's address can be forged, and a reply is larger than its request. Answering the internet
// would let anyone flood a stranger from this laptop.
fn is_local(address: addr.Addr) -> Bool {
  match address.scope() {
    :loopback | :private | :link_local => true
    // Of the reserved ranges, 2001::/32 is Teredo's, whose tunnels lead to the internet.
    :special => address is not :v6(0x2001_0000_0000_0000..=0x2001_0000_ffff_ffff, _)
    :public | :multicast | :unspecified => false
  }
}

fn handle_datagram(socket: net.Socket, book: Handbook, datagram: Datagram) {
  // All that's sent is the reply to this datagram, once, and to its sender.
  claim Udp.reply.calls.size <= 1
  claim before Udp.reply(_, to, bytes) {
    to == datagram.sender
      and protocol.reply_to(book, datagram.bytes) is some(text)
      and bytes == text.bytes
  }

  // A gauge on this laptop or its network isn't ignored.
  claim if datagram.sender.endpoint() is some(peer)
      and peer.address.scope() is :loopback | :private | :link_local | :special
      and not is_teredo(peer.address)
      and protocol.reply_to(book, datagram.bytes) is not none {
    Udp.reply called
  }

  sender = datagram.sender.endpoint() else return
  if not is_local(sender.address) { return }

  reply = protocol.reply_to(book, datagram.bytes) else return
  if Udp.reply(socket, datagram.sender, reply) is :refused | :timed_out {
    Log.line("couldn't send a reply of {reply.size} bytes to {sender}")
  }
}

fn next_datagram(socket: net.Socket) -> tasks.Next<Datagram> {
  var bytes = List<u8>()
  match Udp.receive(socket, edit bytes, max_request_size) {
    :ok(_, sender) => :ok(Datagram { sender, bytes })
    :refused | :timed_out => :not_yet
    :closed | :canceled | :malformed => :done
  }
}

// Returns the exit code. Each datagram has a task of its own, so a panic loses only one reply.
fn serve(socket: net.Socket, book: Handbook) -> u8 {
  tasks.workers<Datagram>(
    limits: tasks.request_limits,
    () => next_datagram(socket),
    datagram => handle_datagram(socket, book, datagram),
  )
  if tasks.is_canceled() { 0 } else { io.report(1, "cooler-gauge: the socket failed") }
}

fn main() -> u8 {
  options = cli.read<Options>("cooler-gauge")
  book = handbook.load(options.handbook.path()) catch e { return io.report(2, "cooler-gauge: {e}") }

  _serving = serving.begin()
  socket = net.listen_udp(options.listen.host, options.listen.port)
  port = LocalPort.of_socket(socket) else panic("an open UDP socket has a port")
  Console.line("listening on {options.listen.line_with_port(port)}")
  tasks.cancel_when(() => serve(socket, book), () => { _ = Signal.wait_for_term() })
}
