// Overwrites the copies of phones' addresses that Stet's runtime makes and doesn't wipe, so that
// only the latest sender's are left.
//
// This code looks as if it does nothing, and all of it depends on how a build lays out memory. So
// after any change here or to `phones.collect`, run the scripts test/memory*.py on a plain build,
// as README.md shows.
import net

// No UDP datagram can be this long, since its length has to fit in 16 bits.
const unsendable = [u8(0); 65_536]

// How many bytes beyond its caller's variables `Udp.reply` may leave an address. This was found by
// trial. With Stet 55 on x86-64, 256 fails test/memory_drawn.py and 512 passes, and the rest is
// spare for other builds.
const reply_reach = 2_048

// `senders` only gives `zero_thread_stack` a number that the compiler can't know.
pub type Scrubber { latest_sender: net.Peer? = none, senders: u16 = 0 }

pub fn Scrubber.new() -> Scrubber { Scrubber {} }

// Call this for every datagram, whatever it holds.
pub fn Scrubber.note_sender(edit self, sender: net.Peer) {
  @latest_sender = sender
  @senders = @senders +% 1
}

// Sends nothing. `Udp.reply` leaves some copies in a fixed place, which only another reply
// overwrites. It leaves others just beyond its caller's variables, so `zeros` covers those. This
// function's own are beyond that, so call it from only one function, to keep them in one place.
pub fn Scrubber.overwrite_addresses(self, socket: net.Socket) {
  zeros = [zero_thread_stack(@senders); reply_reach]
  latest = @latest_sender else return

  // With no sizes this is refused, but it keeps the compiler from leaving out `zeros`.
  _ = Udp.reply_all(socket, latest, zeros, sizes: [])
  _ = Udp.reply(socket, latest, unsendable)
}

// The runtime saves registers on the thread's stack when it interrupts a task, and only a function
// that never waits has its variables there. This returns 0. So that the compiler can't leave it
// out, pass a number that isn't a constant, and use the result.
fn zero_thread_stack(any_number: u16) -> u8 {
  var room = [u8(0); 65_536]
  room[any_number] = 1
  room[any_number +% 1]
}
