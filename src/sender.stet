// Hands one connection's frames to its socket without waiting, and keeps what won't fit yet.
import net
import server/listener { EndReason }
import ./frame { Frame }

pub type Sender { pub readonly unsent: List<u8> = [] }

pub fn Sender.new() -> Sender {
  claim result.unsent.is_empty()

  Sender {}
}

// Writes as much as the socket has room for, of what was left last time and then `frames`.
pub fn Sender.write(edit self, socket: net.ConnId, frames: [Frame]) fails EndReason {
  // Every byte is written once and in order, or else kept for the next call.
  claim before Net.write_some(_, bytes) {
    Net.write_some never called and bytes == old @unsent + encode_all(frames)
  }

  claim if succeeds {
    due = old @unsent + encode_all(frames)
    (due.is_empty() and @unsent.is_empty())
      or (last Net.write_some returned :sent(size) and @unsent == due[size..])
  }

  @unsent.append(frames.flat_map(outgoing => outgoing.encode()))
  if @unsent.is_empty() { return }
  match Net.write_some(socket, @unsent) {
    :sent(size) => @unsent.remove_range(0, size)
    :closed => fail EndReason.aborted
    :secured => panic("the station never starts TLS")
  }
}

spec fn encode_all(frames: [Frame]) -> [u8] { frames.flat_map(outgoing => outgoing.encode()) }
