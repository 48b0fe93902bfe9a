// Sends the report to a client that may not read any of it until it has finished sending.
import tasks
import server/listener { EndReason }

// How far a client can get ahead with sending before it has to read some of the report.
const max_read_ahead = 8 << 20

// The listener's own way to send gives up on a client that has read nothing for a minute, even one
// that is still sending. So it only gets the bytes that are left once the client has stopped.
pub fn send(edit connection: listener.Connection, bytes: [u8]) fails EndReason {
  var sent = 0
  loop {
    :sent(count) = Net.write_some(connection.socket, bytes[sent..]) else fail EndReason.aborted
    sent += count
    if sent == bytes.size { return }
    if not read_ahead(edit connection) { break }
  }

  connection.send_while_reading(bytes[sent..], max_read_ahead)
}

// Waits until the client reads or sends something, and keeps what it sent for a later read. Returns
// false if it did neither in time, or if no more can be taken from it.
fn read_ahead(edit connection: listener.Connection) -> Bool {
  if connection.buffered_size() >= max_read_ahead { return false }
  socket = connection.socket
  :ready(_) = tasks.limit_waits(connection.idle_timeout, () => Net.wait_for_any([socket], [socket]))
    else return false
  if Net.peek(socket) is :quiet { return true }

  // The input may end here, but what came before its end still has to be answered.
  connection.fill_buffer() catch _ { return false }
  true
}
