// Reads a client's lines. Each is parsed where it lies in the connection's buffer, since a small
// server hasn't room for every connection to copy one at once, as `Connection.read_line` would.
import server/listener
import ./refusal { Refusal }

const max_line_size = 8_192

// Waits until a whole line has arrived, and returns its size without the LF. One that's too long is
// refused without waiting for its end, once more than `slack` bytes too many have come.
pub fn wait_for_line(edit connection: listener.Connection, slack: Size = 0) -> Size {
  loop {
    (line, rest) = connection.buffered().cut('\n')
    is_whole = rest is not none
    is_too_long = (line.strip_suffix("\r") else line).size > max_line_size
    is_past_slack = line.size - max_line_size > slack
    if is_too_long and (is_whole or is_past_slack) { fail listener.EndReason.too_long }
    if is_whole { return line.size }
    connection.fill_buffer()
  }
}

type Parsed<T> = accepted(T) | refused(Refusal)

// Parses the line that `wait_for_line` found, and moves past it whether or not it's refused.
pub fn take_line<T: Owned>(
  edit connection: listener.Connection,
  size: Size,
  parse: fn([u8]) -> T fails Refusal,
) -> T {
  parsed = Parsed<T>.accepted(parse(connection.buffered()[..size])) catch why { :refused(why) }
  connection.skip(size + 1)
  match take parsed {
    :accepted(value) => value
    :refused(refusal) => fail refusal
  }
}
