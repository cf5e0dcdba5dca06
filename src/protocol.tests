import ./jobs { Job }

// Random text rarely begins with a command, so these put one in front of it.
const commands: List<Text> = [
  "STATUS", "SUBMIT", "NEXT", "ACK", "DONE", "STUCK", "CANCEL", "DRAIN", "RESUME", "RUNNERS",
  "FORGET", "SUBMIT_RETRY", "SUBMIT_RETRY 2", "SUBMIT_RETRY 2 5", "TRIES", "ABANDON", "LABELS",
]

test "whatever follows a command, it's parsed or refused without a panic" (rest: List<u8>) {
  for role in [Role.pipeline, :runner("ann"), :admin] {
    for command in commands {
      _ = parse_request(role, concat([command, " ", rest]), Moment.epoch()) catch _ { continue }
    }
  }

  for role in ["PIPELINE ", "RUNNER token ", "RUNNER token ann ", "ADMIN "] {
    _ = parse_sign_in(concat([role, rest])) catch _ { continue }
  }
}

test "a number that's too large is refused, and doesn't wrap around to another job's id" {
  line = "CANCEL {each("9223372036854775808", "18446744073709551617")}"
  expect parse_request(:admin, line, Moment.epoch()) fails :bad_argument
}

test "a job reaches its runner as one line, with the payload that was submitted" (payload: Text) {
  request = parse_request(:pipeline, "SUBMIT GPU, linux |{payload}", Moment.epoch()) catch refusal {
    expect refusal is :bad_argument
    return
  }

  :execute(:enqueue(labels, parsed, _)) = request else panic("that's a SUBMIT")
  offer = Answer.offered(Job { id: 7, labels, payload: parsed })
  var line = ""
  write_answer(offer, runner => runner, text => line.add(text))
  expect line == "JOB 7 gpu,linux|{payload.trim()}\n"
  expect line.count("\n") == 1 and not line.contains("\r")
}

type HighByte = u8 where it >= 0x80  // Alone among ASCII, none of these is UTF-8.

// Returns the line with this byte put in, at a place that's counted round and round it.
fn spoiled(line: Str, place: Size, byte: u8) -> List<u8> {
  var bytes = copy line.bytes
  bytes.insert(place % (line.size + 1), byte)
  bytes
}

fn request_refusal(role: Role, line: [u8]) -> Refusal? {
  _ = parse_request(role, line, Moment.epoch()) catch refusal { return refusal }
  none
}

fn sign_in_refusal(line: [u8]) -> Refusal? {
  _ = parse_sign_in(line) catch refusal { return refusal }
  none
}

test "anywhere in any line, a byte that isn't UTF-8 is refused just as a control character is" (
  place: Size,
  byte: HighByte,
) {
  arguments = ["1", "ann", "1 succeeded", "gpu, linux | make", "2 5 gpu | make"]
  for role in [Role.pipeline, :runner("ann"), :admin] {
    for line in commands.flat_map(command => arguments.map(rest => "{command} {rest}")) {
      high = request_refusal(role, spoiled(line, place, byte))
      control = request_refusal(role, spoiled(line, place, 0x01))
      expect high == control and high is not none
    }
  }

  for line in ["PIPELINE token", "RUNNER token ann gpu, linux", "ADMIN token"] {
    expect sign_in_refusal(spoiled(line, place, byte))
      == sign_in_refusal(spoiled(line, place, 0x01))
  }
}
