// The routine that the histories use. It records its runs, and can be made to go wrong.
import ./helpers { Crashed }

// Returns bytes that depend on all of the seed's. There are up to 11 if a size is picked, and
// otherwise the seed decides, with up to 7.
pub fn scramble(seed: [u8], size: u8?) -> List<u8> {
  var state: u32 = 1
  for byte in seed { state = state *% 31 +% u32(byte) }
  count = size.map(pick => Int(pick) % 12) else Int(state) % 8
  List.filled_by(count, i => u8.wrap((Int(state) >> i) + i))
}

// A command is a label, and may then give the size to make.
pub fn run(command: Str, inputs: [List<u8>]) -> List<u8> {
  size = command.cut(' ').1.map(digits => u8(digits.to_int() else panic("a size is a number")))
  scramble(concat([command, inputs.join("|")]), size)
}

pub type Slip = crash | extra_byte | changed_byte

// The routine slips after some good runs.
pub data Fault { good_runs: u8, slip: Slip }

// A command, and the inputs that it was given.
pub type Run = (Text, List<List<u8>>)

pub data Routine { fault: Fault?, runs: List<Run> = [] }

pub fn Routine.run(edit self, command: Str, inputs: [List<u8>]) -> List<u8> {
  var bytes = run(command, inputs)
  @runs.push((command, inputs))
  if @fault is some(fault) and fault.good_runs == @runs.size - 1 {
    match fault.slip {
      :crash => fail Crashed {}
      :extra_byte => bytes.push(0)
      :changed_byte => if bytes.is_empty() { bytes.push(0) } else { bytes[0] ^= 1 }
    }
  }

  bytes
}
