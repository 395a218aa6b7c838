// Groups runs into recurring workloads, by owner, name and shape.
import uuid
import ./runs { Run }
import ./sacct { Attempt }
import ./units { Count, PositiveCount }

// Memory and time are left out, so that a job that's resubmitted with more stays with the run that
// was killed.
pub data Shape { partition: Text, nodes: PositiveCount, cores: Count, gpus: Count }

pub data Identity { lab: Text, user: Text, name: Text, shape: Shape }

pub Shape is Ordered
pub Identity is Ordered

pub data Workload { identity: Identity, runs: List<Run> } where runs.size > 0

pub fn group(take runs: List<Run>) -> List<Workload> {
  var groups = Map<Identity, List<Run>>()
  for run in take runs { groups.get_or_insert(identity_of(run.attempt), []).push(run) }

  var workloads = List<Workload>()
  for identity, members in take groups { workloads.push(Workload { identity, runs: members }) }
  workloads
}

fn identity_of(attempt: Attempt) -> Identity {
  shape = Shape {
    partition: attempt.partition,
    nodes: attempt.nodes,
    cores: attempt.cores(),
    gpus: attempt.allocation.reserved.gpus,
  }

  Identity { lab: attempt.lab, user: attempt.user, name: name_pattern(attempt.name), shape }
}

// Puts # in place of the parts of a name that change from one submission to the next.
fn name_pattern(name: Str) -> Text {
  var pattern = "", copied = 0, at = 0
  while at < name.size {
    end = serial_end(name.bytes, at) else {
      at += 1
      continue
    }

    pattern.add("{name[copied..at]}#")
    copied = end
    at = end
  }

  pattern + name[copied..]
}

const digits = ascii_set("0123456789")
const hex_digits = ascii_set("0123456789abcdef")
const uuid_size = 36
const shortest_hash = 7  // As git abbreviates one.

// Where the UUID, hash or number that starts here ends, if one does.
fn serial_end(name: [u8], at: Size) -> Int? {
  if uuid.parse(name[at..].first_items(uuid_size)) is not none { return at + uuid_size }
  if hash_end(name, at) is some(end) { return end }
  if name[at].is_digit() { name.skip(at, digits) } else { none }
}

// A hash is a whole word, and needs a digit to tell it from a word such as "defaced".
fn hash_end(name: [u8], at: Size) -> Int? {
  if is_in_word(name.get(at - 1)) { return none }
  end = name.skip(at, hex_digits)
  if end - at < shortest_hash or is_in_word(name.get(end)) { return none }
  if name[at..end].any(byte => byte.is_digit()) { end } else { none }
}

fn is_in_word(neighbor: u8?) -> Bool {
  neighbor is some(byte) and (byte.is_letter() or byte.is_digit())
}
