// Groups runs into recurring workloads, by owner, name and shape.
import uuid
import ./records { Attempt }
import ./runs { Run }
import ./units { Count, PositiveCount }

// Memory and time are left out, so that a job that's resubmitted with more stays with the run that
// was killed.
pub data Shape { partition: Text, nodes: PositiveCount, cores: Count, gpus: Count }

pub data Identity { lab: Text, user: Text, name: Text, shape: Shape }

pub Shape is Ordered
pub Identity is Ordered

pub type Workload { pub readonly identity: Identity, pub readonly runs: List<Run> }
  where runs.size > 0
  claim every run in @runs { @identity.has_owner_and_shape_of(run.attempt) }

pub spec fn Identity.has_owner_and_shape_of(self, attempt: Attempt) -> Bool {
  @lab == attempt.lab
    and @user == attempt.user
    and @shape.partition == attempt.partition
    and @shape.nodes == attempt.nodes
    and @shape.cores == attempt.cores()
    and @shape.gpus == attempt.allocation.reserved.gpus
}

pub spec fn runs_in(workloads: [Workload]) -> [Run] {
  claim every run: Run {
    result.count_of(run) == workloads.sum(workload => workload.runs.count_of(run))
  }

  last = workloads.last() else return []
  runs_in(workloads[..workloads.size - 1]) + last.runs
}

pub fn group(take runs: List<Run>) -> List<Workload> {
  // Every run reaches exactly one workload.
  claim is_permutation(runs_in(result), old runs)

  // A run's workload is the only one with its owner, name and shape, so a kill can't be set apart.
  claim result.all_distinct(workload => workload.identity)
  claim every workload in result {
    every run in workload.runs {
      if name_pattern(run.attempt.name) returns name { name == workload.identity.name }
    }
  }

  var groups = Map<Identity, List<Run>>()
  for at, run in take runs {
    invariant every identity, members in groups {
      members.size > 0
        and every member in members { identity.has_owner_and_shape_of(member.attempt) }
    }

    invariant every identity, members in groups {
      every member in members {
        if name_pattern(member.attempt.name) returns name { name == identity.name }
      }
    }

    invariant every other: Run {
      groups.entry_list().sum(entry => entry.value.count_of(other))
        == (old runs)[..at].count_of(other)
    }

    groups.get_or_insert(identity_of(run.attempt), []).push(run)
  }

  spec entries = groups.entry_list()
  var workloads = List<Workload>()
  for identity, members in take groups {
    invariant every at, workload in workloads {
      workload.identity == entries[at].key and identical(workload.runs, entries[at].value)
    }

    workloads.push(Workload { identity, runs: members })
  }

  workloads
}

fn identity_of(attempt: Attempt) -> Identity {
  shape = Shape {
    partition: attempt.partition,
    nodes: attempt.nodes,
    cores: attempt.cores(),
    gpus: attempt.allocation.reserved.gpus,
  }

  Identity { lab: attempt.lab, user: attempt.user, name: name_pattern(attempt.name), shape }
}

// Puts # in place of the parts of a name that change from one submission to the next.
fn name_pattern(name: Str) -> Text {
  var pattern = "", copied = 0, at = 0
  while at < name.size {
    end = serial_end(name.bytes, at) else {
      at += 1
      continue
    }

    pattern.add("{name[copied..at]}#")
    copied = end
    at = end
  }

  pattern + name[copied..]
}

const digits = ascii_set("0123456789")
const hex_digits = ascii_set("0123456789abcdef")
const uuid_size = 36
const shortest_hash = 7  // As git abbreviates one.

// Where the UUID, hash or number that starts here ends, if one does.
fn serial_end(name: [u8], at: Size) -> Int? {
  if uuid.parse(name[at..].first_items(uuid_size)) is not none { return at + uuid_size }
  if hash_end(name, at) is some(end) { return end }
  if name[at].is_digit() { name.skip(at, digits) } else { none }
}

// A hash is a whole word, and needs a digit to tell it from a word such as "defaced".
fn hash_end(name: [u8], at: Size) -> Int? {
  if is_in_word(name.get(at - 1)) { return none }
  end = name.skip(at, hex_digits)
  if end - at < shortest_hash or is_in_word(name.get(end)) { return none }
  if name[at..end].any(byte => byte.is_digit()) { end } else { none }
}

fn is_in_word(neighbor: u8?) -> Bool {
  neighbor is some(byte) and (byte.is_letter() or byte.is_digit())
}
