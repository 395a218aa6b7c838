// The quantities in Slurm's records, and how Slurm writes them. The ranges are far beyond any real
// cluster, and are there so that arithmetic on them can't overflow.

pub type Count = Int where 0 <= it < 1 << 32  // Slurm keeps its counts in 32 bits.
pub type PositiveCount = Int where 1 <= it < 1 << 32
pub type Seconds = Int where 0 <= it <= 1 << 40
pub type Milliseconds = Int where 0 <= it <= 1000 << 40
pub type Mebibytes = Int where 0 <= it <= 1 << 40

// A count, seconds or mebibytes, or an estimate of up to twice as much.
pub type Amount = Int where 0 <= it <= unlimited
pub type PositiveAmount = Amount where it >= 1
pub type FiniteAmount = Amount where it < unlimited

pub const unlimited = 1 << 41

pub fn parse_count(text: Str) -> Count? { Count.of(try text.parse_digits(10)) }

pub fn parse_positive_count(text: Str) -> PositiveCount? { PositiveCount.of(try parse_count(text)) }

// A fraction rounds up, so that use is never understated.
pub fn parse_duration(text: Str) -> Seconds? { (try parse_milliseconds(text)).ceil_div(1000) }

// Reads [[DAYS-]HH:]MM:SS[.FRACTION].
pub fn parse_milliseconds(text: Str) -> Milliseconds? {
  (whole, fraction) = text.cut('.')
  (first, after_days) = whole.cut('-')
  days = if after_days is none { 0 } else { try parse_count(first) }
  (before_seconds, seconds) = (after_days else first).cut_last(':')
  clock = match before_seconds.cut(':') {
    (hours, some(minutes)) => try clock_seconds(hours, minutes, try seconds)
    (minutes, none) if after_days is none => try clock_seconds("0", minutes, try seconds)
    else => return none
  }

  Milliseconds.of((days * 86_400 + clock) * 1000 + (try parse_thousandths(fraction else "0")))
}

// A queue's time limit, as it's given on the command line.
pub data QueueLimit { seconds: PositiveAmount }

pub QueueLimit is Shown {
  fn text(self) -> Text { format_duration(@seconds) }
}

pub QueueLimit is FromText {
  misfit = "must be HH:MM:SS or D-HH:MM:SS, in whole minutes and above zero"

  fn read(text: Str) -> QueueLimit? {
    (first, after_days) = text.cut('-')
    [hours, minutes, "00"] = (after_days else first).split(':').list() else return none
    if hours.size < 2 or minutes.size != 2 { return none }
    QueueLimit { seconds: try PositiveAmount.of(try parse_duration(text)) }
  }
}

// Reads the digits after a decimal point, and rounds up.
fn parse_thousandths(digits: Str) -> Int? {
  var thousandths = (try parse_count(digits)) * 1000
  for _ in digits.bytes { thousandths = thousandths.ceil_div(10) }
  thousandths
}

fn clock_seconds(hours: Str, minutes: Str, seconds: Str) -> Seconds? {
  minute = try parse_count(minutes)
  second = try parse_count(seconds)
  if minute >= 60 or second >= 60 { return none }
  Seconds.of((try parse_count(hours)) * 3600 + minute * 60 + second)
}

const mebibyte = 1 << 20

table unit_bytes(suffix: u8) -> Int? {
  'K'  => 1 << 10
  'M'  => 1 << 20
  'G'  => 1 << 30
  'T'  => 1 << 40
  'P'  => 1 << 50
  else => none
}

pub fn parse_memory(text: Str) -> Mebibytes? {
  Mebibytes.of((try parse_bytes(text)).ceil_div(mebibyte))
}

// Reads a size such as 5120K or 1.50G, and rounds it up. A number with no unit counts bytes.
pub fn parse_bytes(text: Str) -> Int? {
  unit = unit_bytes(try text.bytes.last())
  number = if unit is none { text } else { text.first_bytes(text.size - 1) }
  hundredths = (try Hundredths.read(number)).units
  if hundredths < 0 { return none }
  hundredths.mul_div(unit else 1, 100, :ceiling)
}

type Hundredths = Decimal(2)

// Writes a duration as sbatch's --time takes it.
pub fn format_duration(seconds: Amount) -> Text {
  days = seconds / 86_400
  clock = [seconds / 3600 % 24, seconds / 60 % 60, seconds % 60].map(n => n.zero_pad(2)).join(":")
  if days == 0 { clock } else { "{days}-{clock}" }
}

// Writes a size exactly, as sbatch's --mem takes it.
pub fn format_memory(size: Amount) -> Text {
  if size % 1024 == 0 { "{size / 1024}G" } else { "{size}M" }
}
