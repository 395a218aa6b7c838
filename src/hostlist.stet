// Expands Slurm's lists of nodes, such as gpu1,n[008-010,12] or rack[1-2]n[1-4].
import ./units { parse_count }

pub type Problem = malformed | too_many

// A few characters can stand for billions of names, so the caller says how many there can be.
pub fn expand(list: Str, max_names: Size) -> List<Text> {
  var names = List<Text>()
  for pattern in split_outside_brackets(list) {
    names.append(expand_pattern(pattern, max_names))
    if names.size > max_names { fail Problem.too_many }
  }

  names
}

fn split_outside_brackets(list: Str) -> List<Str> {
  var patterns = List<Str>(), start = 0, is_inside = false
  for at, byte in list.bytes {
    if byte is '[' | ']' { is_inside = byte == '[' }
    if byte == ',' and not is_inside {
      patterns.push(list[start..at])
      start = at + 1
    }
  }

  patterns.push(list[start..])
  patterns
}

fn expand_pattern(pattern: Str, max_names: Size) -> List<Text> {
  if pattern.is_empty() { fail Problem.malformed }
  parts = pattern.split('[').list()
  var names: List<Text> = [parts[0]]
  for part in parts[1..] {
    (ranges, some(suffix)) = part.cut(']') else fail Problem.malformed
    numbers = expand_ranges(ranges, max_names / names.size)
    names = names.flat_map(name => numbers.map(number => "{name}{number}{suffix}"))
  }

  names
}

// Each number is as wide as the first of its range.
fn expand_ranges(ranges: Str, max_numbers: Size) -> List<Text> {
  var numbers = List<Text>()
  for range in ranges.split(',') {
    (from, to) = range.cut('-')
    first = parse_count(from) else fail Problem.malformed
    last = parse_count(to else from) else fail Problem.malformed
    if last < first { fail Problem.malformed }
    if numbers.size + last - first >= max_numbers { fail Problem.too_many }
    for number in first..=last { numbers.push(number.zero_pad(from.size)) }
  }

  numbers
}
