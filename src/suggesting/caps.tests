// What --max-time does to a suggestion.
import ../samples { Line, hour }
import ../suggestions { Limit, Suggestion, busy, capped_at, suggest_for }

test "a cap takes away some or all of the headroom, and changes nothing else" {
  minutes = each(60, 61, 74)
  before = suggest_for([busy])
  time = Limit { ..before.time, advice: :lower(minutes * 60), capped_from: 75 * 60 }
  expect capped_at(minutes, [busy]) == Suggestion { ..before, time }
}

test "a time that's within the cap, or isn't lowered, is left alone" {
  expect capped_at(each(75, 76, 6000), [busy]) == suggest_for([busy])

  kept = each(
    Line { ..busy, limit: "01:15:00" },
    Line { ..busy, state: "TIMEOUT" },
    Line { ..busy, state: "FAILED" },
  )
  expect capped_at(each(30, 70), [kept]) == suggest_for([kept])
}

test "a cap below what a successful job took, over all of its attempts, isn't suggested" {
  expect capped_at(60, [Line { ..busy, seconds: hour + 1 }]).time.advice == :keep(:over_max_time)

  restarted = [Line { ..busy, state: "PREEMPTED" }, Line { ..busy, start: hour }]
  expect capped_at(119, restarted).time.advice == :keep(:over_max_time)
  expect capped_at(120, restarted).time.advice == :lower(2 * hour)
}

test "a cap that a job has timed out with isn't suggested" {
  late = Line { ..busy, id: "2", state: each("TIMEOUT", "DEADLINE"), limit: "02:00:00" }
  expect capped_at(each(119, 120), [busy, late]).time.advice == :keep(:over_max_time)
  expect capped_at(121, [busy, late]).time.advice == :lower(121 * 60)
  expect capped_at(121, [busy, Line { ..late, seconds: 122 * 60 }]).time.advice
    == :keep(:over_max_time)
}

test "cores are kept if the cap has no room for their extra time" {
  // The hour could become 82.5 minutes on 2 cores.
  roomy = capped_at(83, [Line {}])
  expect roomy.cores.advice == :lower(2) and roomy.time.advice == :lower(83 * 60)
  expect roomy.time.peak == hour

  expect capped_at(each(59, 70, 82), [Line {}]).cores.advice == :keep(:too_slow)
  expect capped_at(82, [Line {}]).time == suggest_for([busy]).time
  expect capped_at(70, [Line {}]).time.advice == :lower(70 * 60)
  expect capped_at(59, [Line {}]).time.advice == :keep(:over_max_time)
}

test "a longer run stops the cap however it ended, and holds the cores" {
  failed = Line { id: "2", state: each("FAILED", "CANCELLED", "OUT_OF_MEMORY"), seconds: 3 * hour }
  suggestion = capped_at(120, [Line {}, failed])
  expect suggestion.time.advice == :keep(:over_max_time) and suggestion.time.peak == 3 * hour
  expect suggestion.cores.advice == :keep(:too_slow)
}
