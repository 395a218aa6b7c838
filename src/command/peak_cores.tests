// The cores that a run's steps kept busy.
import server/scenarios
import ./harness { entry_for, with_cluster }
import ../samples { Line, work }

test "cores that one step kept busy aren't taken away" with scenarios {
  var lines = List<Line>()
  for job in 1..=3 {
    start = job * 10
    lines.append([
      work("{job}", start, start + 5, "20:00:00"),
      work("{job}.batch", start, start + 5, "00:00:00", "10M"),
      work("{job}.0", start, start + 4, "04:00:00", "2G"),
      Line { ..work("{job}.1", start + 4, start + 5, "16:00:00", "1G"), tasks: "16" },
    ])
  }

  with_cluster(() => {
    expect entry_for(lines, options: "") == [
      "180.0 of 240.0 core-hours idle, and 912.0 unspent.",
      "cores 16 16 no less: nothing to spare above the peak",
      "memory per node 32G 16394M 19712M",
      "time 1-00:00:00 05:00:00 06:00:00",
    ]
  })
}

test "the busiest step sets the cores, and the run's average the extra time" with scenarios {
  tres = "cpu=32,mem=32G,node=1"
  lines = [
    Line { ..work("1", 0, 5, "12:00:00"), tres },
    work("1.0", 0, 4, "04:00:00", "2G"),
    Line { ..work("1.1", 4, 5, "08:00:00", "100M"), tres, tasks: "32" },
  ]
  with_cluster(() => {
    expect entry_for(lines) == [
      "148.0 of 160.0 core-hours idle, and 608.0 unspent.",
      "cores 32 8 10",
      "memory per node 32G 3200M 3840M",
      "time 1-00:00:00 05:00:00 07:15:00",
    ]
  })
}

test "overlapping steps' cores add up once, though they're read twice" with scenarios {
  lines = [
    work("1", 0, 10, "09:00:00"),
    work("1.0", 0, 1, "02:30:00", "1G"),
    work("1.1", 0, 1, "02:30:00", "1G"),
    work("1.2", 1, 2, "04:00:00", "1G"),
  ]
  with_cluster(() => {
    expect entry_for(lines, options: "work --min-runs 1") == [
      "151.0 of 160.0 core-hours idle, and 224.0 unspent.",
      "cores 16 5 6",
      "memory per node 32G 2G 2560M",
      "time 1-00:00:00 10:00:00 13:15:00",
    ]
  })
}

test "a failed run's step holds the cores up" with scenarios {
  lines = [
    work("1", 0, 2, "02:00:00"),
    work("1.batch", 0, 2, "02:00:00", "1G"),
    Line { ..work("2", 10, 14, "10:00:00"), state: "FAILED" },
    Line { ..work("2.0", 10, 11, "10:00:00", "1G"), state: "FAILED" },
  ]
  with_cluster(() => {
    expect entry_for(lines) == [
      "84.0 of 96.0 core-hours idle, and 352.0 unspent.",
      "cores 16 10 12",
      "memory per node 32G 1G 1280M",
      "time 1-00:00:00 04:00:00 05:10:00",
    ]
  })
}

test "steps count for no more cores than the run was allocated" with scenarios {
  lines = [
    work("1", 0, 4, "18:00:00"),
    work("1.batch", 0, 4, "02:00:00", "10M"),
    work("1.0", 3, 4, "16:00:00", "1G"),
  ]
  with_cluster(() => {
    expect entry_for(lines) == [
      "46.0 of 64.0 core-hours idle, and 320.0 unspent.",
      "cores 16 16 no less: nothing to spare above the peak",
      "memory per node 32G 1034M 1280M",
      "time 1-00:00:00 04:00:00 04:50:00",
    ]
  })
}

test "a step with no TotalCPU or no Elapsed adds no cores" with scenarios {
  lines = [
    work("1", 0, 2, "12:00:00"),
    work("1.batch", 0, 2, "02:00:00", "1G"),
    work("1.0", 0, 0, "00:00:36", "1G"),
    work("1.1", 1, 2, "", "1G"),
  ]
  with_cluster(() => {
    expect entry_for(lines) == [
      "20.0 of 32.0 core-hours idle, and 352.0 unspent.",
      "cores 16 6 8",
      "memory per node 32G 2G 2560M",
      "time 1-00:00:00 02:00:00 03:20:00",
    ]
  })
}
