// Why the missing counts match the log. The arbiter counts open windows as they close, and the
// claim counts sequence numbers, so these lemmas turn one count into the other.

part of proved

// A copy changes nothing at the instant that it arrives, since it's either late or in an open
// window.
proof fn missing_after_copy(log: [Entry], entry: Entry, skew: Skew) {
  require every earlier in log { earlier.time <= entry.time }
  claim every channel: Channel {
    count_missing_frames(log + [entry], channel, entry.time, skew)
      == count_missing_frames(log, channel, entry.time, skew)
  }
}

// As time passes, the frames that go missing are those whose open windows run out with no copy.
proof fn missing_after_wait(recording: Recording, now: MonotonicTime) {
  claim every channel: Channel {
    if now >= recording.arbiter.now {
      count_missing_frames(recording.log, channel, now, recording.arbiter.skew)
        == recording.arbiter.counts(channel).missing + recording.arbiter.count_due(channel, now)
    }
  } by {
    if now >= recording.arbiter.now { missing_on_channel(recording, channel, now) }
  }
}

proof fn missing_on_channel(recording: Recording, channel: Channel, now: MonotonicTime) {
  require now >= recording.arbiter.now
  claim count_missing_frames(recording.log, channel, now, recording.arbiter.skew)
    == recording.arbiter.counts(channel).missing + recording.arbiter.count_due(channel, now)

  arbiter = recording.arbiter
  log = recording.log
  skew = arbiter.skew
  windows = arbiter.open_windows()
  count_by_key(windows, entry => entry.key, window => is_due(window, channel, now, skew))

  // A frame is missing now if it was before, or if its open window has just run out. It can't be
  // both.
  prove every sequence: u64 {
    Int(is_missing(log, sequence, channel, now, skew))
      == Int(is_missing(log, sequence, channel, arbiter.now, skew))
        + Int(arbiter.window(sequence) is some(window) and is_due(window, channel, now, skew))
  }

  counts_add(
    range_list(0, 1 << 64),
    sequence => is_missing(log, sequence, channel, now, skew),
    sequence => is_missing(log, sequence, channel, arbiter.now, skew),
    sequence => passes(
      windows,
      entry => entry.key,
      sequence,
      window => is_due(window, channel, now, skew),
    ),
  )
}

spec fn is_due(window: Window, channel: Channel, now: MonotonicTime, skew: Skew) -> Bool {
  now - window.opened_at > skew and not window.has_copy.on(channel)
}

proof fn counts_add(
  numbers: [Int],
  whole: fn(Int) -> Bool,
  first: fn(Int) -> Bool,
  second: fn(Int) -> Bool,
) {
  require every number in numbers {
    Int(whole(number)) == Int(first(number)) + Int(second(number))
  }

  claim numbers.count(whole) == numbers.count(first) + numbers.count(second)
}

// Counting a map's windows is the same as trying every possible key, or whatever else tells them
// apart.
proof fn count_by_key(
  entries: [MapEntry<u64, Window>],
  key_of: fn(MapEntry<u64, Window>) -> Int,
  test: fn(Window) -> Bool,
) {
  require entries.all_distinct(key_of), every entry in entries { 0 <= key_of(entry) < 1 << 64 }
  claim entries.count(entry => test(entry.value))
    == range_list(0, 1 << 64).count(key => passes(entries, key_of, key, test))

  if entries.last() is some(last) {
    rest = entries[..entries.size - 1]
    count_by_key(rest, key_of, test)
    count_differs_at(
      range_list(0, 1 << 64),
      key_of(last),
      key => passes(entries, key_of, key, test),
      key => passes(rest, key_of, key, test),
    )
  }
}

spec fn passes(
  entries: [MapEntry<u64, Window>],
  key_of: fn(MapEntry<u64, Window>) -> Int,
  key: Int,
  test: fn(Window) -> Bool,
) -> Bool {
  any entry in entries { key_of(entry) == key and test(entry.value) }
}
