// The rules of an Arbiter, proved for every order of arrival.
//
// A Recording passes each call on to a real arbiter, and logs what went in and what came out. Its
// claims hold after any series of calls, and state the rules in terms of that log alone.

part of proved

pub type Recording { arbiter: Arbiter, log: List<Entry> }
  // No sequence number is delivered twice.
  claim every j in 0..@log.size {
    every i in 0..j {
      if @log[i].outcome is :deliver and @log[j].outcome is :deliver {
        @log[i].number != @log[j].number
      }
    }
  }

  // Every delivered copy passed the check.
  claim every entry in @log {
    if entry.outcome is :deliver { entry.validity is :valid }
  }

  // One broken cable loses nothing. However many unreadable copies arrive, with whatever numbers, a
  // frame that has a valid copy is delivered, unless a damaged copy came too long before that one.
  claim every entry in @log {
    if entry.validity is :valid {
      any other in @log {
        other.number == entry.number
          and (other.outcome is :deliver
            or (other.validity is :damaged and entry.time - other.time > @arbiter.skew))
      }
    }
  }

  // No alarm is false: two valid copies of its frame really differ, and came close together.
  claim every alarm in @log {
    if alarm.outcome is :disagreement {
      any x in @log {
        any y in @log {
          contradict(x, y, alarm.number) and 0s <= x.time - y.time <= @arbiter.skew
        }
      }
    }
  }

  // Each bad copy and each late one is counted, against its own channel.
  claim every channel: Channel {
    @arbiter.counts(channel).bad
        == @log.count(entry => entry.channel == channel and entry.validity is not :valid)
      and @arbiter.counts(channel).late
        == @log.count(entry => entry.channel == channel and entry.outcome is :late)
  }

  // A channel's missing count is the number of frames whose windows have closed without its copy.
  claim every channel: Channel {
    @arbiter.counts(channel).missing
      == count_missing_frames(@log, channel, @arbiter.now, @arbiter.skew)
  }

  // The rest tie the arbiter's state to the log.
  claim every entry in @log {
    entry.time <= @arbiter.now
      and 0 <= entry.number < 1 << 64
      and (not entry.is_numbered() or @arbiter.has_seen(u64(entry.number)))
  }

  claim every sequence: u64 {
    if @arbiter.window(sequence) is some(window) {
      describes(window, @log, sequence)
    } else {
      not @arbiter.has_seen(sequence) or has_closed(@log, sequence, @arbiter.now, @arbiter.skew)
    }
  }

pub fn Recording.new(skew: Skew) -> Recording { Recording { arbiter: Arbiter.new(skew), log: [] } }

pub fn Recording.advance(edit self, now: MonotonicTime) fails TimeWentBack {
  proof missing_after_wait(self, now)
  @arbiter.advance(now)
}

pub fn Recording.receive(
  edit self,
  channel: Channel,
  frame: Frame,
  now: MonotonicTime,
  check: Check,
) -> Outcome fails TimeWentBack {
  spec validity = check.of(frame)
  spec is_late =
    validity is not :unreadable and has_closed(old @log, frame.sequence, now, old @arbiter.skew)

  claim fails == (now < old @arbiter.now)

  // A copy is late exactly when an earlier copy of its frame came more than the skew before it.
  claim if succeeds { (result is :late) == is_late }

  // Otherwise, it's bad exactly when it fails the check.
  claim if succeeds { (result is :bad) == (validity is not :valid and not is_late) }

  // It's delivered exactly when it's in time, and is the frame's first valid copy.
  claim if succeeds {
    (result is :deliver)
      == (validity is :valid and not is_late and not has_valid_copy(old @log, frame.sequence))
  }

  // It raises the alarm exactly when it's in time, and is the first to show that the channels
  // differ.
  claim if succeeds {
    (result is :disagreement)
      == (not is_late
        and disagrees(@log, frame.sequence)
        and not disagrees(old @log, frame.sequence))
  }

  proof missing_after_wait(self, now)
  outcome = @arbiter.receive(channel, frame, now, shown => check.of(shown))
  @log.push(Entry {
    channel,
    number: frame.sequence,
    payload: frame.payload,
    validity: check.of(frame),
    time: now,
    outcome,
  })

  proof missing_after_copy(old @log, @log[@log.size - 1], @arbiter.skew)
  outcome
}

// Someone will replace a cable, or trust it, by its missing count.
pub proof fn missing_tells_cables_apart(recording: Recording, channel: Channel) {
  spec log = recording.log
  spec skew = recording.arbiter.skew
  spec missing = recording.arbiter.counts(channel).missing

  // A working cable is never blamed. It's working if each frame has come on it, no more than the
  // skew after any other copy.
  claim if (every entry in log {
    not entry.is_numbered() or any own in log {
      own.channel == channel and own.is_copy_of(entry.number) and every other in log {
        if other.is_copy_of(entry.number) { own.time - other.time <= skew }
      }
    }
  }) {
    missing == 0
  }

  // A cable that brings only noise, or nothing, is noticed once any frame has waited out the skew.
  claim if (every entry in log { entry.channel != channel or not entry.is_numbered() })
      and (any entry in log {
        entry.validity is :valid and recording.arbiter.now - entry.time > skew
      }) {
    missing > 0
  }

  // Each entry's number is among those that are counted.
  prove every entry in log { range_list(0, 1 << 64)[entry.number] == entry.number }
  count_range(
    range_list(0, 1 << 64),
    sequence => is_missing(log, sequence, channel, recording.arbiter.now, skew),
  )
}

pub fn Recording.skipped(self) -> u64 {
  // It counts each number that no copy has brought, though copies have brought a lower and a
  // higher.
  claim result == range_list(0, 1 << 64).count(number => is_skipped(@log, number))

  prove every number: u64 { @arbiter.has_seen(number) == has_copy(@log, number) }
  prove every number in 0..1 << 64 { @arbiter.is_in_gap(number) == is_skipped(@log, number) }
  @arbiter.skipped()
}
