// The rules of the arbiter with a cycle, proved for any traffic at all, as in plain.stet. In this
// log, an entry's `number` is the full number that the copy was given.

part of proved

pub type WrappingRecording { arbiter: WrappingArbiter, log: List<Entry> }
  // No full number is delivered twice.
  claim every j in 0..@log.size {
    every i in 0..j {
      if @log[i].outcome is :deliver and @log[j].outcome is :deliver {
        @log[i].number != @log[j].number
      }
    }
  }

  // Every delivered copy passed the check, and had its counter in range.
  claim every entry in @log {
    if entry.outcome is :deliver { entry.validity is :valid }
  }

  // Each bad copy and each late one is counted, against its own channel.
  claim every channel: Channel {
    @arbiter.counts(channel).bad
        == @log.count(entry => entry.channel == channel and entry.validity is not :valid)
      and @arbiter.counts(channel).late
        == @log.count(entry => entry.channel == channel and entry.outcome is :late)
  }

  // The rest tie the arbiter's state to the log.
  claim every entry in @log { entry.time <= @arbiter.now }
  claim every entry in @log {
    not entry.is_numbered()
      or (0 < entry.number <= @arbiter.full_numbers().highest
        and (entry.number < @arbiter.full_numbers().lowest_in_reach()
          or @arbiter.full_numbers().has(entry.number)))
  }

  claim every number: i128 {
    if number > 0
        and number >= @arbiter.full_numbers().lowest_in_reach()
        and @arbiter.full_numbers().has(number) {
      has_copy(@log, number)
    }
  }

  claim every counter: u64 {
    if @arbiter.window(counter) is some(window) {
      window.number % @arbiter.cycle == counter and describes(window, @log, window.number)
    }
  }

  claim every entry in @log {
    not entry.is_numbered()
      or has_closed(@log, entry.number, @arbiter.now, @arbiter.skew)
      or @arbiter.window(u64(entry.number % @arbiter.cycle))?.number == entry.number
  }

  claim every channel: Channel {
    if @arbiter.last_copy_on(channel) is some(last) {
      last.number % @arbiter.cycle == last.counter and has_copy(@log, last.number)
    }
  }

pub fn WrappingRecording.new(skew: Skew, cycle: Cycle, quiet_time: Duration) -> WrappingRecording {
  require quiet_time >= skew

  WrappingRecording { arbiter: WrappingArbiter.new(skew, cycle, quiet_time), log: [] }
}

pub fn WrappingRecording.advance(edit self, now: MonotonicTime) fails TimeWentBack {
  @arbiter.advance(now)
}

pub fn WrappingRecording.note_restart(edit self, now: MonotonicTime) fails TimeWentBack {
  @arbiter.note_restart(now)
}

pub fn WrappingRecording.receive(
  edit self,
  channel: Channel,
  frame: Frame,
  now: MonotonicTime,
  check: Check,
) -> Receipt fails TimeWentBack {
  spec cycle = old @arbiter.cycle
  spec skew = old @arbiter.skew
  spec validity = if frame.sequence < cycle { check.of(frame) } else { Validity.unreadable }

  claim fails == (now < old @arbiter.now)

  // An unreadable copy is bad, and has no number.
  claim if succeeds {
    if result.number is some(number) {
      validity is not :unreadable and number % cycle == frame.sequence
    } else {
      validity is :unreadable and result.outcome is :bad
    }
  }

  // Any other has the outcome that a Recording claims, by its full number.
  claim if succeeds and result.number is some(number) {
    (result.outcome is :late) == has_closed(old @log, number, now, skew)
  }

  claim if succeeds and result.number is some(number) and result.outcome is not :late {
    (result.outcome is :bad) == (validity is :damaged)
      and (result.outcome is :deliver)
        == (validity is :valid and not has_valid_copy(old @log, number))
      and (result.outcome is :disagreement)
        == (disagrees(@log, number) and not disagrees(old @log, number))
  }

  receipt = @arbiter.receive(channel, frame, now, shown => check.of(shown))
  @log.push(Entry {
    channel,
    number: receipt.number else 0,
    payload: frame.payload,
    validity: if frame.sequence < u64(@arbiter.cycle) { check.of(frame) } else { :unreadable },
    time: now,
    outcome: receipt.outcome,
    restarts: @arbiter.restarts(),
  })

  receipt
}
