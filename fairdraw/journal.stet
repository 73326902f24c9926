// What each change to a lineup replaced, so that earlier results can be read without a replay.
import ./lineup { Status }

// A time in a draw is the number of changes that came before it. One round may make many.
pub type Time = Size

pub type Journal {
  replaced: List<Status> = [],                  // It's indexed by the time of the change.
  change_times: Map<Size, List<Time>> = Map(),  // When each place changed, earliest first.
  last_offers: Map<Text, Time> = Map(),         // When each household had its latest offer.
}
  claim every _, times in @change_times {
    every time in times { time < @replaced.size }
  }
  claim every _, time in @last_offers { time < @replaced.size }

pub fn Journal.new() -> Journal { Journal {} }

pub fn Journal.now(self) -> Time { @replaced.size }

// Returns the status that a place had at this time, or none if it hasn't changed since.
pub fn Journal.status_at(self, at: Size, time: Time) -> Status? {
  claim if time >= @now() { result is none }

  times = try @change_times.get(at)
  @replaced[try times.first_where(each => each >= time)]
}

pub fn Journal.has_offer_since(self, household: Text, time: Time) -> Bool {
  claim if result { time < @now() }

  @last_offers.get(household) is some(last) and last >= time
}

pub fn Journal.note_change(edit self, at: Size, was: Status) {
  claim @now() == (old self).now() + 1
  claim every each: Size {
    every time in 0..@now() {
      @status_at(each, time)
        == if each == at {
          some((old self).status_at(each, time) else was)
        } else {
          (old self).status_at(each, time)
        }
    }
  }

  @change_times.get_or_insert(at, []).push(@replaced.size)
  @replaced.push(was)
}

pub fn Journal.note_offer(edit self, at: Size, household: Text) {
  time = @now()
  @note_change(at, :waiting)
  @last_offers[household] = time
}
