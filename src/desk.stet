// A session's live state, and the ways that it changes. store.stet loads and saves it.
import error
import json { AsText, Json }
import sql { Row }
import ./mix { Channels, Range }
import ./recall { Refusal }

// What the console that pushed last should have loaded now. `range` is that console's.
pub data Live is Json, Row { console_id: Int, range: AsText<Range>, channels: AsText<Channels> }

pub data Snapshot is Json, Row { saved_at: Moment, channels: AsText<Channels> }

pub data Desk { live: Live? = none }

pub fn Desk.is_in_range(self) -> Bool {
  claim result
    == if @live is some(live) { mix.is_within(live.channels.value, live.range.value) } else { true }

  live = @live else return true
  live.range.value.first_outside(live.channels.value) is none
}

// Takes a console's full state in place of the live one, whichever console that came from.
pub fn Desk.push(edit self, pushed: Live) {
  claim succeeds == mix.is_within(pushed.channels.value, pushed.range.value)
  claim identical(self, if succeeds { Desk { ..old self, live: pushed } } else { old self })

  check_range(pushed.channels.value, pushed.range.value)
  @live = pushed
}

pub fn check_range(channels: Channels, range: Range) {
  if range.first_outside(channels) is some(channel) {
    fail Refusal { reason: :out_of_range, channel }
  }
}

pub fn no_live_state() -> error.Error {
  error.conflict("No console has pushed its state yet.", code: "no_live_state")
}
