// The ways that a scene's snapshot is saved and recalled. store.stet loads and saves it.
import json { AsText, Json }
import sql { Row }
import ./desk { Applied, Desk }
import ./mix { Channels, Range }
import ./recall { Labels, Wanted }
import ./refusals { Refusal }
import ./sessions { Name }

pub data Snapshot is Json, Row { saved_at: Moment, channels: AsText<Channels> }

// The live state and one scene's snapshot. A show has too many snapshots to load them all for a
// recall.
pub data Scene { desk: Desk = Desk {}, snapshot: Snapshot? = none }

// Keeps a snapshot from a console that has this range.
pub fn Scene.push_snapshot(edit self, pushed: Snapshot, range: Range) {
  claim succeeds == mix.is_within(pushed.channels.value, range)
  claim identical(self, if succeeds { Scene { ..old self, snapshot: pushed } } else { old self })
  claim fails
    == (fails Refusal.out_of_range(channel)
      and mix.is_outside(pushed.channels.value, channel, range))

  desk.check_range(pushed.channels.value, range)
  @snapshot = pushed
}

// Keeps the live state as the snapshot.
pub fn Scene.capture(edit self, saved_at: Moment) {
  claim if old @desk.live is some(live) {
    succeeds and identical(self, Scene {
      ..old self,
      snapshot: Snapshot { saved_at, channels: live.channels },
    })
  } else {
    fails Refusal.no_live_state and identical(self, old self)
  }

  live = @desk.live else fail Refusal.no_live_state
  @snapshot = Snapshot { saved_at, channels: live.channels }
}

// A request for a recall. `safe` has no default, so that leaving it out can't unprotect a channel.
pub data Request is Json { scene: Name, scope: Wanted, safe: Labels }

// Recalls the snapshot, as `Desk.recall` describes.
pub fn Scene.recall(edit self, request: Request, asker: Int?) -> Applied {
  claim identical(@snapshot, old @snapshot)
  claim (fails Refusal.unknown_scene) == (old @snapshot is none)
  claim fails == (old @snapshot is none or Desk.recall failed)
  claim if fails { identical(self, old self) }
  claim before Desk.recall(_, channels, wanted, safe, by) {
    old @snapshot is some(saved)
      and identical(channels, saved.channels.value)
      and wanted == request.scope
      and safe == request.safe
      and by == asker
  }

  claim if succeeds {
    old @desk.live is some(was) and identical(result.before, was.channels)
  }

  claim if succeeds {
    @snapshot is some(saved)
      and recall.is_recalled(
        result.before.value, result.after.value, saved.channels.value, result.scope.value,
        result.safe,
      )
  }

  snapshot = @snapshot else fail Refusal.unknown_scene
  @desk.recall(snapshot.channels.value, request.scope, request.safe, asker)
}
