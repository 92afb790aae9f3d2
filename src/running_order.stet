// A cue, and the rules for a new running order. cues.stet reads and writes them.
import json { AsText, Json }
import sql { Row }
import ./desk { CueLabel, Live, Session }
import ./mix { Label }
import ./recall { Labels, Wanted }
import ./scenes { Request }
import ./sessions { Name }

// A recall in the running order.
pub data Cue is Json, Row {
  label: CueLabel,
  scene: Name,
  scope: AsText<Wanted>,
  safe: AsText<Labels>,
}

pub fn Cue.request(self) -> Request {
  claim result.scene == @scene and result.scope == @scope.value and result.safe == @safe.value

  Request { scene: @scene, scope: @scope.value, safe: @safe.value }
}

// Returns a channel that the cue names, and that's neither live nor among those of its snapshot.
pub fn Cue.unknown_channel(self, live: Live?, saved: Set<Label>) -> Label? {
  claim if result is some(label) {
    is_named_in(self, label) and not saved.has(label) and not is_live_in(live, label)
  } else {
    every label: Label {
      not is_named_in(self, label) or saved.has(label) or is_live_in(live, label)
    }
  }

  var named: List<Label> = copy @safe.value
  if @scope.value.channels is :named(labels) { named.extend(labels) }
  for label in named {
    is_live = live is some(state) and state.channels.value.has(label)
    if not is_live and not saved.has(label) { return label }
  }

  none
}

spec fn is_named_in(cue: Cue, label: Label) -> Bool {
  cue.safe.value.has(label) or (cue.scope.value.channels is :named(labels) and labels.has(label))
}

spec fn is_live_in(live: Live?, label: Label) -> Bool {
  live is some(state) and state.channels.value.has(label)
}

// The standby keeps its label if that's among these cues, and otherwise becomes none.
pub fn keep_standby_within(edit session: Session, cues: [Cue]) {
  claim session == Session { ..old session, standby: session.standby }
  claim if cues.any(cue => cue.label == old session.standby) {
    session.standby == old session.standby
  } else {
    session.standby is none
  }

  if not cues.any(cue => cue.label == session.standby) { session.standby = none }
}
