// The routes for a session's live state.
import error
import json { AsText, Json }
import sql { Row }
import server/db { Tx }
import server/http
import server/verbs { Verbs }
import ./access { Device, Operator }
import ./desk { Live, RecallNumber }
import ./mix { Channels, FullState, Range }
import ./rules
import ./store

pub fn add_routes(edit router: http.Router<Text>) {
  router.with(access.for_consoles, group => group.change("PUT /sessions/:session/state", push))
  router.with(access.for_operators, group => group.query("GET /sessions/:session/state", show))
}

type Sequence = Int where it >= 0

data Push { channels: FullState, last_recall: RecallNumber?, sequence: Sequence? }
Push is Json { null_is_none = false }

fn push(device: Device, edit tx: Tx, sent: Push) {
  claim if succeeds {
    any rules.change_desk<()>(saved, _, _) returned _ {
      saved.live is some(live) and identical(live.channels.value, sent.channels)
    }
  }

  // It never overwrites a recall that's later than the one that the console has loaded.
  claim if succeeds and sent.last_recall is some(number) {
    any rules.change_desk<()>(saved, _, _) returned _ { saved.session.recalls <= number }
  }

  store.update_desk(edit tx, device.operator, (loaded, caller) => {
    // One that says what it has loaded never takes the show from another console.
    claim if sent.last_recall is not none and old loaded.live is some(was) {
      loaded.live is some(live) and live.console_id == was.console_id
    }

    // One that has a sequence becomes the highest, and never overwrites a later push of its
    // console.
    claim if succeeds and sent.sequence is some(sequence) {
      loaded.live is some(live)
        and live.sequence == sequence
        and if old loaded.live is some(was) and was.sequence is some(highest) {
          was.console_id != live.console_id or sequence > highest
        } else {
          true
        }
    }

    console = caller else fail error.forbidden()
    pushed = Live {
      console_id: console.id,
      range: console.range,
      channels: AsText(sent.channels),
      sequence: sent.sequence,
    }

    loaded.push(pushed, sent.last_recall)
  })
}

pub data Current is Json, Row {
  console_id: Int,
  range: AsText<Range>,
  channels: AsText<Channels>,
  last_recall: Int,
}

// One statement reads both tables, so the number belongs with the channels.
pub fn current(edit tx: Tx, operator: Operator) -> Current? {
  tx.one<Current>("""
    select console_id, range, channels, recalls as last_recall
    from {access.live_state(operator)} cross join {access.session(operator)}
    """)
}

fn show(operator: Operator, edit tx: Tx) -> Current { error.found(current(edit tx, operator)) }
