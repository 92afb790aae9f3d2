// Every change to a session's live state. Each locks the session, loads its rows, edits them as
// plain values and saves the difference.
import json { AsText }
import server/db { Tx }
import server/db_group
import ./access { Device }
import ./desk { Desk, Live }
import ./mix { Channels }

fn desk_tables(edit loaded: Desk, edit tables: db_group.Tables) {
  tables.row("live_state (session_id)", edit loaded.live)
}

pub fn push_state(edit tx: Tx, device: Device, channels: Channels) {
  pushed = Live {
    console_id: device.console.id,
    range: device.console.range,
    channels: AsText(channels),
  }

  key = access.desk_key(device.operator)
  _ = db_group.update(
    edit tx,
    key,
    Desk {},
    desk_tables,
    Desk.is_in_range,
    loaded => loaded.push(pushed),
  )
}
