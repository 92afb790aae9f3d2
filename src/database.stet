// The tables.
import server/api_keys_sql
import server/db
import server/db_group
import server/db_rules
import server/idempotency_sql
import server/members_sql
import server/owned
import server/session_sql

pub type Migrations {}

// At startup the server runs any of these that it hasn't run before. To change a table, add a step
// at the end, and never edit one that has run.
pub Migrations is db.Schema {
  steps = [
    db.app_id("8db053f604e94a12"),
    idempotency_sql.create_table,
    members_sql.create_table,
    session_sql.create_table,
    owned.create_memberships_table,
    db.step(
      "create_mix_session",
      "create table mix_session (id text primary key, name text not null)",
    ),
    api_keys_sql.create_table,
    db.step(
      "create_console",
      """
        create table console (
          id bigserial primary key,
          session_id text not null references mix_session,
          name text not null,
          range jsonb not null,
          key_id text unique,
          unique (session_id, id),
          unique (session_id, name))
        """,
    ),
    db_group.create_table,
    // Channels are JSON in a text column, which keeps them in the console's own order.
    db.step(
      "create_live_state",
      """
        create table live_state (
          session_id text primary key references mix_session,
          console_id bigint not null,
          range jsonb not null,
          channels text not null,
          foreign key (session_id, console_id) references console (session_id, id))
        """,
    ),
    db.step(
      "create_snapshot",
      """
        create table snapshot (
          session_id text not null references mix_session,
          scene text not null,
          saved_at timestamptz not null,
          channels text not null,
          primary key (session_id, scene))
        """,
    ),
    db.step(
      "create_recall",
      """
        alter table mix_session add column recalls bigint not null default 0;
        create table recall (
          session_id text not null references mix_session,
          number bigint not null,
          scene text not null,
          scope jsonb not null,
          safe text[] not null,
          by_kind text not null,
          by_name text not null,
          applied_at timestamptz not null,
          console_id bigint not null,
          before text not null,
          after text not null,
          primary key (session_id, number),
          foreign key (session_id, console_id) references console (session_id, id))
        """,
    ),
    db_rules.on_update("recall_never_changes", "recall", "false"),
    db_rules.on_delete("recall_is_never_deleted", "recall", "false"),
    // With those two, a session's history has each number from 1 to its count of recalls. Neither
    // counts the entries, which would slow a cue down as the tour went on.
    db_rules.always(
      "history_ends_at_count",
      "mix_session",
      """
        recalls = (select coalesce(max(number), 0) from recall where session_id = mix_session.id)
        """,
    ).ignorable(),
    db_rules.on_insert(
      "history_has_no_gap",
      "recall",
      """
        new.number = 1
        or exists (select 1 from recall where session_id = new.session_id and number = new.number - 1)
        """,
    ).ignorable(),
    // The range that a recall is held to is the one that was declared for the live console.
    db.step(
      "index_console_range",
      "alter table console add constraint console_range_key unique (session_id, id, range)",
    ).ignorable(),
    db.step(
      "live_range_is_declared",
      """
        alter table live_state add constraint live_range_is_declared
          foreign key (session_id, console_id, range) references console (session_id, id, range)
        """,
    ).ignorable(),
    db_rules.on_update("console_range_never_changes", "console", "new.range = old.range")
      .ignorable(),
    // The id of the request that applied a recall. It's null in entries from before this step.
    db.step("add_recall_attempt", "alter table recall add column attempt_id text").ignorable(),
    db.step(
      "add_standing_safes",
      "alter table mix_session add column safes jsonb not null default '[]'",
    ),
    // So a copy of an older build, which knows no standing safes, can't move one either.
    db_rules.on_insert(
      "recall_has_standing_safes",
      "recall",
      "to_jsonb(new.safe) @> (select safes from mix_session where id = new.session_id)",
    ),
    // Each cue has a row, so that GO only reads the one that it fires.
    db.step(
      "create_cue",
      """
        create table cue (
          session_id text not null references mix_session,
          label text not null,
          position bigint not null,
          scene text not null,
          scope text not null,
          safe text not null,
          primary key (session_id, label),
          unique (session_id, position),
          foreign key (session_id, scene) references snapshot (session_id, scene))
        """,
    ),
    // It's checked at the commit, since a new running order replaces every row.
    db.step(
      "add_standby",
      """
        alter table mix_session add column standby text,
          add constraint standby_is_a_cue foreign key (id, standby)
            references cue (session_id, label) deferrable initially deferred
        """,
    ),
    // The label of the cue that GO fired. It has no key, since the entry outlasts the cue.
    db.step("add_recall_cue", "alter table recall add column cue text").ignorable(),
    // The recall that an undo took back. Only the next entry can name it, so it's undone once at
    // most. The entries from before this step have a null, and needn't be read.
    db.step(
      "add_recall_undoes",
      """
        alter table recall add column undoes bigint,
          add constraint undo_follows_its_recall check (undoes = number - 1) not valid
        """,
    ).ignorable(),
    // The live console's highest, or null if it has sent none. An older build wouldn't clear it at
    // a takeover.
    db.step("add_push_sequence", "alter table live_state add column sequence bigint"),
    // The names of a snapshot's channels, so that a running order is checked without parsing up to
    // 1,000 snapshots. A trigger sets them, so they're right whichever build saved it.
    db.step(
      "add_snapshot_labels",
      """
        alter table snapshot add column labels text[];
        create function set_snapshot_labels() returns trigger language plpgsql
          as 'begin new.labels = array(select json_object_keys(new.channels::json)); return new; end';
        create trigger set_snapshot_labels before insert or update of channels on snapshot
          for each row execute function set_snapshot_labels()
        """,
    ).ignorable(),
    db.step(
      "fill_snapshot_labels",
      """
        update snapshot set labels = array(select json_object_keys(snapshot.channels::json))
        where (session_id, scene) in (select session_id, scene from snapshot where labels is null limit 20)
        """,
    )
      .repeat_until_done()
      .ignorable(),
    db.step("require_snapshot_labels", "alter table snapshot alter column labels set not null")
      .ignorable(),
  ]
}
