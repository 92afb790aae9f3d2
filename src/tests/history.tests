import tasks
import server/scenarios { wait }
import /src/main { with_server }
import ./show { channels, channels_in, show_with_every_group, show_with_standing_safe }

with main

test "the history traces each recall, even after its snapshot has gone" {
  with_server(() => {
    show = show_with_every_group()
    _ = show.recall(show.foh, "Opening", safe: ["mic"])
    _ = show.recall(show.foh, "Missing")
    wait(1m)
    _ = show.recall(show.engineer, "Opening")
    _ = show.engineer.delete(show.scene_path("Opening"))

    page = show.engineer.get("{show.path}/recalls?limit=1")
    expect page.int_at("items.0.number") == 1 and page.text_at("items.0.scene") == "Opening"
    expect page.text_at("items.0.by_kind") == "console"
    expect page.text_at("items.0.by_name") == "ann's FOH"
    expect page.json_at("items.0.safe") == `["mic"]`
    expect page.json_at("items.0.scope.channels") == `["mic","band"]`

    rest = show.foh.get("{show.path}/recalls?after={page.text_at("next")}")
    expect rest.int_at("items.size") == 1 and rest.int_at("items.0.number") == 2
    expect rest.text_at("items.0.by_kind") == "engineer"
      and rest.text_at("items.0.by_name") == "ann"
    expect rest.text_at("items.0.applied_at").starts_with("2027-03-01T09:01")

    traced = show.entry(2)
    expect traced.json_at("recall") == rest.json_at("items.0")
    expect channels_in(traced, "before") == channels(1, 4)
    expect channels_in(traced, "after") == channels(2, 4)
    expect show.entry(3).status() == 404
  })
}

test "recalls that arrive at once are listed in the order that they were applied" {
  with_server(() => {
    (show, count) = (show_with_every_group(), 6)
    for i in 0..count { _ = show.save(show.foh, "Cue {i}", channels(10 + i, 20 + i)) }

    replies = tasks.map_index(count, i => {
      show.recall(if i % 3 == 0 { show.engineer } else { show.foh }, "Cue {i}", safe: ["mic"])
    })

    // Each recall starts from the state that the one listed before it left.
    listed = show.history()
    expect listed.int_at("items.size") == count
    var previous = channels(1, 3)
    for at in 0..count {
      i = replies.find_where(reply => reply.int_at("number") == at + 1) else panic("no gaps")
      expect listed.text_at("items.{at}.scene") == "Cue {i}"
      expect channels_in(show.entry(at + 1), "before") == previous
      previous = channels_in(replies[i])
      expect previous == channels(1, 20 + i)
    }

    expect show.live() == previous
  })
}

test "the entry of a GO or a plain recall has a null undoes" {
  with_server(() => {
    show = show_with_standing_safe()
    _ = show.go(show.foh, "1")
    _ = show.recall_faders(show.foh, "B")
    listed = show.history()
    for at in 0..2 {
      expect listed.json_at("items.{at}.undoes") == "null"
      expect show.entry(at + 1).json_at("recall.undoes") == "null"
    }
  })
}
