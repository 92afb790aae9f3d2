import /src/main { with_server }
import ./show { Show, channels }

with main

test "a snapshot is saved, replaced and deleted without touching the live state" {
  with_server(() => {
    (show, scene) = (Show(), "Act 1/2: Café")
    _ = show.push(show.foh, channels(1, 3))
    expect show.save(show.foh, scene, channels(2, 4)).status() == 204
    expect show.save(show.foh, "Encore", channels(7, 7)).status() == 204
    expect show.save(show.foh, scene, channels(6, 8)).status() == 204
    expect show.save(show.foh, scene, channels(101, 8)).text_at("code") == "out_of_range"
    expect show.save(show.foh, "x".repeat(201), channels(6, 8)).status() == 400
    expect show.snapshot(scene) == channels(6, 8)
    expect show.foh.get("{show.path}/snapshots").text_at("items.0.scene") == scene

    expect show.engineer.delete(show.scene_path(scene)).status() == 204
    expect show.engineer.delete(show.scene_path(scene)).status() == 404
    expect show.engineer.get(show.scene_path(scene)).status() == 404
    expect show.engineer.get("{show.path}/snapshots").int_at("items.size") == 1
    expect show.live() == channels(1, 3)
  })
}

test "an engineer captures the live state as a snapshot" {
  with_server(() => {
    show = Show()
    expect show.capture(show.engineer, "Opening").text_at("code") == "no_live_state"
    _ = show.push(show.foh, channels(1, 3))
    expect show.capture(show.engineer, "Opening").status() == 204
    _ = show.push(show.foh, channels(2, 4))
    expect show.snapshot("Opening") == channels(1, 3)
  })
}
