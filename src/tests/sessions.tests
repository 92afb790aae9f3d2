import tasks
import /src/main { with_server }
import ./show { add_engineer, add_session, named }

with main

test "a session is shared with its crew, and nobody else" {
  with_server(() => {
    (ann, bo) = (add_engineer("ann"), add_engineer("bo"))
    path = add_session(ann)
    expect bo.get("/sessions").int_at("items.size") == 0
    expect bo.post("{path}/crew", named("bo")).status() == 404
    expect ann.post("{path}/crew", named("nobody")).text_at("code") == "unknown_engineer"

    for _ in 0..2 { expect ann.post("{path}/crew", named("bo")).status() == 204 }
    expect bo.get("/sessions").text_at("items.0.name") == "Spring tour"

    crew = bo.get("{path}/crew")
    expect crew.int_at("items.size") == 2 and crew.text_at("items.0.name") == "ann"
    expect bo.delete("{path}/crew/{crew.text_at("items.0.id")}").status() == 204
    expect ann.get("{path}/crew").status() == 404
  })
}

test "when the last two engineers leave at once, one stays" {
  with_server(() => {
    crew = [add_engineer("ann"), add_engineer("bo")]
    path = add_session(crew[0])
    _ = crew[0].post("{path}/crew", named("bo"))
    listed = crew[0].get("{path}/crew")
    statuses = tasks.map_index(
      2,
      i => crew[i].delete("{path}/crew/{listed.text_at("items.{i}.id")}").status(),
    )
    expect statuses.sorted() == [204, 409]
  })
}
