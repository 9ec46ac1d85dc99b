import server/scenarios { Reply }
import ./scenes { claim_job, Graded, hand_in, run_all, with_server }

with scenarios

fn Graded.effects(self, revision: Int) -> Reply {
  @class.instructor.get("{@homework}/corrections/{revision}")
}

test "a correction lists the students whose marks changed, and those still to be regraded" {
  with_server(() => {
    scene = Graded(["ann", "bo"])
    _ = scene.class.fix(scene.homework, "secret-large")
    expect scene.effects(2).json_at("pending") == `["ann","bo"]`

    expect claim_job(scene.runner).report(scene.runner, failing: ["secret-large"]) == 204
    expect scene.effects(2).json_at("pending") == `["bo"]`

    _ = run_all(scene.runner)
    effects = scene.effects(2)
    expect effects.json_at("pending") == "[]" and effects.int_at("changed.size") == 1
    expect effects.text_at("changed.0.student") == "ann"
    expect effects.json_at("changed.0.before") == `{"revision":1,"mark":30.75}`
    expect effects.json_at("changed.0.after") == `{"revision":2,"mark":10.25}`

    listed = scene.class.instructor.get("{scene.homework}/corrections")
    expect listed.json_at("corrections.0.changed_tests") == `["secret-large"]`
    expect scene.students["ann"].get("{scene.homework}/corrections/2").status() == 403
    expect scene.effects(1).status() == 404
  })
}

test "a change of points is listed at once, and only under its own correction" {
  with_server(() => {
    scene = Graded(["ann", "bo"])
    _ = scene.class.fix(scene.homework, "lint")
    _ = run_all(scene.runner)
    _ = scene.class.rewrite(scene.homework, "0.25", "1")
    expect scene.effects(2).int_at("changed.size") == 0
    expect scene.effects(3).int_at("changed.size") == 2
    expect scene.effects(3).json_at("changed.1.after.mark") == "31.50"
  })
}

test "a change that spans two corrections is listed under both" {
  with_server(() => {
    scene = Graded(["ann", "bo"])
    for name in ["lint", "small"] { _ = scene.class.fix(scene.homework, name) }
    _ = run_all(scene.runner, failing: ["lint"])
    for revision in [2, 3] {
      expect scene.effects(revision).json_at("changed.0.before") == `{"revision":1,"mark":30.75}`
      expect scene.effects(revision).json_at("changed.0.after") == `{"revision":3,"mark":30.50}`
    }
  })
}

test "a new submission's mark isn't put down to a correction" {
  with_server(() => {
    scene = Graded(["ann", "bo"])
    _ = scene.class.fix(scene.homework, "lint")
    _ = hand_in(scene.students["ann"], scene.homework)
    _ = run_all(scene.runner, failing: ["adds"])
    expect scene.effects(2).json_at("changed") == "[]"
      and scene.effects(2).json_at("pending") == "[]"
  })
}
