// Upgrades what the release before briefs saved, in too little memory and then in enough.
// OLD_PROGRAM is a build of that release.
import exec
import /test/broker { built_program, Client, launch, listens, publish_all, stop, with_server }

const test_count = 20_000

fn save_with_old_release(data: Str, batches: [List<Text>]) {
  program = Env.get("OLD_PROGRAM") else panic("OLD_PROGRAM isn't set")
  with_server(program, data, "100M", ending: :term, () => {
    for batch in batches { publish_all(batch) }
  })
}

// The server has to listen, or else fail and say what to do.
fn try_to_upgrade(data: Str, memory: Setting) {
  server = launch(built_program(), data, memory, log: :pipe)
  if listens(server) { return stop(server, :term) }

  var log = ""
  while Exec.stream(server, :error)?.next() is some(piece) { log.add(piece.utf8_lossy()) }
  for words in ["the upgrade is unfinished", "No fact was lost", "a higher STET_MEMORY"] {
    if not log.contains(words) { panic("with {memory}, it ended with {log.last_bytes(500)}") }
  }

  if Exec.wait(server) is not :exited(1) { panic("with {memory}, it didn't exit with 1") }
}

fn main() {
  save_with_old_release("many", [
    List.filled_by(100_000, i => "CHANGE {i + 1} s{(i + 1) % 30} x"),
    List.filled_by(test_count, i => "PASS t{i} 99700"),
    List.filled_by(test_count, i => "FAIL t{i} 100000"),
  ])
  for _ in 0..5 { try_to_upgrade("many", "100M") }

  with_server(data: "many", memory: "1G", () => {
    var reader = Client()
    reader.expect_reply("BLAME s1", "OK 10")
    for number in 99_721..=99_991 by 30 {
      reader.expect_line("{number} tests={test_count} broke=0")
    }

    reader.expect_reply("SUBSCRIBE #brief:s1", "OK 1")
  })
}
