// Has hundreds of readers keep the built server busy, and checks that a new build machine is
// answered promptly all the same.
import tasks
import ./broker { Client, publish_all, sign_in, with_server }

const change_count = 100_000
const test_count = 20_000
const status = "OK failing pass=none fail=100000 suspects=100000 missing=0"
const max_wait = 5s

// Readers that each send the request as they connect, and again after each reply and a pause.
// The reply's first line is followed by `more_lines`.
data Crowd { size: Int, request: Text, reply: Text, more_lines: Int = 0, pause: Duration = 0s }

// Each thing that a reader can ask for, at a size that makes it costly.
table Reading | request: Str     | reply: Str | more_lines: Int {
  status      | "STATUS t"       | status     | 0
  next        | "NEXT t"         | "OK 50000" | 0
  suspects    | "SUSPECTS t"     | "OK 1000"  | 1_000
  failing     | "FAILING"        | "OK 1000"  | 1_000
  blame       | "BLAME s1"       | "OK 1000"  | 1_000
  why         | "WHY 100000"     | "OK 1"     | 1
  culprits    | "CULPRITS"       | "OK 0"     | 0
  backlog     | "SUBSCRIBE s1 1" | "OK 20001" | test_count
}

shared port Visit = Progress { finish, is_over }

type Progress { is_finished: Bool = false }

fn Progress.finish(edit self) { @is_finished = true }

fn Progress.is_over(self) -> Bool { @is_finished }

fn Crowd.keep_asking(self, edit reader: Client) {
  loop {
    reader.expect_line(@reply)
    for _ in 0..@more_lines { _ = reader.read_line() }
    _ = tasks.sleep(@pause)
    if Visit.is_over() { return }
    reader.send(@request)
  }
}

fn Crowd.promptly<T: Owned, E>(self, step: Str, take_step: fn() -> T fails E) -> T fails E {
  :whole(outcome) = tasks.within(max_wait, () => some(take_step()) catch _ { none }) else {
    panic("{step} took over {max_wait}, with {@size} readers sending {@request}")
  }

  outcome else panic("the connection ended at {step}")
}

fn Crowd.visit_as_machine(self) {
  var machine = @promptly("AUTH", () => sign_in())
  @promptly("PASS", () => machine.expect_reply("PASS u 1", "OK"))
  @promptly("NEXT", () => machine.expect_reply("NEXT t", "OK 50000"))
}

fn Crowd.check(self) {
  var readers = List.filled_by(@size, _ => {
    var reader = Client()
    reader.send(@request)
    reader
  })

  with Visit = Progress {} {
    _ = tasks.all(
      () => tasks.each(edit readers, (_, reader) => @keep_asking(edit reader)),
      () => {
        @visit_as_machine()
        Visit.finish()
      },
    )
  }
}

fn main() {
  with_server(() => {
    publish_all(List.filled_by(change_count, i => "CHANGE {i + 1} s{(i + 1) % 30} x"))
    publish_all(["FAIL t {change_count}"])
    Crowd { size: 100, request: "STATUS t", reply: status }.check()
    Crowd { size: 600, request: "STATUS t", reply: status, pause: 1s }.check()

    publish_all(List.filled_by(test_count, i => "FAIL t{i} 1"))
    for kind in Reading.all {
      Crowd {
        size: 150,
        request: kind.request,
        reply: kind.reply,
        more_lines: kind.more_lines,
      }.check()
    }
  })
}
