// Catches up with data that was saved before there were briefs. On any other data it writes
// nothing.
//
// Each step is a write of its own, since all of them together could be too large for one. The data
// itself shows which steps are left, so a start that's cut short is carried on by the next.
// upgrade_steps.stet has the steps.
import error
import tasks
import server/config
import server/rules
import ./facts { Detail }
import ./state { database }

// Writes that are made at once share a wait for the disk.
const max_writes = 32

pub fn run() {
  catch_up() catch error.Error(failure) {
    if failure.cause is not :no_memory { fail failure }
    fail config.exit_error(
      1,
      "the upgrade is unfinished, because memory ran out. No fact was lost, and it will carry on if it's started with a higher STET_MEMORY",
    )
  }
}

fn catch_up() {
  // No brief is sent until every test is in the rosters, or it might not be true.
  _ = tasks.map(database.state().tests_to_enter(), max_tasks: max_writes, test => {
    database.change(rules.no_caller(), (state, _) => {
      claim every detail: Detail { not state.has_lost(old state, detail) }

      state.enter_old_test(test)
    })
  })

  _ = tasks.map(database.state().squads_to_brief(), max_tasks: max_writes, squad => {
    database.change(rules.no_caller(), (state, _) => {
      claim every detail: Detail { not state.has_lost(old state, detail) }

      state.brief_old_squad(squad)
    })
  })
}
