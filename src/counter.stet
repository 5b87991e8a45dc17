// Counts the ballots once voting has closed. The closing is saved first, and the count runs in the
// background, so a large one doesn't hold up clients, and a restart picks up one that was cut off.
import cores
import tasks
import ./state { change, database }
import ./tally { Papers, Tally }

const retry_delay = 5s

// Returns when the outcome is saved, or when the server stops.
pub fn run() {
  while not tasks.is_canceled() {
    state = database.state()
    match state.phase {
      :preparing | :voting => wait_for_closing()
      :counting => count_and_save(Frozen.of(state.papers()))
      :counted(_) => return
    }
  }
}

fn wait_for_closing() {
  news = database.watch(state => state.phase is :counting) catch e {
    Log.line("can't watch for the closing: {e}")
    return pause()
  }

  _ = news.key.wait_until(forever, () => news.is_due())
}

fn count_and_save(papers: Frozen<Papers>) {
  tally = cores.compute(() => Tally.of(papers)) else return pause()

  // `change` logs a failure, and the phase then calls for another try.
  change(state => state.publish(tally)) catch _ { pause() }
}

fn pause() { _ = tasks.sleep(retry_delay) }
