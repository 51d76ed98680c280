// A copy on disk of which channels are barred, for after a restart. Advice goes by the bars in
// memory, so that radar is heeded even while the disk is full.
//
// No times are saved. A router can't tell how long it was off, so a restart begins each bar again.
import tasks
import server/rules
import server/saved_state
import server/store
import ./bars { LiveBars }
import ./channels { Channel }

const reconcile_interval = 1m

// `saves` tells whether a bar was renewed while it was about to be removed.
data SavedBar { channel: Channel, saves: Int }

pub type State { bars: store.Table<(Text, Int, Int), SavedBar> = store.Table() }
pub State is store.Tables
pub const database = saved_state.Database<State>.new()

pub State is saved_state.Stored {
  fn rules(_before: State, _after: State, edit _tx: saved_state.Tx) {}
}

fn key(channel: Channel) -> (Text, Int, Int) { (channel.band.name, channel.number, channel.width) }

fn State.save(edit self, channel: Channel) {
  saves = (@bars.get(key(channel))?.saves else 0) + 1
  @bars.put(key(channel), SavedBar { channel, saves })
}

fn State.remove_unless_renewed(edit self, ended: SavedBar) {
  if @bars.get(key(ended.channel))?.saves == ended.saves { @bars.remove(key(ended.channel)) }
}

// Returns once the bar is on disk. Put it in LiveBars first, or `reconcile` could remove it.
pub fn save(channel: Channel) {
  database.change(rules.no_caller(), (state, _) => state.save(channel))
}

// Bars each saved channel for `duration` from now.
pub fn restore(duration: Duration) {
  until = Clock.monotonic() + duration
  for saved in database.state().bars.all().values() { LiveBars.bar(saved.channel, until) }
}

// Removes the bars that have ended, and saves any that couldn't be saved when they were reported.
fn reconcile() {
  // The disk is read first, so that a bar that's just been saved isn't taken for one that has
  // ended.
  saved = database.state().bars.all().values()
  barred = LiveBars.barred_at(Clock.monotonic())
  for channel in barred {
    if not saved.any(bar => bar.channel == channel) { save(channel) }
  }

  for bar in saved {
    if not barred.has(bar.channel) {
      database.change(rules.no_caller(), (state, _) => state.remove_unless_renewed(bar))
    }
  }
}

// Runs until it's canceled.
pub fn keep_up_to_date() {
  while tasks.sleep(reconcile_interval) is :woke {
    tasks.isolated(reconcile) catch e { Log.line("couldn't update the saved bars: {e}") }
  }
}
