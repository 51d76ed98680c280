// A copy on disk of which channels are barred, for after a restart. Advice goes by the bars in
// memory, so that radar is heeded even while the disk is full. Changes go through full_disk.stet,
// which makes room for them.
//
// No times are saved. A router can't tell how long it was off, so a restart begins each bar again.
import tasks
import server/saved_state
import server/store
import ./bars
import ./channels { Channel }
import ./full_disk

const reconcile_interval = 1m

// `saves` tells whether a bar was renewed while it was about to be removed.
data SavedBar { channel: Channel, saves: Int }

pub type State { bars: store.Table<(Text, Int, Int), SavedBar> = store.Table() }
pub State is store.Tables
pub const database = saved_state.Database<State>.new()

pub State is saved_state.Stored {
  fn rules(_before: State, _after: State, edit _tx: saved_state.Tx) {}
}

fn key(channel: Channel) -> (Text, Int, Int) { (channel.band.name, channel.number, channel.width) }

// Saving or removing one channel's bar never touches another's.
pub proof fn keys_are_distinct(a: Channel, b: Channel) { claim (key(a) == key(b)) == (a == b) }

fn State.save(edit self, channel: Channel) {
  claim @bars.differs_only_at(old @bars, key(channel))

  // The row is this channel's, and can be told from the one that it renews.
  claim @bars.row(key(channel)) is some(saved)
    and saved.channel == channel
    and saved.saves > ((old @bars).row(key(channel))?.saves else 0)

  saves = (@bars.get(key(channel))?.saves else 0) + 1
  @bars.put(key(channel), SavedBar { channel, saves })
}

fn State.remove_unless_renewed(edit self, ended: SavedBar) {
  claim @bars.differs_only_at(old @bars, key(ended.channel))

  spec earlier = (old @bars).row(key(ended.channel))
  claim @bars.row(key(ended.channel)) == if earlier?.saves == ended.saves { none } else { earlier }

  if @bars.get(key(ended.channel))?.saves == ended.saves { @bars.remove(key(ended.channel)) }
}

// Returns once the bar is on disk. Put it in LiveBars first, or `reconcile` could remove it.
pub fn save(channel: Channel) {
  claim before State.save(_, saved) { saved == channel }
  claim never uses store.Table.remove except [
    saved_state.Database.change,
    saved_state.Database.erase_removed_data,
  ]
  claim if succeeds {
    State.save(_, channel) returned _ and saved_state.Database.change returned _
  }

  full_disk.add_rows(state => state.save(channel))
}

fn on_disk() -> List<SavedBar> {
  claim any saved_state.Database<State>.state returned state {
    every channel: Channel {
      if state.bars.row(key(channel)) is some(saved) { result.has(saved) }
    }
  }

  database.state().bars.all().values()
}

// Bars each saved channel for `duration` from now.
pub fn restore(duration: Duration) {
  claim last on_disk returned saved
    and every bar in saved { bars.bar_from_now(bar.channel, duration) called }

  // Nothing else is barred, and nothing for longer.
  claim before bars.bar_from_now(channel, time) {
    time == duration and last on_disk returned saved and any bar in saved { bar.channel == channel }
  }

  for saved in on_disk() { bars.bar_from_now(saved.channel, duration) }
}

// Removes the bars that have ended, and saves any that couldn't be saved when they were reported.
fn reconcile() {
  // The disk is read first, so that a bar that's just been saved isn't taken for one that has
  // ended.
  claim before on_disk { bars.barred_now never called }

  // A row is only removed as it was read, and if its bar was then found to have ended.
  claim before State.remove_unless_renewed(_, ended) {
    (any on_disk returned saved { saved.has(ended) })
      and (any bars.barred_now returned barred { not barred.has(ended.channel) })
  }

  // No row is removed without that check. The exceptions for the database cover the store's own
  // rows, and not the closures here.
  claim never uses store.Table.remove except [
    State.remove_unless_renewed,
    saved_state.Database.change,
    saved_state.Database.erase_removed_data,
  ]

  // Unless the disk fails, every bar that's in force ends up on it.
  claim if succeeds {
    last on_disk returned saved
      and last bars.barred_now returned barred
      and every channel in barred {
        (any bar in saved { bar.channel == channel }) or save(channel) returned _
      }
  }

  saved = on_disk()
  barred = bars.barred_now()
  for channel in barred {
    if not saved.any(bar => bar.channel == channel) { save(channel) }
  }

  for bar in saved {
    if not barred.has(bar.channel) {
      full_disk.remove_rows(state => state.remove_unless_renewed(bar))
    }
  }
}

// Runs until it's canceled.
pub fn keep_up_to_date() {
  while tasks.sleep(reconcile_interval) is :woke {
    tasks.isolated(reconcile) catch e { Log.line("couldn't update the saved bars: {e}") }
    full_disk.top_up_reserve()
  }
}
