// How the store still takes changes once other files have filled the router's small disk.
//
// Two files in the data folder hold space for that. The store's *spare room* is its own affair, but
// it only keeps any if it starts with 21 MB free, which a router may not have. So the server keeps
// a *reserve* as well, and lends from it:
//
// 1. `open_store` opens the store on a loan, and then sets the reserve aside.
// 2. `add_rows` and `remove_rows` first try their change as it is. The store draws on its spare
//    room.
// 3. If the disk is still too full, the change runs again on a loan, and the store is rewritten so
//    that the reserve can have the space back.
// 4. `top_up_reserve` replaces what a loan lost. It runs after each change, and saved_bars.stet
//    calls it every minute, once it has tried again to save any bar that all this couldn't.
import error
import io
import semaphore
import server/rules
import server/saved_state
import ./saved_bars { State, database }

const reserve_size = 512 * 1024
const block_size = 4096

// It's enough to write a bar for every channel there is. The rest is kept back, in case another
// program takes what's lent.
const loan_size = 64 * 1024

pub shared type ReserveFile { file: Path }

pub fn ReserveFile.new(folder: Path) -> ReserveFile { ReserveFile { file: "{folder}/reserve" } }
pub fn ReserveFile.path(self) -> Path { @file }

pub shared port Reserve = ReserveFile { path }

// Tasks take turns with the file, or one could take back the space that another is about to use.
pub shared port ReserveTurn = semaphore.Semaphore

// Using the store

pub fn open_store(folder: Path) -> saved_state.OpenStore<State> {
  // After a crash, the store takes no change until it has had room to copy its files.
  store = on_loan(() => database.open_in(folder))
  top_up_reserve()
  store
}

pub fn add_rows(add: fn(edit State)) {
  make_change(() => database.change(rules.no_caller(), (state, tx) => {
    tx.allow_when_full()  // Otherwise the store keeps its spare room for removals.
    add(edit state)
  }))
}

pub fn remove_rows(remove: fn(edit State)) {
  make_change(() => database.change(rules.no_caller(), (state, _) => remove(edit state)))
}

fn make_change(change: fn() fails error.Error) {
  change() catch error.Error { cause: :full, effect: :not_applied, .. } {
    on_loan(() => {
      change()
      rewrite_store()
    })
  }

  // A store that's short of spare room refills it from whatever is free, which may be a loan. That
  // leaves nothing for the reserve to take back until a later change frees the room again.
  top_up_reserve()
}

// The store's files grow with each change until they're rewritten, and would use up the reserve.
fn rewrite_store() {
  database.erase_removed_data() catch e { Log.line("couldn't rewrite the saved bars: {e}") }
}

// Keeping the reserve

// Sets aside what's missing from the reserve, as far as there's room.
pub fn top_up_reserve() {
  // Waiting for a turn only fails if the server is stopping.
  semaphore.with_permit(ReserveTurn, () => resize(grow, create: true)) catch _ {}
}

// Frees some of the reserve, if there is one, while `write` runs.
fn on_loan<R: Any, E>(write: fn() -> R fails E) -> R {
  semaphore.with_permit(ReserveTurn, () => {
    _loan = Loan.new()
    write()
  })
}

// When it's dropped, the reserve takes back what's left, whether or not the write succeeded.
unique type Loan {} cleanup take_back_loan()

fn Loan.new() -> Loan {
  resize(shrink)
  Loan {}
}

fn take_back_loan() { resize(grow) }

// The server does without a reserve if it has to, so a failure is only logged.
fn resize(by: fn(io.File) fails io.Error, create: Bool = false) {
  by(io.open_to_write(Reserve.path(), create, durable: false)) catch e {
    if e.reason is not :missing { Log.line("couldn't resize the disk's reserve: {e}") }
  }
}

// Brings the file to its whole size, or as near as there's room for.
fn grow(file: io.File) {
  size = file.size()
  if size >= reserve_size { return }

  // A router's file system may compress, and then zeros would take up no space.
  for at in size..reserve_size by block_size {
    block = Random.bytes(min(block_size, reserve_size - at))
    file.write_at(at, block) catch io.Error { reason: :full, .. } { break }
  }

  file.sync()
  io.sync_parent(Reserve.path())
}

fn shrink(file: io.File) { file.resize(max(file.size() - loan_size, 0)) }
