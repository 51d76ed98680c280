// Disk space that's set aside in a file, for saving bars once other files have filled the disk. The
// store only keeps a reserve of its own if it starts with 21 MB free, which a router may not have.
import io
import semaphore

const reserve_size = 512 * 1024
const block_size = 4096

// It's enough to write a bar for every channel there is. The rest is kept back, in case another
// program takes what's lent.
const loan_size = 64 * 1024

pub shared type ReserveFile { file: Path }

pub fn ReserveFile.new(folder: Path) -> ReserveFile { ReserveFile { file: "{folder}/reserve" } }
pub fn ReserveFile.path(self) -> Path { @file }

pub shared port Reserve = ReserveFile { path }

// Tasks take turns with the file, or one could take back the space that another is about to use.
pub shared port ReserveTurn = semaphore.Semaphore

// Brings the file to its whole size, or as near as there's room for.
fn grow(file: io.File) {
  size = file.size()
  if size >= reserve_size { return }

  // A router's file system may compress, and then zeros would take up no space.
  for at in size..reserve_size by block_size {
    block = Random.bytes(min(block_size, reserve_size - at))
    file.write_at(at, block) catch io.Error { reason: :full, .. } { break }
  }

  file.sync()
  io.sync_parent(Reserve.path())
}

fn shrink(file: io.File) { file.resize(max(file.size() - loan_size, 0)) }

// The server does without a reserve if it has to, so a failure is only logged.
fn resize(by: fn(io.File) fails io.Error, create: Bool = false) {
  by(io.open_to_write(Reserve.path(), create, durable: false)) catch e {
    if e.reason is not :missing { Log.line("couldn't resize the disk's reserve: {e}") }
  }
}

// Sets aside what's missing from the reserve, as far as there's room.
pub fn top_up() {
  // Waiting for a turn only fails if the server is stopping.
  semaphore.with_permit(ReserveTurn, () => resize(grow, create: true)) catch _ {}
}

// Frees some of the reserve, if there is one, while `write` runs. Then it takes back what's left.
pub fn lend<R: Any, E>(write: fn() -> R fails E) -> R {
  semaphore.with_permit(ReserveTurn, () => {
    resize(shrink)
    written = write() catch e {
      resize(grow)
      fail e
    }

    resize(grow)
    written
  })
}
