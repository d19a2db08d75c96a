// Reads and writes the settings in the page's address.
//
// Don't import Stet's router. It stops the page from opening if the address has a user name in it.
import page { Nav }
import ../rules/link { link_to, read_link }
import ../rules/setup { Setup }

// Browsers limit how often the address may change. After this many quick changes, it's written
// only twice a second.
const most_quick_writes = 40

var recent_writes = 0

pub fn read_address() -> Setup { read_link(Window.address()) }

// A write that's waiting for its turn gives way to a newer one.
pub action write_address(setup: Setup) {
  restart if running

  await until @recent_writes < most_quick_writes
  @recent_writes += 1
  Nav.replace(link_to(setup))
}

task forget_writes {
  run while @recent_writes > 0

  loop {
    await sleep(500ms)
    @recent_writes -= 1
  }
}

// Waits for Back or Forward, and gives the settings of the step that it comes to. The page makes no
// such steps, but a `#` that's typed into the address does.
pub fn next_step() -> Setup {
  await Window.wait_for(["popstate"])
  write_address.stop()
  read_address()
}
