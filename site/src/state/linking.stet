// The usual child's settings, which are kept in the address. She waits here, just as she was left,
// while the shop is open.
//
// Don't import Stet's router. It stops the page from opening if the address has a user name in it.
import page { Nav }
import ../rules/link { link_to, read_link }
import ../rules/setup { Setup }

// Browsers limit how often the address may change. After this many quick changes, it's written
// only twice a second.
const most_quick_writes = 40

pub var usual = read_link(Window.address())
var recent_writes = 0

// Until a setting changes, the address stays as it was opened.
pub fn set_usual(setup: Setup) {
  if setup == @usual { return }
  @usual = setup
  write_address()
}

action write_address() {
  skip if running

  await until @recent_writes < most_quick_writes
  @recent_writes += 1
  Nav.replace(link_to(@usual))
}

task forget_writes {
  run while @recent_writes > 0

  loop {
    await sleep(500ms)
    @recent_writes -= 1
  }
}

// A `#` that's typed into the address makes a step for Back, and each step has its own settings.
task follow_history {
  loop {
    await Window.wait_for(["popstate"])
    write_address.stop()
    @usual = read_link(Window.address())
  }
}
