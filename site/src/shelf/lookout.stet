// Looks through the browser's storage for as long as the shelf is open.
import storage
import ./catalog
import ./disk
import ./keeper

// How the last look went.
pub type Look = unfinished | failed | whole

const patience = 3s

pub helper keep_looking() {
  pub var look = Look.unfinished
  var is_looking = false
  live other_tabs = storage.watch(disk.folder, on.outside_change: take_stock.restart())

  task take_stock {
    while not await look_once() {
      @look = :failed
      await sleep(keeper.retry_pause)
    }

    @look = :whole
    read_through.restart()
  }

  fn look_once() -> Bool {
    @is_looking = true
    lose_patience.restart()
    if @look == :unfinished { await keeper.catch_up() }
    is_whole = await catalog.look_again()
    @is_looking = false
    is_whole
  }

  // A slow look is said to have failed, so that the shelf lists what it knows of. The look goes on
  // meanwhile, since it may only be waiting for another tab to finish a save.
  task lose_patience {
    run while @is_looking

    await sleep(patience)
    keeper.own_up()
    @look = :failed
  }

  // A label can be whole when the rest isn't, so each work is then read right through.
  task read_through {
    run while @look != :unfinished

    for id in catalog.entries.map(entry => entry.id) {
      _ = await catalog.fetch(id) catch _ { continue }
    }
  }
}
