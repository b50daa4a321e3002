// Runs the workshop 60 times a second, and draws it on each frame.
import browser
import gpu
import graphics
import router
import runs
import ./hand
import ./picture/scene
import ./rules/flight { step_seconds }
import ./rules/quarry { Tally }
import ./shelf/keeper
import ./shelf/opener
import ./shelf/pace { Pace }
import ./workshop/workshop { Order, Status, Workshop }

pub var has_gpu: Bool? = none
pub var status = Status {}
pub var tally = Tally {}
var screen: HTMLCanvasElement? = none
var inset: HTMLCanvasElement? = none

// The workshop is too large and too busy to be a var, so the page leaves its orders here.
var orders: List<Order> = []

pub fn give(order: Order) { @orders.push(order) }

pub fn draw_on(canvas: HTMLCanvasElement) { @screen = canvas }

pub fn draw_section_on(canvas: HTMLCanvasElement) { @inset = canvas }

pub action save_picture() {
  skip if running

  canvas = @screen else return
  picture = (await canvas.blob("image/png")) else return
  Files.download(File([picture], "carving.png"))
}

task guard_the_work {
  run while @status.needs_a_draft or keeper.is_behind

  await router.ask_before_leaving("Leave, and lose what isn't saved?")
}

// A browser may take its GPU away, as after a long sleep, and then have none for a while.
task find_gpu {
  loop {
    @has_gpu = await gpu.start()
    if @has_gpu == true {
      await gpu.lost()
      @has_gpu = none
    }

    await sleep(2s)
  }
}

// Gives none as the page is hidden or shown. A hidden page has no frames, and may never have
// another.
fn next_frame() -> F64? {
  await runs.race(
    () => some(await Window.next_frame()),
    () => {
      await Window.wait_for(["visibilitychange"])
      none
    },
  )
}

// Nothing that matters is kept on the GPU, so this waits out its loss and the carving is unharmed.
task play {
  var shop = Workshop(1), pace = Pace()
  await opener.reopen()

  // Until now there was no cliff to give orders for.
  @orders.retain(order => order is :set_jet(_))
  var last_frame = await Window.next_frame(), unspent = step_seconds / 4
  var last_tally = last_frame
  loop {
    frame = await next_frame()
    for order in replace(edit @orders, []) { shop.obey(order) }
    is_due = frame is not some(time) or pace.is_due(shop.undrafted_touches(), time)
    opener.attend(edit shop)
    keeper.attend(edit shop, is_due)
    if shop.status() != @status { @status = shop.status() }
    now = frame else continue

    // A hidden tab gets no frames, and a slow machine few, so the gap is limited.
    elapsed = min(F32(now - last_frame) / 1000, 3 * step_seconds)
    last_frame = now
    if @has_gpu != true { continue }

    unspent += elapsed
    while unspent >= step_seconds {
      shop.step()
      unspent -= step_seconds
    }

    if now - last_tally >= 200.0 { (@tally, last_tally) = (shop.quarry.tally(), now) }
    if @screen is some(canvas) and @inset is some(section) {
      graphics.resize_to_display(canvas, most_pixels: 2_500_000)
      graphics.resize_to_display(section)
      scene.draw(shop, hand.marker, canvas, section, elapsed)
    }
  }
}
