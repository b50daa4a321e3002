// The words that lie over the picture.
import ./hand
import ./session
import ./shelf/keeper

pub view Caption() {
  <header class="caption">
    <h1>"Carved by Blown Sand"</h1>
    if keeper.is_failing { <strong class="not-saved" role="alert">"Not saved"</strong> }
    <p role="status">
      match (session.status.mason, session.status.tool) {
        (
          :working(design, doing),
          _,
        ) => "{design.title}: the mason is {doing}. Press on the rock to take over."
        (_, :nozzle) => "Press and drag to carve. The jet blows the way that you pull it."
        (_, :shields) => "Rock under rubber is never chipped. Invert a shield to make a stencil."
        (_, :light) => "The day's work is done."
      }
    </p>
    if hand.marker is not none { <p>"Arrows move the dot. Hold Space to press."</p> }
  </header>
}

pub view Ledger() {
  <dl class="ledger">
    <div><dt>"Bits carved"</dt><dd>{session.tally.carved.with_commas()}</dd></div>
    <div><dt>"In the air"</dt><dd>{session.tally.airborne.with_commas()}</dd></div>
    <div><dt>"In the drift"</dt><dd>{session.tally.settled.with_commas()}</dd></div>
  </dl>
}
