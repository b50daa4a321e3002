# Carved by Blown Sand

A cliff of striped rose sandstone, a nozzle and a few rubber shields, drawn in the browser by WebGPU. Grains strike the rock, chip it and ricochet on. The freed rock joins the stream, and then rains into a drift at the cliff's foot.

The page opens on your last work, or else with a mason at work. Left alone, the mason carves three facades in turn, shows each at dusk, and shelves nothing. Press on the rock to take over, or ask for a new cliff.

- **Nozzle.** Press and drag to carve. The jet swings round to blow the way that you pull it. A direct jet takes the pale, brittle bands, and a glancing one takes the soft red ones. A slice in the corner shows the ricochets, and the undercuts that the face hides.
- **Shields.** Lay up to ten of your own, in nine shapes. Move, stretch and turn them, or invert one into a stencil. One that you add or copy is yours: the mason carves around it, and leaves it where it lies. You can move or peel the mason's too, but it lays them afresh when it carries on.
- **Raking light.** Drag the low sun around the carving, and save a picture. Fires burn in the deepest hollows. Sweep first, if the drift hides the doorway.

There's undo and redo, and sound if you switch it on. Without a mouse, tab to the cliff, move with the arrows and hold Space to press. Help lists the other keys.

A press ends when you let go, and also when the page is hidden, the focus leaves or a context menu opens. None of those stops the mason. A finger or a pen that's held still goes on pressing, and opens no menu.

While the mason works, the sliders show its jet and can't be moved. They show yours again when it stops.

    stet run     # serves it at http://127.0.0.1:8080
    stet prove
    stet test --scripts

## Sweeping

"Sweep" is beside "Save a picture". It clears the ground along the cliff's whole width, at once and down to the bare floor, and changes no rock, scar or shield. It's disabled while no sand lies there.

- **The sand goes to the nearer end,** and lies beyond it in a bank that slopes like sand and has that sand's colors. Sand that had spilled past the end already becomes part of the bank.
- **A bank stays below the cliff's foot.** It's full at 13 cells high and 96 wide, and what it has no room for is swept out of the picture. "In the drift" goes on counting all of that sand, so the counters still add up.
- **Only sand that has landed is swept.** The rest falls as it would have, and so does whatever is carved later.
- **A sweep is one step of undo,** and a change to a work. It makes no cliff a work, and the mason's showing lasts as long as it would have. Undoing one stops the mason, as any undo does. The mason never sweeps.

## The shelf

A cliff becomes a **work** when you use the nozzle on it, add or copy a shield, or choose "Keep this cliff", which is under "Ask the mason" and beside "Save a picture". It stays one until you delete it, whatever you undo, and the mason never moves on from it unasked.

- **Saving** is automatic: within two seconds of things coming to rest, every ten seconds meanwhile, and when you turn to another cliff or hide the page. Sand that's in the air is saved in the drift, so a work opens at rest, with the jet off and any mason waiting.
- **The page opens** on the work that you last had in hand, even if you went on to a bare cliff. A tab that's reloaded opens its own. If that work has gone, is damaged or isn't handed over by the browser, the mason starts.
- **The shelf** lists works by their last change, and can open, rename, duplicate, download or delete each. Opening or deleting any of them clears undo and redo.
- **Names** have 1 to 40 characters once they're trimmed, and you may give two works the same one. A work keeps the name that you give it, even before it has been saved. A new work is "Cliff" and the lowest number that's free. So is a copy of one with such a name, if its own is taken, and a copy of "Petra" is "Petra (2)".
- **"Open a file"** always adds a work. A file that's damaged, or that holds a cliff which the rules couldn't have made, is refused.
- **"Can't be read"** marks a stored work that the browser has handed over and that's damaged. It can only be deleted, and hides no other.
- **While the browser refuses,** a listed work keeps its name, picture and buttons. A button that can't do its job says so, and changes nothing. A work that's there but has never been handed over is listed as "An unread work".
- **"Nothing is here yet"** means that the shelf has looked and found nothing. If it's refused anything, or has waited three seconds, it says that it couldn't look, and lists what it knew of, with any unsaved work. It tries again every three seconds while it's open.
- **If saving fails,** the page says "Not saved", and tries again every three seconds. The tab holds on to every unsaved work, even after you turn to another, and you can still open or download it. Opening a work asks first, and so does leaving the page.
- **If another tab has changed or deleted** the work that you're changing, yours is saved as a separate one, which is named as a copy is.
- **A change** is one to a work's rock, scars, sand, shields or unfinished design. Nothing else splits a work or moves it up the shelf: not renaming, and not choosing shields or jets that miss, in any order or number, undone or not.

## Windows

In any window of at least 320 by 300, the picture is at least 150 pixels high and shows the whole cliff. Every control is in reach, "Not saved" shows, and no panel covers another or the cliff.

The caption, the slice and the counters lie over the picture's corners only where the window is wide or tall enough. At most they graze the cliff's edge, as they do at 1280 by 800. Elsewhere they stand beside the picture. Under 540 pixels wide and 500 high, they and the hints give way, but for one line with the title or "Not saved".

## Limits

- **The shelf is this browser's.** Clearing the site's data empties it, and a browser may empty it by itself, as when the disk is short. So download what you'd hate to lose. A Treasury takes 0.9 MB.
- **A file is checked for its state, and not its history.** Its rock, scars, sand, shields and design each have to be possible, but a hollow that no grain could have reached would pass.
- **A work that another tab has deleted stays in hand,** and is saved again only once it's changed.
- **The page can only avoid the names that it has read.** A new work is saved even while the browser withholds another, and so may get that one's name.
- **Undo reaches back ten steps.** A cliff that isn't a work is gone for good ten steps after it's given up.
- **The mason's spell of work is one step of undo,** however much it carves. A jet that misses is a step too, and clears redo.
- **Backspace peels the top shield** whichever tool is in hand, even in raking light, where shields can't be seen.
- **A shield protects only while it lies there.** Peeling one within a quarter of a second of a stroke can cost hundreds of the bits that it covered.
- **Freed rock is slow, so it chips little.** It follows the same rule as grit, and frees under one bit in a hundred.
- **A narrow window doesn't show the banks,** since they lie beyond the cliff's ends, and a phone shows little more than the cliff.
- **A blow's angle is measured from the smoothed surface.** About one blow in ten comes from a grain that's already leaving that surface, and slows it without turning it, though these do only 2% of the harm. A flat sheet that's one or two bits thick takes every blow as head on.
- **The picture is flat, and the rock has depth,** as Choices says.

## The rules

These are proved.

**Rock and sand**

- Every bit that has left the cliff is exactly one loose grain, in the air or in the drift. The drift includes the banks and what's been swept out of the picture. The nozzle's own grit isn't rock, and isn't counted.
- While a shield covers the center of a cell, no rock behind that cell is chipped or scarred, however a grain gets there. Once the shield has gone, a grain that's still flying can chip it.
- Only undo, redo, a new cliff and opening a work can put rock back. Nothing else that you do touches the rock, except by blowing at it, and nor does the mason. As time passes no rock grows back, no scar heals, no band moves, and the last layer is never holed.
- The cliff takes each blow that a flying grain strikes, whether of grit or of rock, and no other blow.
- A blow harms only the bit that it lands on, by an amount that its speed, its angle and that bit's band decide. Unless it's shielded or in the last layer, the bit comes free just when that harm adds up to the rock's toughness.
- A faster blow is never gentler, and a slow one does nothing. Brittle rock suffers most head on, and soft rock at a glance of 25°.

**Sweeping**

- You can sweep just when sand lies in front of the cliff. A sweep leaves none there, and no pile as high as the cliff's foot.
- Each half of the ground keeps all of its own sand, unless its bank is full. How much a full bank holds is only tested.
- A sweep changes no rock, scar or shield, and no grain in the air. It doesn't make a cliff a work, stop the mason, or change the time left for a showing.
- While a cliff stands, neither time nor the mason takes a grain from any pile.

**Shields, the mason and undo**

- Adding or copying a shield gives you one more of your own, unless you have ten, however many the mason has. Dragging one never changes how many are yours.
- Working the nozzle or the sun never moves a shield, and nor does a click, which can only change their order. Only the mason moves one unasked, and a mason that you've stopped stays stopped until you ask it back.
- While a cliff stands, the mason never moves, changes or peels a shield of yours, and never chips or scars the rock behind it. A new cliff has no shields.
- A new cliff comes unasked only when the mason has finished showing one, and never if that one is a work.
- Time never changes what undo and redo hold, however many cliffs the mason gets through. Nor does anything you do that leaves the jet and the mason idle and the shields as they were. The exceptions are a new cliff, a sweep that finds sand, undo and redo themselves, and opening or deleting a work.

**Works and saving**

- A cliff becomes a work just when you use the nozzle on it, add or copy a shield, or keep it. Nothing that you do to the cliff, or undo, stops it from being one. Keeping doesn't stop the mason.
- Any change to the rock, the drift or the shields of the work in hand marks it as unsaved. The exception is a press that chooses a shield, which moves none.
- Before another cliff takes its place, a work that's marked as unsaved is handed over for saving. No other cliff is. That it then reaches the browser's storage is only tested.
- A carving that's packed for saving has every bit and scar, and one grain in the drift for each bit carved. That it has the right bands, shields, sand colors and unfinished design is only tested.
- A packed carving reads back the same from its file, as long as it's under 4 MB.
- A carving that's accepted, from storage or a file, opens with just the bands, bits, scars, drift, colors, shields and unfinished design that it holds. The jet is off, and the mason is idle.
- A carving is accepted only if it has no rock that a new cliff lacks, no hole in the last layer, one grain for each missing bit, and at most ten shields of yours. That every true carving is accepted is only tested.
- A save writes only after finding that the stored carving is the one that the tab started from, or that there's none if the work is new. A rename leaves the carving as it found it.
- The store calls a work damaged only after the browser has handed over its bytes, and gone only when the browser says so. Asking the browser, judging those bytes, and what the shelf then shows are only tested.
- A name that the page picks isn't on the list of those in use. Making that list is only tested, and so is keeping a name that you gave.

The proofs cover the only ways that the page has to change a cliff, which are a workshop's `obey`, `step`, `open` and `draft`, and also the store's `read`, `save` and `rename`, and its reading of a label. The rules on adding a shield, on each half's sand, on packing and reading a carving, and on names are proved of the functions that do those jobs. It's only tested that the page hands those the right things, and uses their answers. These are only tested too:

- **How grains fly,** which includes finding the bit that's hit, and measuring the blow's speed and angle. Every bounce loses energy, rubber stops a flying grain from either side, a spent one trickles out even from behind it, freed rock flies on and chips a little more, grit blows away, and ricochets hollow out rock that no direct hit reaches.
- **How the nozzle turns.** From any heading, a straight pull of 60 cells brings it within 30°, and a move of two cells turns it by 15° at most.
- **Which places a shield covers,** for each of the nine shapes, and how a hand moves it.
- **Which band lies where,** and the outline of a new cliff.
- **What undo and redo bring back.** Drawn runs of orders are compared with a plain model, which keeps the rock, the sand, the shields, whose each is, and which cliff it is. A stroke, a drag or a sweep is one step, and choosing a shield is none.
- **Where sand settles,** and its color. That includes a bank's slopes and colors, and that one which gets no more sand stays as it was.
- **What the mason carves,** and when it has finished. Alone, it carves each facade the same to the last bit. It passes over what a person's shields cover, and takes no stencil of theirs as a place to carve.
- **The shelf:** when a save is due, whether a draft is a change, which stored work a cliff is and which carving it started from, retries, separate works, the order, the lowest free number, and that deleting asks first. Checksums catch damage, and 23 kinds of forgery are refused. A file may only have sand that's been swept away if it has a full bank.
- **A browser that fails.** Drawn runs mix every button with storage that's full, withholds its files or refuses everything. test/failing_browser.mjs has a real Chromium's database and files fail, and stops another tab in the middle of a save.
- **The page:** that the controls and the keys give the right orders, that an interruption ends a press, that the browser asks before unsaved work is left, that the carving outlasts the loss of the GPU, that the rules under Windows hold at 169 sizes, and that the picture shows each kind of thing where it belongs.

Whatever is read from storage or a file is checked each time. No other rule depends on a check at run time. An index or a range that isn't proved is checked there, as in any Stet program.

A lock keeps one tab from writing between another's reading and its writing. A test's tabs take turns, so two saves that race for it have only been checked by hand, in Chromium.

The picture has only been seen on a GPU that's drawn in software, and nobody has listened to the sound.

## Choices

The cliff is seen face on and drawn flat, but each of its cells has 32 bits of rock behind it, so that it can be undercut and can cast shadows. Only a blow removes rock, so a piece that's cut free on every side stays where it is until it's blown away.

Sweep stands to the left of "Save a picture", so that "Keep this cliff" is still beside that too.

The page uses Stet's look, tabs, menus, dialog, toasts, relative time, uploads' file button, shortcuts, icons and undo. It leaves out extra/zoomable, since a drag has to carve and not pan, and tooltips, since the hints are always in view. The shelf is a list of pictures in one fixed order, so it's no extra/data_table. It keeps files and not `storage.records`, where the later of two tabs' saves would win.

## The code

It's in site/src. Start with rules/quarry.stet, which steps the rock and the sand, and keeps the first two rules. The rest of rules/ is the world itself, mason/ has the mason and its designs, and picture/ has the shaders, from scene.stet down. workshop.stet turns a person's orders into changes and keeps the rules about them, session.stet runs it, hand.stet gives the orders of the pointer and the keys, and app.stet is the page. In shelf/, carving.stet is what's kept, work.stet is its file, disk.stet is the browser's storage, store.stet keeps works in it, keeper.stet does the saving, and shelf.stet is what a person sees.
