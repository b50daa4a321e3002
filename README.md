# Carved by Blown Sand

This is a web page for people who like slow crafts. You face a cliff of striped rose sandstone with a sandblasting nozzle and a few rubber shields, and carve columns and doorways out of it. Grains strike the rock, chip it and ricochet on. The freed rock joins the stream, and then rains into a drift at the cliff's foot. A mason will carve for you if you'd rather watch, and your carvings are kept on a shelf in your browser.

## Carve a first doorway

Run this in the project's folder, and open http://127.0.0.1:8080 in a browser that has WebGPU.

    stet run

1. Choose **New cliff**, which sends the mason away.
2. Choose **Shields**, **Add a shield** and **Arch**. Drag the arch down until it's near the cliff's foot.
3. Choose **Invert**. The arch becomes a stencil, which is a sheet of rubber with an arched hole in it.
4. Choose **Nozzle**. Press inside the hole, and drag up and down all over it for about twenty seconds.
5. When the sand has landed, choose **Shields** and **Peel off**.
6. Choose **Raking light**, and then **Sweep** to clear the sand away. Night falls, and fire glows in the deepest parts of your doorway.

It's now on the **Shelf** as "Cliff 1". To work without a mouse, tab to the cliff, move with the arrows and hold Space to press. **Help** lists the other keys.

## The rules

A rule that's *proved* holds for every input, and `stet prove` checks that. One that's *only tested* has been tried on examples, by `stet test --scripts`, which can take half an hour.

### Rock and sand

The cliff is drawn flat, but each of its cells has 32 bits of rock behind it, so it can be undercut and cast shadows.

These are proved:

- Every bit that has left the cliff is exactly one loose grain, in the air or in the drift. The drift includes all sand that's been swept, even out of the picture. The nozzle's own grit isn't rock, and isn't counted.
- Only undo, redo, a new cliff and opening a work can put rock back. Otherwise you and the mason can only touch it by blowing at it. No rock grows back, no scar heals, no band moves, and the last layer is never holed.
- The cliff takes each blow that a flying grain of grit or rock strikes, and no other.
- A blow harms only the bit that it lands on, by an amount that its speed, its angle and that bit's band decide. Unless it's shielded or in the last layer, the bit comes free just when that harm adds up to the rock's toughness.
- A faster blow is never gentler, and a slow one does nothing. Brittle rock suffers most head on, and soft rock at a glance of 25°.

These are only tested:

- Grains fly, find the bit that they hit, and have their speed and angle measured. Every bounce loses energy, grit blows away, and ricochets hollow out rock that no direct hit reaches.
- A new cliff has its outline and its bands, of which the pale ones are brittle and the red ones soft.
- Sand settles below where it was cut, in its band's color.

### The nozzle and the light

These are only tested:

- The jet swings round to blow the way that you pull it. A straight pull of 60 cells brings it within 30°, and a move of two cells turns it by 15° at most.
- A slice in the corner shows the ricochets, and the undercuts that the face hides.
- A press ends when you let go, the page is hidden, the focus leaves or a context menu opens. None of those stops the mason.
- In raking light you can drag the low sun around and save a picture, and fires burn in the deepest hollows.
- "Save a picture" has "Sweep" on its left and "Keep this cliff" on its right. The last is also under "Ask the mason".
- The controls and the keys give the right orders, and sound is off until you switch it on.
- The picture shows each kind of thing where it belongs, and the carving outlasts the loss of the GPU.

### Sweeping

These are proved:

- You can sweep just when sand lies in front of the cliff. A sweep at once leaves none there, and no pile as high as the cliff's foot.
- Each half of the ground keeps all of its own sand, unless its bank is full.
- A sweep changes no rock, scar or shield, and no grain in the air. It doesn't make a cliff a work, stop the mason, or change the time left for a showing.
- While a cliff stands, neither time nor the mason takes a grain from any pile.

These are only tested:

- The sand lies beyond the nearer end, with any that had spilled there, in a bank that slopes like sand and has that sand's colors.
- A bank is full at 13 cells high and 96 wide, and what it has no room for is swept out of the picture.
- A bank that gets no more sand stays as it was, and later sand falls as it would have on new ground.

### Shields

These are proved:

- While a shield covers the center of a cell, no rock behind that cell is chipped or scarred, however a grain gets there.
- Adding or copying a shield gives you one more of your own, unless you have ten, however many the mason has. Dragging one never changes how many are yours. A new cliff has none.
- Working the nozzle or the sun never moves a shield, and a click can only change their order. Only the mason moves one unasked.

These are only tested:

- There are nine shapes, and each covers the places that it should. You can move, stretch, turn, invert or peel any shield.
- Rubber stops a flying grain from either side, and a spent one trickles out even from behind it.

### The mason

These are proved:

- While a cliff stands, the mason never moves, changes or peels a shield of yours, and never harms the rock behind it.
- A mason that you've stopped stays stopped until you ask it back. Keeping a cliff doesn't stop it.
- A new cliff comes unasked only when the mason has finished showing one, and never if that one is a work.

These are only tested:

- Left alone, the mason carves three facades in turn, each the same to the last bit, and shows each at dusk. Pressing on the rock or undoing stops it.
- It passes over what your shields cover, and takes no stencil of yours as a place to carve. It lays its own shields afresh when it carries on.
- While it works, the sliders show its jet and can't be moved. They show yours again when it stops.

### Undo

These are proved:

- Time never changes what undo and redo hold, however many cliffs the mason gets through.
- Nor does anything you do that leaves the jet and the mason idle and the shields as they were. The exceptions are a new cliff, a sweep that finds sand, undo and redo themselves, and opening or deleting a work.

These are only tested, against a plain model:

- Undo and redo bring back the rock, the sand, the shields, whose each shield is, and which cliff it is.
- A stroke, a drag or a sweep is one step, and choosing a shield is none.

### Works and saving

A *work* is a cliff that you've made your own, and only works are saved.

These are proved:

- A cliff becomes a work just when you use the nozzle on it, add or copy a shield, or choose "Keep this cliff". It stays one until you delete it, whatever you undo.
- Any change to the rock, the drift or the shields of the work in hand marks it as unsaved, except for a press that only chooses a shield.
- A work that's marked as unsaved is handed over for saving before another cliff takes its place. No other cliff is.
- A carving that's packed for saving has every bit and scar, and one grain in the drift for each bit carved, even if that was in the air. It reads back the same from its file, as long as it's under 4 MB.
- A carving is accepted only if it has no rock that a new cliff lacks, no hole in the last layer, one grain for each missing bit, and at most ten shields of yours.
- One that's accepted opens at rest, with just the bands, bits, scars, drift, colors, shields and unfinished design that it holds. The jet is off, and any mason waits.
- A save writes only after finding that the stored carving is the one that the tab started from, or that there's none if the work is new. A rename leaves the carving as it found it.

These are only tested:

- A work reaches the browser's storage within two seconds of things coming to rest, every ten seconds meanwhile, and when you turn to another cliff or hide the page.
- It's packed with the right bands, shields, sand colors and unfinished design, and every true carving is accepted.
- Checksums catch damage. A file's rock, scars, sand, shields and design each have to be possible, which 23 kinds of forgery try, and it may only have sand that's been swept away if it has a full bank.
- A *change* is one to a work's rock, scars, sand, shields or unfinished design, so a sweep is one. Nothing else splits a work or moves it up the shelf: not renaming, and not choosing shields or jets that miss, in any order or number, undone or not.
- If another tab has changed or deleted the work that you're changing, yours *splits* off, and is saved as a separate work that's named as a copy is.
- If saving fails, the page says "Not saved", and tries again every three seconds. The tab holds on to every unsaved work, even after you turn to another, and you can still open or download it. Opening a work asks first, and so does leaving the page.
- The page opens on the work that you last had in hand, even if you went on to a bare cliff, and a tab that's reloaded opens its own. If there's none, or it has gone, is damaged or isn't handed over by the browser, the mason starts.

### The shelf

These are proved:

- The store calls a work damaged only after the browser has handed over its bytes, and gone only when the browser says so.
- A name that the page picks isn't on its list of those in use.

These are only tested:

- The shelf lists works by their last change, and can open, rename, duplicate, download or delete each. Deleting asks first, and opening or deleting clears undo and redo.
- A name has 1 to 40 characters once it's trimmed. A work keeps the one that you give it, even before it has been saved, and even if another work has it.
- A new work is "Cliff" and the lowest number that's free. So is a copy of one with such a name, if its own is taken, and a copy of "Petra" is "Petra (2)".
- "Open a file" always adds a work, unless the file is damaged or its carving isn't accepted.
- A damaged work is marked "Can't be read". It can only be deleted, and hides no other.
- While the browser refuses, a listed work keeps its name, picture and buttons, and a button that can't do its job says so and changes nothing. A work that has never been handed over is listed as "An unread work".
- "Nothing is here yet" means that the shelf has looked and found nothing. If it's refused anything, or has waited three seconds, it says that it couldn't look, and lists what it knew of, with any unsaved work. It tries again every three seconds while it's open.

### Windows

These are only tested, in windows of 169 sizes:

- In any window of at least 320 by 300, the picture is at least 150 pixels high and shows the whole cliff. Every control is in reach, "Not saved" shows, and no panel covers another or the cliff.
- The caption, the slice and the counters lie over the picture's corners only where the window is wide or tall enough. At most they graze the cliff's edge, as they do at 1280 by 800. Elsewhere they stand beside the picture.
- Under 540 pixels wide and 500 high, they and the hints give way, but for one line with the title or "Not saved".

### How far the checks reach

The proofs cover the only ways that the page has to change a cliff, which are a workshop's `obey`, `step`, `open` and `draft`. They also cover the store's `read`, `save` and `rename`, and its reading of a label. The rules on adding a shield, on each half's sand, on packing and reading a carving, and on names are proved of the functions that do those jobs. It's only tested that the page hands all of those the right things, such as the names in use and the carving that a tab started from, and uses their answers.

Whatever is read from storage or a file is checked each time, and no other rule depends on a check at run time. An index or a range that isn't proved is checked there, as in any Stet program.

A few things are neither proved nor tested. A finger or a pen that's held still goes on pressing, and opens no menu. A lock keeps one tab from writing between another's reading and its writing, but a test's tabs take turns, so a race for it has only been checked by hand, in Chromium. The picture has only been seen on a GPU that's drawn in software, and nobody has listened to the sound.

## Limits

- The shelf is this browser's. Clearing the site's data empties it, and a browser may empty it by itself, as when the disk is short. So download what you'd hate to lose. A Treasury takes 0.9 MB.
- A file is checked for its state, and not its history, so a hollow that no grain could have reached would pass.
- A work that another tab has deleted stays in hand, and is saved again only once it's changed.
- The page can only avoid the names that it has read. A new work is saved even while the browser withholds another, and so may get that one's name.
- Undo reaches back ten steps, so a cliff that isn't a work is gone for good ten steps after it's given up.
- The mason's spell of work is one step of undo, however much it carves. A jet that misses is a step too, and clears redo.
- Backspace peels the top shield whichever tool is in hand, even in raking light, where shields can't be seen.
- A shield protects only while it lies there. Peeling one within a quarter of a second of a stroke can cost hundreds of the bits that it covered.
- Only a blow removes rock, so a piece that's cut free on every side stays where it is until it's blown away.
- Freed rock is slow, so it frees under one bit in a hundred.
- A blow's angle is measured from the smoothed surface. About one blow in ten comes from a grain that's already leaving that surface, and slows it without turning it, though these do only 2% of the harm. A flat sheet that's one or two bits thick takes every blow as head on.
- A narrow window doesn't show the banks, since they lie beyond the cliff's ends.

## The code

It's in site/src, and site/style.css has the five layouts. Start with rules/quarry.stet.

| Where | What's there |
|-|-|
| rules/ | The world itself. A `Quarry` is a cliff with its sand and its shields. |
| mason/ | The mason and its designs. |
| workshop/ | workshop.stet turns a person's orders into changes, and promises.stet has its claims, under the headings above. A `Site` is a quarry with its mason, a `Snapshot` is a site and which cliff it is, and a *draft* is a snapshot that's left for saving. |
| picture/ | The shaders, from scene.stet down. A `Relief` is the cliff's surface as it's drawn. |
| shelf/: carving, work | A `Carving` is what's kept of a site, and a `Work` is that with a label, as in its file. |
| shelf/: disk, store | The browser's files, and the reading and writing of works in them. |
| shelf/: tie, ties | Which work each cliff is, and whether it's saved. |
| shelf/: keeper, pace, packing | Saving drafts, when that's due, and the part that a worker does. |
| shelf/: catalog, listing, lookout | What's known of each stored work, how it's listed, and the open shelf's looking. |
| shelf/: opener, chores, shelf | Opening works; renaming, duplicating and deleting them; and what a person sees. |
| The top | app.stet is the page, session.stet runs the workshop, hand.stet gives the orders of the pointer and the keys, and bench.stet has the buttons. |
| helpers/ | What the page's tests share: opening it, working it, looking at it and using its shelf. |

Tests lie beside the code that they try, and workshop/ has a file each for the mason, undo, saving and sweeping. shelf/trouble.tests makes storage fail, and test/failing_browser.mjs does so in a real Chromium, where it also stops a tab in the middle of a save.

The page uses Stet's look, tabs, menus, dialog, toasts, relative time, uploads' file button, shortcuts, icons and undo. It leaves out extra/zoomable, since a drag has to carve and not pan, and tooltips, since the hints are always in view. The shelf is a list of pictures in one fixed order, so it's no extra/data_table. It keeps files and not `storage.records`, where the later of two tabs' saves would win.
