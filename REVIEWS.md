# Reviews

The three bugs below have since been fixed, and so have the works that looked damaged and the window with no picture. README.md gives most of the other points as limits.

## 2027-01-08, at 98ea77b

I found two small bugs, and neither loses a carving. Places are in cells from the slab's top left.

### Bugs

**1. Choosing a shield, and then a jet that misses, counts as a change to a work.**

- **Input.** On a new cliff, add a disc, drag it to (100, 120), add an urn, and let that save. Open a second tab on the work. In the first, carve at (280, 150) and let it save. In the second, choose "Shields" and click the disc without moving it. Then take the nozzle, and blow at the sky, at (-60, 150).
- **Right answer.** The second tab saves nothing, and the shelf has one work. README.md says that neither choosing a shield nor a jet that misses splits a work or moves it up the shelf. Either one alone does leave the shelf as it was.
- **What it did.** With 0 bits carved, the second tab says "This work was changed or deleted elsewhere, so yours was saved as a separate work, “Cliff 2”", and the shelf has two. With one tab, the same click and miss on the older of two works moves it to the top of the shelf.

**2. A work that has never been saved doesn't keep the name that it's given, if another has it.**

- **Input.** Carve a cliff, and rename it "Petra". Choose "New cliff", let the browser's storage fill up, and carve. On the shelf, rename the new work, which is marked "Not saved", to "Petra".
- **Right answer.** There are two works called "Petra", since README.md says that you may give two the same name.
- **What it did.** It's listed as "Petra (2)", with no message, and is still called that once there's room.

### For the owner to decide

Each of these follows a rule that's written down, but could cost someone a carving.

- **One undo can take back the mason's whole facade, and that's saved.** Stop the mason a second in, add a disc, and carry on to the end. Undo takes the work from 370,256 bits carved to 876. Redo has the only copy, and a jet that misses clears that, as does a reload.
- **Ten jets that miss put a stroke beyond undo,** on a work too. So a miss is no change for the shelf, but is a step for undo.
- **A work that another tab has deleted still looks safe in this one.** It stays in hand with no notice and no "Keep this cliff", though the shelf is empty. It's only saved again once it's changed.
- **Peeling a shield in mid-stroke** cost 929 bits, where none had been carved. This limit is settled already.

### What I tried, and found sound

- **The rules,** with 24 random runs of 160 turns each: strokes of every kind, shields, sweeps, the mason, undo and redo. After every turn the counters added up, and the carving was packed, accepted and came back the same. No grain stayed in the air for more than seven seconds.
- **Sweeping,** in Chromium in real time: with sand in the air, twice at once, undone and redone by buttons and by keys, and on a whole Treasury, which I then saved as a picture and reloaded. The longest frame around that sweep took 74 ms, with drawing off.
- **The shelf:** two tabs that carve one work at once, 154 works (listed in under a second), and names with markup, emoji and 40 characters. A file that's cut short, doubled, padded to 50 MB or has one bit changed is refused with a message. A name that's only a zero-width space is accepted.
- **The page:** letting go outside the picture, shortcuts behind each dialog and from a slider, and all three tools at twelve sizes from 320 by 568 to 1920 by 1080.

I had no real GPU or phone, and didn't listen to the sound.

## 2027-01-08, a second review, at ab514b1

I looked where the review above didn't: at a browser that misbehaves, at touch and sound, and at the largest carvings. I found one more bug, which loses no carving. The code hasn't changed, so the two above are still open.

### Bug

**3. A shelf that can't be listed says that it's empty.**

- **Input.** Save two works. In one tab, carve, and have the browser freeze that tab in the middle of its save, as a phone may do to one in the background. In Chromium I sent `Page.setWebLifecycleState` with `frozen` once `navigator.locks.query()` showed a lock held. Open a new tab, which opens on "Cliff 2", and choose "Shelf".
- **Right answer.** It lists the two works, or says that it couldn't look. Only deleting takes a work off the shelf, and someone who's told that theirs have gone has no reason to try again, or to spare the site's data.
- **What it did.** After eight seconds of "Looking…", it said "Nothing is here yet. Carve a cliff, lay a shield on it, or ask the mason to keep it." There was no warning, and no work could be opened or downloaded, not even the one in hand. Both came back when the first tab woke.
- **Another way in.** Reload, make `IDBDatabase.prototype.transaction` throw, as if the connection to storage were lost, and choose "Shelf". It says the same.

### For the owner to decide

- **A passing fault in storage makes sound works look damaged, and offers only to delete them.** In a tab that had listed three works, I made storage fail as above, opened the shelf, and ended the fault two seconds later. A minute on, all three still said "Can't be read", and "Delete" did destroy one. Closing the shelf and opening it again brings them back, but nothing says so. This follows README.md's rule, and I only saw it with a fault that I put in.
- **The page never asks the browser to keep its storage.** With two works saved, `navigator.storage.persist` hadn't been called, and `persisted()` was false. So a browser may empty the shelf by itself, as when the disk is short. README.md warns only of clearing the site's data.
- **A window that's both short and under 540 pixels wide has little or no picture.** It's 84 pixels high at 412 by 400, and 34 at 360 by 350, which are about half of a phone's screen. At 512 by 300, which is a laptop zoomed to 250%, there's none. The tickets name no size so small.
- **Backspace peels a shield in raking light,** where shields can't be seen, and also from inside an open menu. If it's held, it peels them all. Each is a step of undo.

### What I tried, and found sound

All but the last of these were in Chromium, in real time, and mostly with drawing off.

- **Hurried use:** 1,650 random strokes, undos, designs, shields, opens, duplicates and deletes, at up to 0.7 seconds apart, with writes failing on and off. After every 30, the shelf agreed with the cliff in hand and no work had split. After every 60, a reload gave the same.
- **The browser:** a real quota that's used up and then freed by deleting, site data that's blocked or is cleared in mid-session, going offline, Back, a lost GPU and no WebGPU. A kept Treasury was carved to its end and left standing, for over five minutes in all, and memory didn't grow.
- **The shelf:** closing it while it's looking, renaming while its rows change order, reading a work while another tab rewrites it, downloading names with slashes or in other scripts, and opening and sweeping a file from the build before Sweep.
- **Hands and sound:** two fingers, a canceled touch, a dialog that opens under a held finger, two mouse buttons, and shortcuts when nothing has the focus. The volumes rise with a stroke, and fall to nothing after it.
- **The rules:** the mason finished on 72 different cliffs, most of them already carved or under random shields, and each result was accepted as a carving. So was a cliff stripped of 2,312,707 bits, before and after a sweep.

I had no real GPU or phone, and no browser but Chromium, and didn't listen to the sound.
