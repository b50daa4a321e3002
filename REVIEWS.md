# Reviews

## 2027-01-08, at 98ea77b

I found two small bugs, and neither loses a carving. Places are in cells from the slab's top left.

### Bugs

**1. Choosing a shield, and then a jet that misses, counts as a change to a work.**

- **Input.** On a new cliff, add a disc, drag it to (100, 120), add an urn, and let that save. Open a second tab on the work. In the first, carve at (280, 150) and let it save. In the second, choose "Shields" and click the disc without moving it. Then take the nozzle, and blow at the sky, at (-60, 150).
- **Right answer.** The second tab saves nothing, and the shelf has one work. README.md says that neither choosing a shield nor a jet that misses splits a work or moves it up the shelf. Either one alone does leave the shelf as it was.
- **What it did.** With 0 bits carved, the second tab says "This work was changed or deleted elsewhere, so yours was saved as a separate work, “Cliff 2”", and the shelf has two. With one tab, the same click and miss on the older of two works moves it to the top of the shelf.

**2. A work that has never been saved doesn't keep the name that it's given, if another has it.**

- **Input.** Carve a cliff, and rename it "Petra". Choose "New cliff", let the browser's storage fill up, and carve. On the shelf, rename the new work, which is marked "Not saved", to "Petra".
- **Right answer.** There are two works called "Petra", since README.md says that you may give two the same name.
- **What it did.** It's listed as "Petra (2)", with no message, and is still called that once there's room.

### For the owner to decide

Each of these follows a rule that's written down, but could cost someone a carving.

- **One undo can take back the mason's whole facade, and that's saved.** Stop the mason a second in, add a disc, and carry on to the end. Undo takes the work from 370,256 bits carved to 876. Redo has the only copy, and a jet that misses clears that, as does a reload.
- **Ten jets that miss put a stroke beyond undo,** on a work too. So a miss is no change for the shelf, but is a step for undo.
- **A work that another tab has deleted still looks safe in this one.** It stays in hand with no notice and no "Keep this cliff", though the shelf is empty. It's only saved again once it's changed.
- **Peeling a shield in mid-stroke** cost 929 bits, where none had been carved. This limit is settled already.

### What I tried, and found sound

- **The rules,** with 24 random runs of 160 turns each: strokes of every kind, shields, sweeps, the mason, undo and redo. After every turn the counters added up, and the carving was packed, accepted and came back the same. No grain stayed in the air for more than seven seconds.
- **Sweeping,** in Chromium in real time: with sand in the air, twice at once, undone and redone by buttons and by keys, and on a whole Treasury, which I then saved as a picture and reloaded. The longest frame around that sweep took 74 ms, with drawing off.
- **The shelf:** two tabs that carve one work at once, 154 works (listed in under a second), and names with markup, emoji and 40 characters. A file that's cut short, doubled, padded to 50 MB or has one bit changed is refused with a message. A name that's only a zero-width space is accepted.
- **The page:** letting go outside the picture, shortcuts behind each dialog and from a slider, and all three tools at twelve sizes from 320 by 568 to 1920 by 1080.

I had no real GPU or phone, and didn't listen to the sound.
