// The bench of tools below the picture.
import icons { Icon }
import widgets/menus
import widgets/tabs
import ./arranging { most_shields }
import ./help
import ./hiss
import ./mason/designs { Design }
import ./rules/nozzle { Jet }
import ./rules/shapes { Shape }
import ./session { give }
import ./shelf/keeper
import ./shelf/shelf { ShelfButton }
import ./workshop/workshop { Tool }

var jet = Jet {}

task follow_sliders {
  restart on @jet

  give(:set_jet(@jet))
}

pub view Bench() {
  <footer class="bench">
    <tabs.Tabs
      id="tools"
      aria-label="Tools"
      items={Tool.all}
      selected={session.status.tool}
      on.select={give(:pick(value))}
    >
      view label(tool) { {tool.label} }
    </tabs.Tabs>
    <div class="row actions">
      <HistoryButtons/>
      <MasonMenu/>
      <button class="ghost" on.click={give(:new_cliff)}>"New cliff"</button>
      <ShelfButton/>
      <help.Help/>
      <hiss.SoundButton/>
    </div>
    <tabs.Panel id="tools" class="row">
      match session.status.tool {
        :nozzle => <NozzleTools/>
        :shields => <ShieldTools
          count={session.status.shield_count}
          own_count={session.status.own_shield_count}
        />
        :light => <LightTools/>
      }
    </tabs.Panel>
  </footer>
}

view HistoryButtons() {
  <button
    class="ghost icon"
    aria-label="Undo"
    title="Undo"
    disabled={not session.status.can_undo}
    on.click={give(:undo)}
  >
    <Icon name={icons.undo_2}/>
  </button>
  <button
    class="ghost icon"
    aria-label="Redo"
    title="Redo"
    disabled={not session.status.can_redo}
    on.click={give(:redo)}
  >
    <Icon name={icons.redo_2}/>
  </button>
}

view MasonMenu() {
  <menus.Menu class="ghost">
    view label() { "Ask the mason" }
    if session.status.mason is :waiting(design) {
      <menus.MenuItem on.click={give(:recall_mason)}>"Carry on with {design.title}"</menus.MenuItem>
    }
    if not session.status.is_work {
      <menus.MenuItem on.click={keeper.keep_this_cliff()}>"Keep this cliff"</menus.MenuItem>
    }
    for design in Design.all {
      <menus.MenuItem on.click={give(:commission(design))}>"Start {design.title}"</menus.MenuItem>
    }
  </menus.Menu>
}

table advice_on(tilt: Int) -> Str {
  0..=45  => "A glancing jet gouges the soft red bands."
  46..=69 => "This angle cuts both kinds of band about evenly."
  else    => "A direct jet shatters the pale, brittle bands."
}

// While the mason works, these show its jet, and the person's own is kept as they left it.
view NozzleTools() {
  live shown = session.status.masons_jet else @jet
  live is_masons = session.status.masons_jet is not none

  <label>
    "Pressure {@shown.pressure}%"
    <input
      type="range"
      aria-label="Pressure"
      min="10"
      max="100"
      disabled={@is_masons}
      value={@shown.pressure}
      on.input={@jet.pressure = value}
    />
  </label>
  <label>
    "Width {@shown.spread * 2}"
    <input
      type="range"
      aria-label="Width"
      min="2"
      max="20"
      disabled={@is_masons}
      value={@shown.spread}
      on.input={@jet.spread = value}
    />
  </label>
  <label>
    "Angle {@shown.tilt}°"
    <input
      type="range"
      aria-label="Angle"
      min="20"
      max="85"
      disabled={@is_masons}
      value={@shown.tilt}
      on.input={@jet.tilt = value}
    />
  </label>
  <p class="muted hint">{advice_on(@shown.tilt)}</p>
}

// Any shield can be worked on, but only the person's own count toward the limit.
view ShieldTools(count: Int, own_count: Int) {
  <menus.Menu disabled={own_count >= most_shields}>
    view label() { <Icon name={icons.plus}/>"Add a shield" }
    for shape in Shape.all {
      <menus.MenuItem on.click={give(:arrange(:add(shape)))}>{shape.label}</menus.MenuItem>
    }
  </menus.Menu>
  <button class="ghost" disabled={count == 0} on.click={give(:arrange(:invert))}>"Invert"</button>
  <button
    class="ghost"
    disabled={count == 0 or own_count >= most_shields}
    on.click={give(:arrange(:duplicate))}
  >
    "Copy"
  </button>
  <button class="ghost" disabled={count == 0} on.click={give(:arrange(:remove))}>"Peel off"</button>
  <button class="ghost" disabled={count == 0} on.click={give(:arrange(:remove_all))}>
    "Peel all"
  </button>
  <p class="muted hint">
    "{own_count} of {most_shields} laid. Drag one to move it, or its knobs to stretch and turn it."
  </p>
}

view LightTools() {
  <button disabled={not session.status.can_sweep} on.click={give(:sweep)}>"Sweep"</button>
  <button disabled={session.has_gpu != true} on.click={session.save_picture()}>
    <Icon name={icons.camera}/>"Save a picture"
  </button>
  if not session.status.is_work {
    <button on.click={keeper.keep_this_cliff()}>"Keep this cliff"</button>
  }
  <p class="muted hint">"Drag to move the sun. A fire burns in each deep doorway."</p>
}
