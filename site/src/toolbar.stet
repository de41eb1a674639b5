// The commands that act on the whole design.
import icons { Icon }
import widgets/menus
import ./examples { Example }
import ./link
import ./summary { Summary }
import ./wording
import ./workbench

// An empty menu's button is disabled, so it can't take the focus back.
fn clear_earlier() {
  workbench.clear_earlier()
  Window.focus("examples")
}

pub view Toolbar() {
  <div class="toolbar">
    <menus.Menu id="examples" class="ghost">
      view label() { "Examples" <Icon name={icons.chevron_down}/> }
      for example in Example.all {
        <menus.MenuItem on.click={workbench.open(example.design)}>{example.title}</menus.MenuItem>
      }
    </menus.Menu>
    <menus.Menu class="ghost" disabled={workbench.earlier_designs.is_empty()}>
      view label() { "Earlier designs" <Icon name={icons.chevron_down}/> }
      for i, design in workbench.earlier_designs key i {
        <menus.MenuItem on.click={workbench.open(design)}>
          <Summary
            title="{wording.ends(design)}, {wording.flow(design)}"
            design={design}
            listed={workbench.earlier_designs}
          />
        </menus.MenuItem>
      }
      <hr/>
      <menus.MenuItem on.click={clear_earlier()}>
        <Icon name={icons.trash}/>"Clear earlier designs"
      </menus.MenuItem>
    </menus.Menu>
    <button class="ghost" on.click={link.copy_link()}><Icon name={icons.link}/>"Copy link"</button>
    <button
      class="ghost icon"
      aria-label="Undo"
      data-tip="Undo"
      disabled={not workbench.can_undo}
      on.click={workbench.step_back()}
    >
      <Icon name={icons.undo_2}/>
    </button>
    <button
      class="ghost icon"
      aria-label="Redo"
      data-tip="Redo"
      disabled={not workbench.can_redo}
      on.click={workbench.step_forward()}
    >
      <Icon name={icons.redo_2}/>
    </button>
  </div>
}
