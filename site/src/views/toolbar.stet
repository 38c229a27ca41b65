// The bar along the top of the page.
import icons { Icon }
import ../workspace

pub view Toolbar(on.tidy) {
  <header class="toolbar">
    <h1><Icon name={icons.signpost}/><span>"Street Ranges"</span></h1>
    <button
      class="ghost icon"
      aria-label="Undo"
      data-tip="Undo"
      disabled={not workspace.can_undo}
      on.click={workspace.undo()}
    >
      <Icon name={icons.undo_2}/>
    </button>
    <button
      class="ghost icon"
      aria-label="Redo"
      data-tip="Redo"
      disabled={not workspace.can_redo}
      on.click={workspace.redo()}
    >
      <Icon name={icons.redo_2}/>
    </button>
    <button class="primary" on.click={on.tidy()}><Icon name={icons.merge}/>"Tidy"</button>
  </header>
}
