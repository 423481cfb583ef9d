import icons { Icon }
import ../desk
import ./advice { how_to_use, what_went_wrong }
import ./board { Board }
import ./notes { Notes }
import ./settings { Settings }
import ./toolbox { Toolbox }

pub view Editor() {
  <div class="editor">
    <Toolbox/>
    <div class="easel">
      <Board/>
      <footer>
        <p role="status" class.slip={desk.slip is not none}>
          {desk.slip.map(slip => what_went_wrong(slip)) else how_to_use(desk.tool)}
        </p>
        <button
          class="ghost icon"
          aria-label="Undo"
          data-tip="Undo"
          disabled={not desk.can_undo}
          on.click={desk.step_back()}
        >
          <Icon name={icons.undo_2}/>
        </button>
        <button
          class="ghost icon"
          aria-label="Redo"
          data-tip="Redo"
          disabled={not desk.can_redo}
          on.click={desk.step_forward()}
        >
          <Icon name={icons.redo_2}/>
        </button>
        <button on.click={desk.start_afresh()}><Icon name={icons.file_plus}/>"Blank map"</button>
      </footer>
    </div>
    <aside>
      <Settings/>
      <Notes/>
    </aside>
  </div>
}
