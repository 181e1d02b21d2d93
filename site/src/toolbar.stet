// The buttons at the top of the page.
import icons { Icon }
import ./chooser { Chooser }
import ./guide { Guide }
import ./session
import ./set_maker { SetMaker }

pub view Toolbar() {
  var is_choosing = false
  var is_making_set = false
  var is_reading_guide = false

  <div class="toolbar">
    <Tool
      icon={icons.undo_2}
      label="Undo"
      disabled={not session.history.can_undo()}
      on.click={session.step_back()}
    />
    <Tool
      icon={icons.rotate_ccw}
      label="Start over"
      disabled={not session.current.is_started()}
      on.click={session.start_over()}
    />
    <Tool icon={icons.layout_grid} label="New sum" on.click={@is_choosing = true}/>
    <Tool icon={icons.book_open} label="How it works" on.click={@is_reading_guide = true}/>
  </div>
  if @is_choosing {
    <Chooser
      on.close={@is_choosing = false}
      on.make_set={
        @is_choosing = false
        @is_making_set = true
      }
    />
  }
  if @is_making_set { <SetMaker on.close={@is_making_set = false}/> }
  if @is_reading_guide { <Guide on.close={@is_reading_guide = false}/> }
}

view Tool(icon: icons.Drawing, label: Str, ...button) {
  <button class="ghost" ...><Icon name={icon}/>{label}</button>
}
