import site
import widgets/shortcuts
import widgets/toasts
import ./carrying { CarriedBlock }
import ./coach_view { CoachView }
import ./mat_view { MatView }
import ./note_view { NoteDialog }
import ./paper_view { PaperView }
import ./partners_view { CardList, PartnerList }
import ./session
import ./strip { Strip }
import ./toolbar { Toolbar }

// A school can put the page in any folder of its site.
const config = site.Config { base: "./" }

type Shortcut = undo | let_go

fn run(shortcut: Shortcut) {
  match shortcut {
    :undo => session.step_back()
    :let_go => carrying.let_go()
  }
}

view Page() {
  var listener = shortcuts.Listener()
  live command = if carrying.is_carrying {
    shortcuts.Command { id: Shortcut.let_go, label: "Put the block back", keys: "escape" }
  } else {
    shortcuts.Command { id: Shortcut.undo, label: "Undo", keys: "mod+z" }
  }

  // The listener would leave the Undo key to a field, but the paper's fields have no undo of their
  // own. A dialog's do, and their keys never get here.
  fn hear(press: KeyEvent) {
    if @listener.press(KeyEvent { ..press, in_text_field: false }, [@command]) is some(shortcut) {
      run(shortcut)
    }
  }

  <main on.keydown={hear(event)}>
    <header class.in-set={session.set is not none}>
      <hgroup>
        <h1>"Subtraction with place blocks"</h1>
        <p>"The way your child does it at school, one trade at a time."</p>
      </hgroup>
      <Toolbar/>
    </header>
    if session.is_link_damaged {
      <p class="alert warning">
        "That link doesn't have a sum that the mat can show, so here's another."
      </p>
    }
    if session.set is not none { <Strip/> }
    <CoachView/>
    <div class="desk" key={session.work.problem.slug()}>
      <MatView/>
      <PaperView/>
      <CardList/>
      <PartnerList/>
    </div>
    <NoteDialog/>
    <CarriedBlock/>
    <toasts.ToastList/>
  </main>
}
