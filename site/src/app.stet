import site
import widgets/shortcuts
import widgets/toasts
import ./coach_view { CoachView }
import ./mat_view { MatView }
import ./paper_view { PaperView }
import ./partners_view { PartnerList, StrayList }
import ./session
import ./toolbar { Toolbar }

// A school can put the page in any folder of its site.
const config = site.Config { base: "./" }

view Page() {
  var listener = shortcuts.Listener()
  live commands = [shortcuts.Command { id: "undo", label: "Undo", keys: "mod+z" }]

  <main on.keydown={if @listener.press(event, @commands) is not none { session.step_back() }}>
    <header>
      <hgroup>
        <h1>"Subtraction with place blocks"</h1>
        <p>"The way your child does it at school, one trade at a time."</p>
      </hgroup>
      <Toolbar/>
    </header>
    if session.is_link_damaged {
      <p class="alert warning">
        "That link doesn't have a sum that the mat can show, so here's another."
      </p>
    }
    <CoachView/>
    <div class="desk" key={session.work.problem.slug()}>
      <MatView/>
      <PaperView/>
      <StrayList/>
      <PartnerList/>
    </div>
    <toasts.ToastList/>
  </main>
}
