import site
import ./coach_view { CoachView }
import ./mat_view { MatView }
import ./paper_view { PaperView }
import ./partners_view { PartnerList, StrayList }

// A school can put the page in any folder of its site.
const config = site.Config { base: "./" }

view Page() {
  <main>
    <header>
      <hgroup>
        <h1>"Subtraction with place blocks"</h1>
        <p>"The way your child does it at school, one trade at a time."</p>
      </hgroup>
    </header>
    <CoachView/>
    <div class="desk">
      <MatView/>
      <PaperView/>
      <StrayList/>
      <PartnerList/>
    </div>
  </main>
}
