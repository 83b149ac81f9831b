// A farmer's own plots.
import icons { Icon }
import ../../src/standing { PlotPage }
import ./layout { Shell }
import ./turn_panel { TurnPanel }
import ./words

view MyPlotsScreen() at "/my-plots" in Shell {
  live pages = await Server.standing.mine()

  <MyPlots pages={@pages}/>
}

pub view MyPlots(pages: List<PlotPage>) {
  <title>"My plots"</title>
  <h1>"My plots"</h1>
  if pages.is_empty() {
    <div class="empty">
      <Icon name={icons.sprout}/>
      <h2>"You have no plots here yet"</h2>
      <p>
        "Give the cooperative's clerk the email address that you signed in with, and they'll add yours."
      </p>
    </div>
  }
  for page in pages key page.plot.id { <PlotCard page={page}/> }
}

view PlotCard(page: PlotPage) {
  live details = page.plot.details

  <article class="card stack plot-card" aria-label={@details.name}>
    <header>
      <hgroup>
        <h2>{@details.name}</h2>
        <p>{words.bush_count(@details.bushes)}</p>
      </hgroup>
      <a class="button ghost" href="/plots/{page.plot.id}" aria-label="Pickings of {@details.name}">
        <Icon name={icons.history}/>"Pickings"
      </a>
    </header>
    <TurnPanel page={page}/>
  </article>
}
