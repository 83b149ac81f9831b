// The page. Each screen is a view with an address, in one of the files that's imported here.
import calls { CallError }
import router
import site
import ../../src/account
import ../../src/standing
import ./account_screen
import ./catch_up_screen
import ./crew_screen
import ./layout { Layout, Shell }
import ./my_plots_screen { MyPlots }
import ./office_screen
import ./people_screen
import ./plot_screen
import ./register_screen
import ./reset_screens
import ./settings_screen
import ./welcome { Welcome }

const config = site.Config {}

// Everyone starts at the screen that they use most.
view Home() at "/" in Shell {
  live me = await Server.account.me()
  live pages = await Server.standing.mine()

  task send_staff_on {
    match @me.role {
      :farmer => {}
      :crew_leader => router.replace("/crew")
      :clerk => router.replace("/office")
    }
  }

  if @me.role is :farmer { <MyPlots pages={@pages}/> }
}

// This takes a screen's place if there's no such address, or if a query that the screen awaits is
// refused.
view ErrorPage(error: CallError) at else in Layout {
  // If a session has just ended, the layout is already offering a sign-in.
  if error.kind is :signed_out and not Server.session_ended {
    <Welcome/>
  } else {
    <main class="flow narrow">
      <h1>{error.message}</h1>
      <a href="/">"Go to the first screen"</a>
    </main>
  }
}
