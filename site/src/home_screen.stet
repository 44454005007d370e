// The first screen, which depends on who has signed in.
import icons { Icon }
import router
import ../../src/balances
import ../../src/navigation
import ./balance_screen { Balance }
import ./layout { Shell }

view HomeScreen() at "/" in Shell {
  live me = await Server.navigation.show()
  live mine = await Server.balances.mine()

  if @mine is some(overview) {
    <Balance overview={overview}/>
  } else if @me.is_lead {
    <GoToTeam/>
  } else {
    <div class="empty">
      <Icon name={icons.hourglass}/>
      <h1>"Welcome, {@me.name}"</h1>
      <p>"Ask your team lead to set up your hours. Your balance will then appear here."</p>
    </div>
  }
}

view GoToTeam() {
  task leave { router.replace("/team") }

  <a href="/team">"Go to your team"</a>
}
