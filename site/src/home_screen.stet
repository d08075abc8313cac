// The first screen, which depends on who has signed in.
import icons { Icon }
import ../../src/yard
import ./layout { Shell }
import ./yard_overview { YardOverview }

view HomeScreen() at "/" in Shell {
  live home = await Server.yard.home()

  match @home {
    :yard(tracks) => <YardOverview tracks={tracks}/>
    :customer(name) => <main class="flow"><h1>{name}</h1></main>
    :waiting => <Waiting/>
  }
}

view Waiting() {
  <main class="flow narrow">
    <div class="empty">
      <Icon name={icons.hourglass}/>
      <h1>"You're nearly in"</h1>
      <p>"Tell the yardmaster which company you work for, and its cars will appear here."</p>
    </div>
  </main>
}
