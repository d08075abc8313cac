// The first screen sends each person on to their own, once they have one.
import icons { Icon }
import router
import ../../src/account
import ./layout { Shell }

view HomeScreen() at "/" in Shell {
  live standing = await Server.account.standing()

  task go_on {
    restart on @standing

    match @standing {
      :yardmaster => router.replace("/yard")
      :works_for(customer_id) => router.replace("/customers/{customer_id}")
      :waiting => {}
    }
  }

  if @standing is :waiting { <Waiting/> }
}

view Waiting() {
  <main class="flow narrow">
    <div class="empty">
      <Icon name={icons.hourglass}/>
      <h1>"You're nearly in"</h1>
      <p>"Tell the yardmaster which company you work for, and its cars will appear here."</p>
    </div>
  </main>
}
