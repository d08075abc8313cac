// The yardmaster's first screen.
import icons { Icon }
import ../../src/tracks
import ../../src/yard
import ./layout { Field, FormButtons, FormDialog, Shell }

view YardScreen() at "/yard" in Shell {
  live all_tracks = await Server.yard.all_tracks()
  var is_adding = false

  <title>"The yard"</title>
  <main class="flow">
    <header>
      <h1>"The yard"</h1>
      <button on.click={@is_adding = true}><Icon name={icons.plus}/>"Add a track"</button>
    </header>
    if @all_tracks.is_empty() {
      <p class="empty">
        "There are no tracks yet. Add one, and then record the cars that are on it."
      </p>
    }
    <ul class="list">
      for track in @all_tracks {
        <li>"{track.details.name}: room for {track.details.capacity}"</li>
      }
    </ul>
  </main>
  if @is_adding { <NewTrack on.close={@is_adding = false}/> }
}

view NewTrack(on.close) {
  <FormDialog title="New track" on.close={on.close()}>
    <form
      on.submit={
        _ = await Server.tracks.add(form)
        on.close()
      }
    >
      <Field label="Name" name="name" placeholder="Track 1" required autocomplete="off" autofocus/>
      <Field label="Cars it can hold" name="capacity" inputmode="numeric" required/>
      <FormButtons save="Add track" on.cancel={on.close()}/>
    </form>
  </FormDialog>
}
