// The dialogs that add a track and change one.
import editing { Draft }
import router
import widgets/dialog
import ../../src/tracks
import ../../src/yard { YardTrack }
import ./layout { Field, FormButtons, FormDialog }

pub view NewTrack(on.close) {
  <FormDialog title="New track" on.close={on.close()}>
    <form
      on.submit={
        _ = await Server.tracks.add(form)
        on.close()
      }
    >
      <Field label="Name" name="name" placeholder="Track 1" required autocomplete="off" autofocus/>
      <Field label="Cars it can hold" name="capacity" inputmode="numeric" required/>
      <FormButtons save="Add track" on.cancel={on.close()}/>
    </form>
  </FormDialog>
}

pub view TrackEditor(track: YardTrack, on.close) {
  var draft = Draft.of(track.details)

  <FormDialog title="Track details" on.close={on.close()}>
    <form
      edits={edit @draft}
      key={track.id}
      on.submit={
        await Server.tracks.change(track.id, form)
        on.close()
      }
    >
      <Field label="Name" value={edit @draft.name} required autofocus/>
      <Field label="Cars it can hold" value={edit @draft.capacity} inputmode="numeric" required/>
      <FormButtons save="Save" on.cancel={on.close()}/>
    </form>
  </FormDialog>
}

pub view RemoveTrack(track: YardTrack) {
  <button
    class="ghost"
    on.click={
      if await dialog.confirm(
        "Remove {track.details.name}?",
        accept: "Remove",
        is_destructive: true,
      ) {
        await Server.tracks.remove(track.id)
        router.replace("/yard")
      }
    }
  >
    "Remove track"
  </button>
}
