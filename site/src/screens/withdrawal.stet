// Taking a volume out of the library, and putting it back.
import icons { Icon }
import router
import widgets/dialog
import widgets/toasts
import ../rules/losses { Losses }
import ../rules/volumes { Volume, VolumeId }
import ../state
import ../views/forms { Agreement, Problem }
import ../views/storing
import ../views/ticks { tick_for }

pub view WithdrawButton(volume: Volume) {
  var is_asking = false

  <button on.click={@is_asking = true}><Icon name={icons.archive}/>"Withdraw…"</button>
  if @is_asking {
    <Question volume={volume} on.close={@is_asking = false}/>
  }
}

view Question(volume: Volume, on.close) {
  live lost = losses.only_copies(volume, state.volumes)
  live tick = tick_for(@lost, Losses {})
  var problem = ""

  fn withdraw() {
    (id, shelf_mark, listed) = (volume.id, copy volume.shelf_mark, copy @tick.agreed)
    state.change(library => library.withdraw(id, listed)) catch refusal {
      @problem = refusal.reason
      return
    }

    storing.report("{shelf_mark} has been withdrawn.")
    on.close()
  }

  <dialog.AlertDialog aria-label="Withdraw this volume?" on.close={on.close()}>
    <form on.submit={withdraw()}>
      <h2>"Withdraw " <bdi>{volume.shelf_mark}</bdi> "?"</h2>
      if volume.has_no_page_left() {
        <p class="status warning">"Nothing would be lost. No page of its contents is left."</p>
      } else if @lost.is_empty() {
        <p class="status success">
          "Nothing would be lost. All that it holds is in other volumes."
        </p>
      } else {
        <Agreement tick={@tick}>
          <p>"This is the only copy of these passages. The library would no longer hold:"</p>
        </Agreement>
      }

      <Problem reason={@problem}/>
      <footer>
        <button type="button" autofocus on.click={on.close()}>"Keep it"</button>
        <button class="danger" disabled={@tick.is_awaited}>"Withdraw"</button>
      </footer>
    </form>
  </dialog.AlertDialog>
}

pub view WithdrawnNotice(id: VolumeId) {
  <div class="alert warning">
    <div class="row">
      <span>"This volume has been withdrawn, so nothing in it counts as held."</span>
      <button class="end" on.click={reinstate(id)}>"Put it back"</button>
      <button class="ghost" on.click={delete(id)}>"Delete its record"</button>
    </div>
  </div>
}

fn reinstate(id: VolumeId) {
  state.change(library => library.reinstate(id)) catch refusal {
    toasts.show(refusal.reason, kind: :error)
  }
}

action delete(id: VolumeId) {
  skip if running

  if not await forms.confirm_deleting("this volume's record") { return }
  state.change(library => library.delete_volume(id)) catch refusal {
    return toasts.show(refusal.reason, kind: :error)
  }

  router.replace("/volumes")
}
