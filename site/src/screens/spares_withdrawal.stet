// Withdrawing the spares among the volumes that are chosen on the shelf list.
import icons { Icon }
import widgets/dialog
import ../rules/spares { Plan, Reason }
import ../rules/volumes { Volume, VolumeId }
import ../state
import ../views/forms { Problem }
import ../views/names { PlaceInSet }
import ../views/storing

pub view WithdrawSparesButton(chosen: Set<VolumeId>, on.withdraw) {
  var is_asking = false

  fn finish() {
    @is_asking = false
    on.withdraw()
  }

  <button class="end" disabled={chosen.is_empty()} on.click={@is_asking = true}>
    <Icon name={icons.archive}/>"Withdraw the spares…"
  </button>
  if @is_asking {
    <Question
      plan={spares.plan(state.library, chosen)}
      on.withdraw={finish()}
      on.decline={@is_asking = false}
    />
  }
}

// The plan is a parameter, so that what's withdrawn is what was last drawn.
view Question(plan: Plan, on.withdraw, on.decline) {
  var problem = ""

  fn withdraw() {
    listed = copy plan.going
    state.change(library => library.withdraw_spares(listed)) catch refusal {
      @problem = refusal.reason
      return
    }

    storing.report("{listed.size.with_noun("volume has", "volumes have")} been withdrawn.")
    on.withdraw()
  }

  <dialog.AlertDialog aria-label="Withdraw the spares?" on.close={on.decline()}>
    <form on.submit={withdraw()}>
      // With the focus on a button, a long question would open past the volumes that go.
      <h2 tabindex="-1" autofocus>"Withdraw the spares?"</h2>
      if plan.going.is_empty() {
        <p class="status warning">"None of the chosen volumes would go."</p>
      } else {
        <p class="status success">"Nothing would be lost."</p>
        <h3>"{plan.going.size.with_noun("volume", "volumes")} will go"</h3>
        <ul class="going">
          for volume in plan.going { <li><Name volume={volume}/></li> }
        </ul>
      }

      if not plan.staying.is_empty() {
        <h3>"{plan.staying.size.with_noun("volume", "volumes")} will stay"</h3>
        <ul class="staying">
          for it in plan.staying key it.volume.id {
            <li><Name volume={it.volume}/> " " <small>{in_words(it.reason)}</small></li>
          }
        </ul>
      }

      <Problem reason={@problem}/>
      <footer>
        <button type="button" on.click={on.decline()}>"Cancel"</button>
        <button class="danger" disabled={plan.going.is_empty()}>"Withdraw"</button>
      </footer>
    </form>
  </dialog.AlertDialog>
}

// It isn't a link, since following one would lose the choice.
view Name(volume: Volume) {
  <bdi class="shelf-mark">{volume.shelf_mark}</bdi> " " <span><PlaceInSet volume={volume}/></span>
}

fn in_words(reason: Reason) -> Text {
  match reason {
    :only_copy(count) => "It has {count.with_noun("chapter", "chapters")} only there."
    :last_copy(count) =>
      "It will have {count.with_noun("chapter", "chapters")} only there, once the others have gone."
  }
}
