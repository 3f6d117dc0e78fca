// Adding a volume, and correcting one.
import router
import ../drafts/volume_draft { VolumeDraft }
import ../layout { Layout }
import ../rules/losses { Losses }
import ../rules/volumes { Condition, VolumeId }
import ../rules/works { Passage }
import ../state
import ../views/contents_fields { ContentsFields }
import ../views/forms { Agreement, LeavingGuard, Problem }
import ../views/names { PassageList }
import ../views/no_record { NoRecord }
import ../views/ticks { TickBox, tick_for }

// `like` is a volume that this is another copy of.
view NewVolume(like: Int = 0, edition: Int? = none, number: Int = 1) at "/volumes/new" in Layout {
  initial = if state.library.volumes.get(VolumeId(like)) is some(original) {
    VolumeDraft.copy_of(original)
  } else {
    VolumeDraft { edition, numbers: "{number}" }
  }

  <VolumeForm key={router.url} heading="Add a volume" initial={initial} back="/volumes"/>
}

view EditVolume(id: Int) at "/volumes/{id}/edit" in Layout {
  if state.library.volumes.get(VolumeId(id)) is some(volume) {
    <VolumeForm heading="Edit this volume" initial={VolumeDraft.from(volume)} back="/volumes/{id}"/>
  } else {
    <NoRecord kind="volume" list="/volumes"/>
  }
}

view VolumeForm(heading: Str, initial: VolumeDraft, back: Href) {
  var opened = initial  // Unlike `initial`, this doesn't follow another tab's changes.
  var draft = initial
  var problem = ""
  live lost = state.library.lost_by_saving(@draft.finish(state.library)) catch _ { Losses {} }
  live mended = state.library.mended_by_saving(@draft.finish(state.library)) catch _ { [] }
  live loss_tick = tick_for(@lost, Losses {})
  live mending_tick = tick_for(@mended, [])

  fn save() {
    {
      (volume, seen) = (@draft.finish(state.library), copy @opened)
      (listed, whole) = (copy @loss_tick.agreed, copy @mending_tick.agreed)
      id = state.change(library => {
        seen.check_current(library)
        library.save_volume(volume, agreed: listed, mended: whole)
      })

      router.replace("/volumes/{Int(id)}")
    } catch refusal {
      @problem = refusal.reason
    }
  }

  <title>"{heading} · Otzar"</title>
  <LeavingGuard has_changes={@draft != @opened}/>
  <form class="record" on.submit={save()} on.input={@problem = ""}>
    <h1>{heading}</h1>
    <Description draft={edit @draft}/>
    <hgroup>
      <h2>"Contents"</h2>
      <p>
        "Name each work that's printed. A commentary counts only where it's named, and so does the text."
      </p>
    </hgroup>
    <ContentsFields rows={edit @draft.rows} has_pages={true}/>
    if not @lost.is_empty() {
      <div class="loss stack">
        <Agreement tick={@loss_tick}>
          <strong>"After this change, the library would no longer hold:"</strong>
        </Agreement>
      </div>
    }

    if not @mended.is_empty() { <Mending tick={@mending_tick}/> }
    <Problem reason={@problem}/>
    <footer>
      <button type="button" on.click={router.return_to(back)}>"Cancel"</button>
      <button class="primary" disabled={@loss_tick.is_awaited or @mending_tick.is_awaited}>
        "Save"
      </button>
    </footer>
  </form>
}

// A loss or a shared title has to be ticked again after any change to its list. There's no such
// rule for this one, which is on again if its list changes back, so it has no ForgetOnChange.
// That's safe, since a tick never covers any list but the one that was ticked.
view Mending(tick: tick_for<List<Passage>>) {
  <div class="mended stack">
    <strong>"These have pages missing, but after this change they would count as held:"</strong>
    <PassageList passages={tick.shown} is_linked={false}/>
    <p>"A section's pages have to include those that are missing from it."</p>
    <TickBox tick={tick}>"Count these as held again"</TickBox>
  </div>
}

view Description(edit draft: VolumeDraft) {
  <div class="fields">
    <label>"Shelf mark" <input dir="auto" autofocus value={edit @draft.shelf_mark}/></label>
    <label>
      "Edition"
      <select value={edit @draft.edition}>
        <option value="">"Choose…"</option>
        for edition in state.library.editions.values() {
          <option value={Int(edition.id)}>{edition.full_name()}</option>
        }
      </select>
    </label>
    <label>
      "Number in the set"
      <input aria-label="Number in the set" dir="auto" value={edit @draft.numbers}/>
      <small>"Or 2-3, if they're bound as one"</small>
    </label>
    <label>
      "Condition"
      <select value={edit @draft.condition}>
        for condition in Condition.all {
          <option value={condition.name}>{condition.label}</option>
        }
      </select>
    </label>
  </div>
}
