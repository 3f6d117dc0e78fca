// Adding, correcting and deleting an edition.
import router
import ../drafts/edition_draft { EditionDraft }
import ../layout { Layout }
import ../rules/catalog { new_id }
import ../rules/volumes { EditionId }
import ../state
import ../views/contents_fields { ContentsFields }
import ../views/forms { LeavingGuard, Problem }
import ../views/no_record { NoRecord }

view NewEdition() at "/sets/new" in Layout {
  <EditionForm heading="Add an edition" initial={EditionDraft {}}/>
}

view EditEdition(id: Int) at "/sets/{id}/edit" in Layout {
  if state.library.editions.get(EditionId(id)) is some(edition) {
    <EditionForm heading="Edit this edition" initial={EditionDraft.from(edition)}/>
  } else {
    <NoRecord kind="edition" list="/sets"/>
  }
}

view EditionForm(heading: Str, initial: EditionDraft) {
  var opened = initial  // Unlike `initial`, this doesn't follow another tab's changes.
  var draft = initial
  var problem = ""

  fn save() {
    {
      (edition, seen) = (@draft.finish(state.library), copy @opened)
      _ = state.change(library => {
        seen.check_current(library)
        library.save_edition(edition)
      })

      router.replace("/sets")
    } catch refusal {
      @problem = refusal.reason
    }
  }

  action delete() {
    skip if running

    id = initial.id
    if not await forms.confirm_deleting("this edition") { return }
    {
      state.change(library => library.delete_edition(id))
      router.replace("/sets")
    } catch refusal {
      @problem = "It can't be deleted. {refusal.reason}"
    }
  }

  <title>"{heading} · Otzar"</title>
  <LeavingGuard has_changes={@draft != @opened}/>
  <form class="record" on.submit={save()} on.input={@problem = ""}>
    <h1>{heading}</h1>
    <div class="fields">
      <label>"Title" <input dir="auto" autofocus value={edit @draft.title}/></label>
      <label>"Hebrew title" <input dir="rtl" lang="he" value={edit @draft.hebrew_title}/></label>
      <label>"Place and year" <input dir="auto" value={edit @draft.imprint}/></label>
      <label>"Volumes in a full set" <input dir="auto" value={edit @draft.volume_count}/></label>
    </div>
    <hgroup>
      <h2>"What a full set contains"</h2>
      <p>
        "This shows which passages the library's set lacks. It never makes anything count as held."
      </p>
    </hgroup>
    <ContentsFields rows={edit @draft.rows} has_pages={false}/>
    <Problem reason={@problem}/>
    <footer>
      if Int(initial.id) != new_id {
        <button type="button" class="ghost delete" on.click={delete()}>
          "Delete this edition"
        </button>
      }
      <button type="button" on.click={router.return_to("/sets")}>"Cancel"</button>
      <button class="primary">"Save"</button>
    </footer>
  </form>
}
