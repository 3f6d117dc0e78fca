// Adding, correcting and deleting a work.
import router
import ../drafts/work_draft { WorkDraft }
import ../layout { Layout }
import ../rules/catalog { new_id }
import ../rules/works { Unit, WorkId }
import ../state
import ../views/forms { LeavingGuard, Problem }
import ../views/names { WorkNames }
import ../views/no_record { NoRecord }
import ../views/other_names_field { OtherNamesField }
import ../views/part_fields { PartFields }
import ../views/ticks { ForgetOnChange, TickBox, tick_for }
import ../views/work_picker { WorkPicker }

view NewWork() at "/works/new" in Layout {
  <WorkForm heading="Add a work" initial={WorkDraft {}} back="/works"/>
}

view EditWork(id: Int) at "/works/{id}/edit" in Layout {
  if state.library.works.get(WorkId(id)) is some(work) {
    <WorkForm heading="Edit this work" initial={WorkDraft.from(work)} back="/works/{id}"/>
  } else {
    <NoRecord kind="work" list="/works"/>
  }
}

view WorkForm(heading: Str, initial: WorkDraft, back: Href) {
  var opened = initial  // Unlike `initial`, this doesn't follow another tab's changes.
  var draft = initial
  var problem = ""
  live namesakes = @draft.namesakes(state.library)
  live tick = tick_for(@namesakes, [])
  live is_new = Int(initial.id) == new_id

  fn save() {
    {
      (work, seen, ticked) = (@draft.finish(state.library), copy @opened, copy @tick.agreed)
      id = state.change(library => {
        seen.check_current(library)
        library.save_work(work, different: ticked)
      })

      router.replace("/works/{Int(id)}")
    } catch refusal {
      @problem = refusal.reason

      // Enter saves from any field, and a book's parts can put the reason far below that.
      Window.scroll_into_view("work-buttons")
    }
  }

  action delete() {
    skip if running

    id = initial.id
    if not await forms.confirm_deleting("this work") { return }
    {
      state.change(library => library.delete_work(id))
      router.replace("/works")
    } catch refusal {
      @problem = "It can't be deleted. {refusal.reason}"
    }
  }

  <title>"{heading} · Otzar"</title>
  <LeavingGuard has_changes={@draft != @opened}/>
  <form class="record" on.submit={save()} on.input={@problem = ""}>
    <h1>{heading}</h1>
    <Titles draft={edit @draft}/>
    if @is_new {
      <label>
        <input type="checkbox" role="switch" checked={edit @draft.is_commentary}/>
        "It's a commentary or a translation"
      </label>
    }

    if @draft.is_commentary {
      <WorkPicker
        label="Books that it comments on"
        offered={state.library.books()}
        chosen={edit @draft.books}
        typed={edit @draft.unpicked}
      />
    } else {
      <Numbering draft={edit @draft}/>
      <PartFields rows={edit @draft.parts} unit={@draft.unit}/>
    }

    <Namesakes tick={@tick}/>
    <Problem reason={@problem}/>
    <footer id="work-buttons">
      if not @is_new {
        <button type="button" class="ghost delete" on.click={delete()}>"Delete this work"</button>
      }
      <button type="button" on.click={router.return_to(back)}>"Cancel"</button>
      <button class="primary" disabled={@tick.is_awaited}>"Save"</button>
    </footer>
  </form>
}

view Namesakes(tick: tick_for<List<WorkId>>) {
  <ForgetOnChange tick={tick}/>
  if tick.shown.is_empty() { return }
  <div class="namesakes stack">
    <strong>"This work would share a title with:"</strong>
    <ul class="passages">
      for id in tick.shown { <li><WorkNames ids={[id]}/></li> }
    </ul>
    <p>
      "If it's the same work, use the record that's there, or each will miss the other's volumes."
    </p>
    <TickBox tick={tick}>"This is a different work"</TickBox>
  </div>
}

view Titles(edit draft: WorkDraft) {
  <div class="fields">
    <label>"English title" <input dir="auto" autofocus value={edit @draft.english}/></label>
    <label>"Hebrew title" <input dir="rtl" lang="he" value={edit @draft.hebrew}/></label>
    <label>"Author" <input dir="auto" value={edit @draft.author}/></label>
  </div>
  <OtherNamesField label="Other titles" spellings={edit @draft.other_titles}/>
}

view Numbering(edit draft: WorkDraft) {
  <div class="fields">
    <label>
      "Divided into"
      <select value={edit @draft.unit}>
        for unit in Unit.all { <option value={unit.name}>{unit.heading}</option> }
      </select>
    </label>
    <label>
      "Numbered" <input dir="auto" placeholder="1-50 or א-נ" value={edit @draft.chapters}/>
    </label>
  </div>
}
