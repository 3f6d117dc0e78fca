// The frame around every screen.
import browser
import icons { Icon }
import router
import storage
import widgets/dialog
import widgets/toasts
import widgets/tooltips
import ./rules/faults
import ./state
import ./views/storing { UnstoredNotice }

pub view Layout(children: view()) {
  <div class="shell">
    <header>
      <a class="brand" href="/"><span class="mark" lang="he">"אוצר"</span>"Otzar"</a>
      <nav>
        <NavLink to="/" section="" icon={icons.search}>"Find"</NavLink>
        <NavLink to="/sets" section="sets" icon={icons.library_big}>"Sets"</NavLink>
        <NavLink to="/volumes" section="volumes" icon={icons.book}>"Volumes"</NavLink>
        <NavLink to="/works" section="works" icon={icons.scroll_text}>"Works"</NavLink>
        <NavLink to="/backup" section="backup" icon={icons.save}>"Backup"</NavLink>
      </nav>
      <div class="row"><ScriptChoice/></div>
    </header>
    <main class="flow">
      if state.is_unreadable { <UnreadableNotice/> }
      if not state.is_stored() { <UnstoredNotice/> }
      children()
    </main>
    <dialog.ConfirmDialog/>
    <toasts.ToastList/>
    <tooltips.Tooltips/>
  </div>
}

// It may be the only record of the librarian's work, and need only a small repair.
view UnreadableNotice() {
  var text = state.saved_text()
  live other_tabs = storage.watch("catalog", on.outside_change: @text = state.saved_text())
  live fault = faults.first_in(@text)

  <div class="alert danger">
    <div class="row">
      <span role="alert">
        "The saved catalog couldn't be read, so this is the sample. "
        if @fault is some(fault) { "{fault} " }
        "If you have a backup, restore it."
      </span>
      <button
        class="end"
        on.click={Files.download(File([state.saved_text()], "otzar-unread.json"))}
      >
        "Download what was saved"
      </button>
    </div>
  </div>
}

view NavLink(to: Href, section: Str, icon: icons.Drawing, children: view()) {
  is_current = (router.segments().first() else "") == section

  <a href={to} aria-current={if is_current { "page" }}>
    <Icon name={icon}/>children()
  </a>
}

view ScriptChoice() {
  <div class="segmented" role="group" aria-label="How passages are cited">
    <button
      aria-label="Cite in English"
      aria-pressed={state.script == :english}
      on.click={state.choose_script(:english)}
    >
      "123"
    </button>
    <button
      aria-label="Cite in Hebrew"
      aria-pressed={state.script == :hebrew}
      on.click={state.choose_script(:hebrew)}
    >
      "אבג"
    </button>
  </div>
}
