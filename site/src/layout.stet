// The frame around every screen.
import icons { Icon }
import router
import widgets/tooltips
import ./state

pub view Layout(children: view()) {
  live section = router.segments().first() else ""

  <div class="shell">
    <header>
      <a class="brand" href="/"><span class="mark" lang="he">"אוצר"</span>"Otzar"</a>
      <nav>
        <a href="/" aria-current={if @section == "" { "page" }}>
          <Icon name={icons.search}/>"Find"
        </a>
      </nav>
      <div class="row"><ScriptChoice/></div>
    </header>
    <main class="flow">children()</main>
    <tooltips.Tooltips/>
  </div>
}

view ScriptChoice() {
  <div class="segmented" role="group" aria-label="How passages are cited">
    <button
      aria-label="Cite in English"
      aria-pressed={state.script == :english}
      on.click={state.choose_script(:english)}
    >
      "123"
    </button>
    <button
      aria-label="Cite in Hebrew"
      aria-pressed={state.script == :hebrew}
      on.click={state.choose_script(:hebrew)}
    >
      "אבג"
    </button>
  </div>
}
