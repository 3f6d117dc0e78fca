// A field for choosing several works, by any of their titles.
import text_search
import widgets/combobox { Option }
import ../rules/works { Work, WorkId }
import ../state

pub view WorkPicker(label: Str, offered: [Work], edit chosen: List<WorkId>) {
  var typed = ""
  live matching = offered.filter(work => work.titles().any(it => text_search.contains(it, @typed)))
  live picked = @chosen.filter_map(id => state.library.works.get(id).map(work => option_for(work)))

  <div class="field">
    <span aria-hidden="true">{label}</span>
    <combobox.MultiSelect
      aria-label={label}
      chosen={@picked}
      options={@matching.map(work => option_for(work))}
      on.search={@typed = value}
      on.change={@chosen = value.filter_map(option => option.value.to_int().map(id => WorkId(id)))}
    />
  </div>
}

fn option_for(work: Work) -> Option {
  Option { value: "{Int(work.id)}", label: work.title(state.script) }
}
