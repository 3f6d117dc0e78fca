// A field for choosing several works, by any of their titles.
import widgets/combobox { Option }
import ../rules/spelling
import ../rules/works { Work, WorkId }
import ../state

// `typed` is what's in the field and hasn't been picked, which a form mustn't save without.
pub view WorkPicker(label: Str, offered: [Work], edit chosen: List<WorkId>, edit typed: Text) {
  live wanted = spelling.for_search(@typed)
  live matching =
    offered.filter(work => work.titles().any(it => spelling.for_search(it).contains(@wanted)))
  live picked = @chosen.filter_map(id => state.library.works.get(id).map(work => option_for(work)))

  // The field is empty whenever it appears.
  task start_empty { @typed = "" }

  <div class="field">
    <span aria-hidden="true">{label}</span>
    <combobox.MultiSelect
      aria-label={label}
      chosen={@picked}
      options={@matching.map(work => option_for(work))}
      on.search={@typed = value}
      on.change={@chosen = value.filter_map(option => option.value.to_int().map(id => WorkId(id)))}
    />
  </div>
}

fn option_for(work: Work) -> Option {
  Option { value: "{Int(work.id)}", label: work.title(state.script) }
}
