// A field for a work's other titles, or a part's other spellings.
import widgets/combobox { Option }

pub view Spellings(label: Str, edit spellings: List<Text>) {
  <div class="field">
    <span aria-hidden="true">{label}</span>
    <combobox.MultiSelect
      aria-label={label}
      allows_custom={true}
      options={[]}
      chosen={@spellings.map(spelling => Option { value: spelling, label: spelling })}
      on.change={@spellings = value.map(option => option.value)}
    />
    <small class="muted">
      "Spellings and abbreviations that a reader may type, in either language. Press Enter after each."
    </small>
  </div>
}
