// A set as it stands on the shelf, with a space for each gap.
import ../rules/editions { Edition }
import ../rules/spans { Span }
import ../rules/volumes { Volume }
import ../state
import ./names

const binding_colors = 6

pub view Shelf(edition: Edition) {
  position = state.library.editions.keys().find(edition.id) else 0

  <div class="set binding-{position % binding_colors}">
    for i, slot in edition.shelf(state.volumes) key i {
      if slot.volume is some(volume) {
        <Spine edition={edition} volume={volume}/>
      } else {
        <Space edition={edition} numbers={slot.numbers}/>
      }
    }
  </div>
}

view Spine(edition: Edition, volume: Volume) {
  name = "{volume.shelf_mark}: {edition.title}, {names.volume_numbers([volume.numbers])}"

  <a
    class="spine"
    class.thick={volume.numbers.count() > 1}
    class.worn={volume.condition == :worn}
    class.torn={not volume.missing.is_empty()}
    href="/volumes/{Int(volume.id)}"
    aria-label={name}
    data-tip={name}
  >
    <bdi class="title">
      {if edition.hebrew_title.is_empty() { edition.title } else { edition.hebrew_title }}
    </bdi>
    <bdi class="numeral">{volume.numbers.write(script: state.script)}</bdi>
    <bdi class="label">{volume.shelf_mark}</bdi>
  </a>
}

view Space(edition: Edition, numbers: Span) {
  name = "Add {names.volume_numbers([numbers])} of {edition.title}"

  <a
    class="spine space"
    class.thick={numbers.count() > 1}
    href="/volumes/new?edition={Int(edition.id)}&number={numbers.first}"
    aria-label={name}
    data-tip={name}
  >
    <bdi class="numeral">{numbers.write(script: state.script)}</bdi>
  </a>
}
