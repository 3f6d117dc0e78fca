// A tick by which the librarian agrees to a list. It stands for the very list that she ticked, so
// it's off while any other is shown.

// `nothing` is the empty list, which needs no tick.
pub helper tick_for<Listed: Equal + Copy + Owned>(listed: Listed, nothing: Listed) {
  pub var agreed = nothing
  pub live shown = listed
  pub live is_on = @agreed == listed
  pub live is_awaited = listed != nothing and not @is_on

  pub fn set(is_ticked: Bool) {
    @agreed = if is_ticked { listed } else { nothing }
  }
}

// `children` is its label.
pub view TickBox<Listed: Equal + Copy + Owned>(tick: tick_for<Listed>, children: view()) {
  <label>
    <input type="checkbox" checked={tick.is_on} on.change={tick.set(checked)}/>
    children()
  </label>
}

// While this is drawn, a tick has to be given again after any change to its list, even if the list
// then changes back.
pub view ForgetOnChange<Listed: Equal + Copy + Owned>(tick: tick_for<Listed>) {
  task forget {
    restart on tick.shown

    tick.set(false)
  }
}
