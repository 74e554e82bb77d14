import ./preferences

pub view Masthead(on.new_race) {
  <header>
    <h1>"Long Fence Hops"</h1>
    <Switch label="Sound" is_on={preferences.has_sound} on.flip={preferences.toggle_sound()}/>
    <Switch
      label="Show the odds"
      is_on={preferences.shows_odds}
      on.flip={preferences.toggle_odds()}
    />
    <button on.click={on.new_race()}>"New race"</button>
  </header>
}

view Switch(label: Str, is_on: Bool, on.flip) {
  <label><input type="checkbox" role="switch" checked={is_on} on.change={on.flip()}/>{label}</label>
}
