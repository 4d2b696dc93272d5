// The form that changes the room, the crew, the times and the prices. Nothing changes until it's
// sent, and what's typed is kept until then, or until Cancel.
import calls
import drafts
import editing { Draft }
import form_state
import icons { Icon }
import widgets/dialog
import ../replay
import ../rules/floor { Room }
import ../rules/job { Job, largest_crew }

pub view JobForm(on.close) {
  var draft = Draft.of(replay.job)

  // Taking an Edit makes the form ask first, if another tab has saved since the typing began.
  fn save(job: calls.Edit<Job>) { replay.change_job(form_state.typed(job)) }

  <dialog.Dialog class="job" aria-label="The job" on.close={on.close()}>
    <form
      edits={edit @draft}
      key="job"
      on.submit={
        save(form)
        form.reset()
        on.close()
      }
    >
      <hgroup>
        <h2>"The room, the crew, the times and the prices"</h2>
        <p class="aside">
          "These are all illustrative. Take real limits from your mortar’s data sheet."
        </p>
      </hgroup>
      <drafts.Autosave name="job"/>
      <RoomFields draft={edit @draft}/>
      <CrewFields draft={edit @draft}/>
      <MortarFields draft={edit @draft}/>
      <TimeFields draft={edit @draft}/>
      <PriceFields draft={edit @draft}/>
      <footer>
        <button type="button" class="ghost restore" on.click={@draft.set(Job {})}>
          "Restore the example"
        </button>
        <button
          type="button"
          on.click={
            form.reset()
            on.close()
          }
        >
          "Cancel"
        </button>
        <button class="primary">"Save"</button>
      </footer>
    </form>
  </dialog.Dialog>
}

view RoomFields(edit draft: Draft<Job>) {
  // Someone's own measurements stay as they are.
  fn use_usual_size() {
    (width, depth) = (@draft.width_cm.value(), @draft.depth_cm.value())
    if not Room.all.any(it => width == it.width_cm and depth == it.depth_cm) { return }
    room = @draft.room.value() else return
    @draft.width_cm.set(room.width_cm)
    @draft.depth_cm.set(room.depth_cm)
  }

  <fieldset>
    <legend class="caption">"Room"</legend>
    <label>
      "Layout"
      <select autofocus value={edit @draft.room} on.change={use_usual_size()}>
        for room in Room.all { <option value={room.name}>{room.label}</option> }
      </select>
    </label>
    <Field label="Width, cm"><input inputmode="numeric" value={edit @draft.width_cm}/></Field>
    <Field label="Depth, cm"><input inputmode="numeric" value={edit @draft.depth_cm}/></Field>
    <Field label="Tile, cm"><input inputmode="numeric" value={edit @draft.tile_cm}/></Field>
    <Field label="Air, °C"><input inputmode="numeric" value={edit @draft.air}/></Field>
  </fieldset>
}

view CrewFields(edit draft: Draft<Job>) {
  <fieldset class="crew">
    <legend class="caption">"Crew"</legend>
    for i, _tiler in @draft.crew {
      <div class="tiler">
        <Field label="Tiler {i + 1}"><input value={edit @draft.crew[i].name}/></Field>
        <Field label="Lays a tile in, s">
          <input inputmode="numeric" value={edit @draft.crew[i].lay_seconds}/>
        </Field>
        <button
          type="button"
          class="ghost icon"
          aria-label="Remove tiler {i + 1}"
          disabled={@draft.crew.size == 1}
          on.click={_ = @draft.crew.remove(i)}
        >
          <Icon name={icons.x}/>
        </button>
      </div>
    }
    if @draft.crew.size < largest_crew {
      <button type="button" class="add" on.click={@draft.crew.add().id.set(Random.below(1 << 50))}>
        "Add a tiler"
      </button>
    }
  </fieldset>
}

view MortarFields(edit draft: Draft<Job>) {
  <fieldset>
    <legend class="caption">"Mortar, and its limits at 20 °C"</legend>
    <Field label="Bucket, kg"><input inputmode="numeric" value={edit @draft.bucket_kilos}/></Field>
    <Field label="Bucket limit, min">
      <input inputmode="numeric" value={edit @draft.bucket_limit_minutes}/>
    </Field>
    <Field label="Patch, tiles"><input inputmode="numeric" value={edit @draft.patch_tiles}/></Field>
    <Field label="Patch limit, min">
      <input inputmode="numeric" value={edit @draft.patch_limit_minutes}/>
    </Field>
  </fieldset>
}

view TimeFields(edit draft: Draft<Job>) {
  <fieldset>
    <legend class="caption">"Working times"</legend>
    <Field label="Mix a bucket, min">
      <input inputmode="numeric" value={edit @draft.mix_minutes}/>
    </Field>
    <Field label="Wash a bucket, min">
      <input inputmode="numeric" value={edit @draft.wash_minutes}/>
    </Field>
    <Field label="Set up at a patch, s">
      <input inputmode="numeric" value={edit @draft.set_up_seconds}/>
    </Field>
    <Field label="Spread for a tile, s">
      <input inputmode="numeric" value={edit @draft.spread_seconds}/>
    </Field>
    <Field label="Scrape up a kg, s">
      <input inputmode="numeric" value={edit @draft.scrape_kilo_seconds}/>
    </Field>
    <Field label="Walk to the saw, s">
      <input inputmode="numeric" value={edit @draft.walk_seconds}/>
    </Field>
    <Field label="Cut a tile, s">
      <input inputmode="numeric" value={edit @draft.cut_seconds}/>
    </Field>
  </fieldset>
  <fieldset>
    <legend class="caption">"Stops, or 0 for none"</legend>
    <Field label="Phone call, min">
      <input inputmode="numeric" value={edit @draft.phone_minutes}/>
    </Field>
    <Field label="Coffee, min">
      <input inputmode="numeric" value={edit @draft.coffee_minutes}/>
    </Field>
    <Field label="Delivery, min">
      <input inputmode="numeric" value={edit @draft.delivery_minutes}/>
    </Field>
    <Field label="Lunch, min"><input inputmode="numeric" value={edit @draft.lunch_minutes}/></Field>
  </fieldset>
  <fieldset>
    <legend class="caption">"Times of day"</legend>
    <Field label="Day starts"><input type="time" value={edit @draft.start}/></Field>
    <Field label="Phone call due"><input type="time" value={edit @draft.phone_due}/></Field>
    <Field label="Coffee due"><input type="time" value={edit @draft.coffee_due}/></Field>
    <Field label="Delivery due"><input type="time" value={edit @draft.delivery_due}/></Field>
    <Field label="Lunch due"><input type="time" value={edit @draft.lunch_due}/></Field>
  </fieldset>
}

view PriceFields(edit draft: Draft<Job>) {
  <fieldset class="prices">
    <legend class="caption">"Illustrative prices"</legend>
    <Field label="A tiler’s hour, $">
      <input inputmode="numeric" value={edit @draft.prices.hour}/>
    </Field>
    <Field label="A kilo of mortar, $">
      <input inputmode="decimal" value={edit @draft.prices.kilo}/>
    </Field>
    <Field label="Lifting a tile at risk, $">
      <input inputmode="numeric" value={edit @draft.prices.lifting}/>
    </Field>
  </fieldset>
}

// A mistake's message goes after the label, so the two need a box to share in the grid.
view Field(label: Str, children: view()) {
  <div><label>{label} children()</label></div>
}
