// The forms for sending an outing's list, and for correcting one.
import drafts
import editing { Draft }
import locale
import router
import time
import widgets/toasts
import ../../src/account
import ../../src/catalog { Listed }
import ../../src/habitats { Habitat }
import ../../src/outings { Details }
import ../../src/rows { FieldNotes }
import ./correcting { Spellings, TheirChanges }
import ./layout { Field, Shell }
import ./park_screen { NoHabitats }
import ./species_picker { SpeciesPicker }

view SendScreen(habitat: Text = "") at "/send" in Shell {
  live places = await Server.habitats.list()
  live known = await Server.catalog.list()
  live is_leader = await Server.account.is_leader()

  <title>"Send a list"</title>
  if @places.is_empty() {
    <NoHabitats is_leader={@is_leader}/>
    return
  }

  <hgroup>
    <h1>"What did you find?"</h1>
    <p>"Send one list for each habitat that your group visited. Include the common species too."</p>
  </hgroup>
  <SendForm habitat_id={habitat} places={@places} known={@known}/>
}

view SendForm(habitat_id: Str, places: [Habitat], known: [Listed]) {
  var today = locale.local_date(Clock.now())
  var draft = Draft<Details>.blank().preset((edit new) => {
    new.habitat_id.set(habitat_id)
    if @today is some(today) { new.day.set(today) }
  })

  <form
    class="list-form"
    edits={edit @draft}
    key={1}
    on.submit={
      id = await Server.outings.send(form)
      form.reset()
      toasts.show("Thank you! Your list has been counted.", kind: :success)
      router.push("/outings/{id}")
    }
  >
    <drafts.Autosave name="new list"/>
    <PlaceAndDay habitat_id={edit @draft.habitat_id} day={edit @draft.day} places={places}/>
    <SpeciesPicker
      names={@draft.names.value() else []}
      known={known}
      habitat_id={@draft.habitat_id.text()}
      on.change={@draft.names.set(value)}
    />
    <NotesField notes={edit @draft.notes}/>
    <footer><button class="primary">"Send this list"</button></footer>
  </form>
}

view CorrectScreen(id: Text) at "/outings/{id}/correct" in Shell {
  live details = await Server.outings.details(id)
  live places = await Server.habitats.list()
  live known = await Server.catalog.list()
  var draft = Draft.of(@details)
  live lines = @draft.names.value() else []

  // If someone else takes a name off the only list that has it, it's no longer among the known.
  live in_catalog = correcting.spellings_in(@known)
  live unlisted =
    Server.catalog.spellings(correcting.saved_keys(@lines).filter(key => not @in_catalog.has(key)))
  live spellings = Spellings { listed: @in_catalog, unlisted: @unlisted else Map() }

  <title>"Correct a list"</title>
  <h1>"Correct this list"</h1>
  <form
    class="list-form"
    edits={edit @draft}
    key={id}
    on.submit={
      await Server.outings.correct(id, form)
      router.push("/outings/{id}")
    }
  >
    <drafts.Autosave name="correction"/>
    <PlaceAndDay habitat_id={edit @draft.habitat_id} day={edit @draft.day} places={@places}/>
    <SpeciesPicker
      names={correcting.names_on(@lines, @spellings)}
      known={@known}
      habitat_id={@draft.habitat_id.text()}
      on.change={@draft.names.set(correcting.with_names(@lines, value, @spellings))}
    />
    <NotesField notes={edit @draft.notes}/>
    <TheirChanges mine={@lines} theirs={@details.names} spellings={@spellings}/>
    <footer>
      <button class="primary">"Save"</button>
      <button
        type="button"
        on.click={
          form.reset()
          router.push("/outings/{id}")
        }
      >
        "Cancel"
      </button>
    </footer>
  </form>
}

view PlaceAndDay(edit habitat_id: Draft<Text>, edit day: Draft<time.Date>, places: [Habitat]) {
  <div class="columns">
    <div>
      <label>
        "Habitat"
        <select value={edit @habitat_id} required>
          <option value="">"Choose one"</option>
          for place in places { <option value={place.id}>{place.details.name}</option> }
        </select>
      </label>
    </div>
    <Field label="Day" type="date" value={edit @day} required/>
  </div>
}

view NotesField(edit notes: Draft<FieldNotes>) {
  <div>
    <label>
      "Field notes" <textarea value={edit @notes} aria-describedby="notes-hint"></textarea>
    </label>
    <small id="notes-hint" class="muted">
      "Only the list's sender and the survey leaders can read these, so you can say where a nest is."
    </small>
  </div>
}
