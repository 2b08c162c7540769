// The forms for sending a list, and for correcting one.
import calls
import drafts
import editing { Draft }
import locale
import router
import time
import widgets/toasts
import ../../src/account
import ../../src/catalog { Listed }
import ../../src/habitats { Habitat }
import ../../src/outings
import ../../src/rows { FieldNotes }
import ../../src/sharing { Receipt, Submission }
import ./correcting { Spellings, TheirChanges }
import ./layout { Field, Shell }
import ./outing_choice { OutingChoice }
import ./park_screen { NoHabitats }
import ./species_picker { SpeciesPicker }

view SendScreen(habitat: Text = "") at "/send" in Shell {
  live places = await Server.habitats.list()
  live known = await Server.catalog.list()
  live is_leader = await Server.account.is_leader()

  <title>"Send a list"</title>
  if @places.is_empty() {
    <NoHabitats is_leader={@is_leader}/>
    return
  }

  <hgroup>
    <h1>"What did you find?"</h1>
    <p>"Send a list for each habitat that you visited. Include the common species too."</p>
  </hgroup>
  <SendForm habitat_id={habitat} places={@places} known={@known}/>
}

view SendForm(habitat_id: Str, places: [Habitat], known: [Listed]) {
  var today = locale.local_date(Clock.now())
  var draft = Draft<Submission>.blank().preset((edit new) => {
    new.habitat_id.set(habitat_id)
    if @today is some(today) { new.day.set(today) }
  })

  live that_day = Server.sharing.on_day(@draft.habitat_id.text(), @draft.day.value())

  // The day's outings may still be on their way, and that mustn't let the question be skipped.
  fn check_choice() {
    if @draft.choice.value() is not some(:undecided) { return }
    outings =
      @that_day else await Server.sharing.on_day(@draft.habitat_id.text(), @draft.day.value())
    if not outings.is_empty() {
      fail calls.invalid("Choose an outing, or “A separate outing”.", field: "which_outing")
    }
  }

  <form
    class="list-form"
    edits={edit @draft}
    key={1}
    on.submit={
      await check_choice()
      receipt = await Server.sharing.send(form)
      form.reset()
      acknowledge(receipt)
      router.push("/outings/{receipt.id}")
    }
  >
    <drafts.Autosave name="new list"/>
    <PlaceAndDay
      habitat_id={edit @draft.habitat_id}
      day={edit @draft.day}
      places={places}
      on.change={@draft.choice.set(:undecided)}
    />
    if @that_day is some(outings) {
      <OutingChoice
        outings={outings}
        choice={@draft.choice.value() else :undecided}
        on.choose={@draft.choice.set(value)}
      />
    }
    <SpeciesPicker
      names={@draft.names.value() else []}
      known={known}
      habitat_id={@draft.habitat_id.text()}
      on.change={@draft.names.set(value)}
    />
    <NotesField notes={edit @draft.notes}/>
    <footer><button class="primary">"Send this list"</button></footer>
  </form>
}

fn acknowledge(receipt: Receipt) {
  if receipt.is_stranded {
    toasts.show(
      "The outing that you chose is no longer there, so your list was saved as a separate outing.",
      kind: :warning,
      duration: 0s,
    )
  } else {
    toasts.show("Thank you! Your list has been counted.", kind: :success)
  }
}

view CorrectScreen(id: Text) at "/outings/{id}/correct" in Shell {
  live details = await Server.outings.details(id)
  live places = await Server.habitats.list()
  live known = await Server.catalog.list()
  live placement = await Server.sharing.placement(id)
  var draft = Draft.of(@details)
  live is_leaving =
    @draft.habitat_id.text() != @details.habitat_id or @draft.day.value() != @details.day
  live lines = @draft.names.value() else []

  // If someone else takes a name off the only list that has it, it's no longer among the known.
  live in_catalog = correcting.spellings_in(@known)
  live unlisted =
    Server.catalog.spellings(correcting.saved_keys(@lines).filter(key => not @in_catalog.has(key)))
  live spellings = Spellings { listed: @in_catalog, unlisted: @unlisted else Map() }

  <title>"Correct a list"</title>
  <h1>"Correct this list"</h1>
  <form
    class="list-form"
    edits={edit @draft}
    key={id}
    on.submit={
      await Server.outings.correct(id, form)
      router.push("/outings/{id}")
    }
  >
    <drafts.Autosave name="correction"/>
    <PlaceAndDay habitat_id={edit @draft.habitat_id} day={edit @draft.day} places={@places}/>
    if @is_leaving and not @placement.companions.is_empty() {
      <p class="alert warning leaving" role="alert">
        "With another habitat or day, this list will leave the outing that it shares with {locale.list(@placement.companions)}, and become a separate outing."
      </p>
    }
    <SpeciesPicker
      names={correcting.names_on(@lines, @spellings)}
      known={@known}
      habitat_id={@draft.habitat_id.text()}
      on.change={@draft.names.set(correcting.with_names(@lines, value, @spellings))}
    />
    <NotesField notes={edit @draft.notes}/>
    <TheirChanges mine={@lines} theirs={@details.names} spellings={@spellings}/>
    <footer>
      <button class="primary">"Save"</button>
      <button
        type="button"
        on.click={
          form.reset()
          router.push("/outings/{id}")
        }
      >
        "Cancel"
      </button>
    </footer>
  </form>
}

view PlaceAndDay(
  edit habitat_id: Draft<Text>,
  edit day: Draft<time.Date>,
  places: [Habitat],
  ...div,
) {
  <div class="columns" ...>
    <div>
      <label>
        "Habitat"
        <select value={edit @habitat_id} required>
          <option value="">"Choose one"</option>
          for place in places { <option value={place.id}>{place.details.name}</option> }
        </select>
      </label>
    </div>
    <Field label="Day" type="date" value={edit @day} required/>
  </div>
}

view NotesField(edit notes: Draft<FieldNotes>) {
  <div>
    <label>
      "Field notes" <textarea value={edit @notes} aria-describedby="notes-hint"></textarea>
    </label>
    <small id="notes-hint" class="muted">
      "Only the list's sender and the survey leaders can read these, so you can say where a nest is."
    </small>
  </div>
}
