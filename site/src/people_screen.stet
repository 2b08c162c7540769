// The leaders' list of accounts. For anyone else the query is refused, and they get the error page.
import avatar { Avatar }
import widgets/dialog
import widgets/toasts
import ../../src/outings
import ../../src/people { Person }
import ../../src/roles { Role }
import ./layout { Field, Shell }

view PeopleScreen() at "/people" in Shell {
  live everyone = await Server.people.list()

  <title>"People"</title>
  <h1>"People"</h1>
  <div class="columns">
    <section class="wide">
      <h2>"On the survey"</h2>
      <ul class="list people">
        for person in @everyone { <PersonRow person={person}/> }
      </ul>
    </section>
    <section><h2>"Invite someone"</h2><InvitationForm/></section>
  </div>
}

view InvitationForm() {
  <form
    on.submit={
      await Server.people.invite(form)
      form.reset()
    }
  >
    <Field label="Their name" name="name" required autocomplete="off"/>
    <Field label="Their email" name="email" type="email" required autocomplete="off"/>
    <label>
      "Their role"
      <select name="role">
        for role in Role.all key role { <option value={role}>{role.name}</option> }
      </select>
    </label>
    <p class="muted">"A leader can demote or disable any other leader, including you."</p>
    <button class="primary">"Invite"</button>
  </form>
}

view PersonRow(person: Person) {
  action delete_lists() {
    skip if running

    // The row may be drawn again while the question is open, and the answer is about this number.
    shown = person.lists
    lists = shown.with_noun("list", "lists")
    if await dialog.confirm(
      "Delete {lists} from {person.email}?",
      detail: "The lists and their notes will be gone for good, and the estimates will change.",
      accept: "Delete {lists}",
      is_destructive: true,
    ) {
      await Server.outings.delete_all_by(person.id, shown)
      toasts.show("Deleted {lists}.", kind: :success)
    }
  }

  <li tabindex="-1">
    <Avatar name={person.name}/>
    <div>
      {person.name}
      <small>
        "{person.email} · {person.role.name}"
        if person.is_invited { ", invited" }
        " · {person.lists.with_noun("list", "lists")}"
      </small>
    </div>
    if person.may_change {
      for role in Role.all.filter(it => it != person.role) key role {
        <button
          aria-label="Make {person.email} {role.name}"
          on.click={await Server.people.set_role(person.id, role)}
        >
          "Make {role.name}"
        </button>
      }
      verb = if person.is_disabled { "Enable" } else { "Disable" }
      <button
        aria-label="{verb} {person.email}"
        on.click={await Server.people.set_disabled(person.id, not person.is_disabled)}
      >
        {verb}
      </button>
      // The question would vanish with its button, if another leader enabled the account meanwhile.
      if (person.is_disabled and person.lists > 0) or delete_lists.running {
        <button aria-label="Delete their lists: {person.email}" on.click={delete_lists()}>
          "Delete their lists"
        </button>
      }
      if person.is_invited {
        <button
          aria-label="Delete {person.email}"
          on.click={await Server.people.withdraw(person.id)}
        >
          "Delete"
        </button>
      }
    }
  </li>
}
