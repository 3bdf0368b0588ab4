// The keeper's list of accounts, and the form for inviting someone.
import avatar { Avatar }
import icons { Icon }
import messages
import widgets/dialog
import widgets/menus
import widgets/toasts
import ../../src/people { Person }
import ./layout { Field, Heading, KeepersOnly }

table Say                 | text: Literal? {
  title                   | `People`
  about                   | `Everyone who shares the kiln. Only those you invite can sign in.`
  invite_title            | `Invite someone`
  name                    | `Their name`
  email                   | `Their email`
  role                    | `Their role`
  potter                  | `Potter`
  invite                  | `Invite`
  sent                    | `They'll get a link by email, to choose a password.`
  keeper                  | `Keeper`
  invited                 | `Invited`
  disabled                | `Disabled`
  manage(email: Text)     | `Manage {email}`
  promote                 | `Make a keeper`
  ask_promote(name: Text) | `Make {name} a keeper?`
  promote_detail          | `A keeper can read every recipe, and can demote or disable you.`
  demote                  | `Make a potter`
  disable                 | `Disable`
  enable                  | `Enable`
  withdraw                | `Cancel the invitation`
}

Say is translated

view PeopleScreen() at "/people" in KeepersOnly {
  live everyone = await Server.people.list()

  <Heading title={say(:title)} about={say(:about)}/>
  <div class="columns people">
    <ul class="list wide">
      for person in @everyone { <PersonRow person={person}/> }
    </ul>
    <form
      class="card"
      on.submit={
        await Server.people.invite(form)
        form.reset()
        toasts.show(say(:sent), kind: :success)
      }
    >
      <h2>{say(:invite_title)}</h2>
      <Field label={say(:name)} name="name" required autocomplete="off"/>
      <Field label={say(:email)} name="email" type="email" required autocomplete="off"/>
      <label>
        {say(:role)}
        <select name="role">
          <option value="potter">{say(:potter)}</option>
          <option value="keeper">{say(:keeper)}</option>
        </select>
        <small>{say(:promote_detail)}</small>
      </label>
      <button class="primary">{say(:invite)}</button>
    </form>
  </div>
}

view PersonRow(person: Person) {
  <li tabindex="-1">
    <Avatar name={person.name}/>
    <div><span class="name">{person.name}</span><small>{person.email}</small></div>
    if person.role is :keeper { <span class="badge primary">{say(:keeper)}</span> }
    if person.is_invited { <span class="badge">{say(:invited)}</span> }
    if person.is_disabled { <span class="badge danger">{say(:disabled)}</span> }
    if person.may_change { <PersonMenu person={person}/> }
  </li>
}

view PersonMenu(person: Person) {
  fn promote() {
    if await dialog.confirm(
      say(:ask_promote(person.name)),
      detail: say(:promote_detail),
      accept: say(:promote),
    ) {
      await Server.people.set_role(person.id, :keeper)
    }
  }

  <menus.Menu class="ghost icon" aria-label={say(:manage(person.email))}>
    view label() { <Icon name={icons.ellipsis}/> }
    if person.role is :keeper {
      <menus.MenuItem on.click={await Server.people.set_role(person.id, :potter)}>
        {say(:demote)}
      </menus.MenuItem>
    } else {
      <menus.MenuItem on.click={await promote()}>{say(:promote)}</menus.MenuItem>
    }
    <menus.MenuItem on.click={await Server.people.set_disabled(person.id, not person.is_disabled)}>
      {say(if person.is_disabled { :enable } else { :disable })}
    </menus.MenuItem>
    if person.is_invited {
      <menus.MenuItem on.click={await Server.people.withdraw(person.id)}>
        {say(:withdraw)}
      </menus.MenuItem>
    }
  </menus.Menu>
}
