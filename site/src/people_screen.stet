// The kiln leaders' list of accounts. For anyone else the query is refused, and they get the error
// page.
import avatar { Avatar }
import icons { Icon }
import widgets/menus
import ../../src/account
import ../../src/people { Person }
import ../../src/roles { Role }
import ./layout { Field, Shell }

const roles_to_give: List<Role> = [:member, :leader, :admin]

table title_of(role: Role) -> Str {
  :newcomer => "newcomer"
  :member   => "member"
  :leader   => "kiln leader"
  :admin    => "admin"
}

view PeopleScreen() at "/people" in Shell {
  live everyone = await Server.people.list()
  live me = await Server.account.me()
  live waiting_first = @everyone.sorted_by(it => (it.is_disabled, it.role != :newcomer))

  <title>"People"</title>
  <hgroup>
    <h1>"People"</h1>
    <p>"Only let in people you know. With a second account, a potter could rate their own pots."</p>
  </hgroup>
  <div class="columns">
    <ul class="list wide people">
      for person in @waiting_first { <PersonRow person={person} is_admin={@me.is_admin}/> }
    </ul>
    <InvitationForm is_admin={@me.is_admin}/>
  </div>
}

view InvitationForm(is_admin: Bool) {
  <form
    class="card"
    on.submit={
      await Server.people.invite(form)
      form.reset()
    }
  >
    <h2>"Invite someone"</h2>
    <Field label="Their name" name="name" required autocomplete="off"/>
    <Field label="Their email" name="email" type="email" required autocomplete="off"/>
    <label>
      "Their role"
      <select name="role">
        for role in roles_to_give.filter(it => is_admin or it is :member) key role {
          <option value={role}>{title_of(role)}</option>
        }
      </select>
    </label>
    if is_admin {
      <p class="muted">"An admin can demote or disable any other admin, including you."</p>
    }
    <button class="primary">"Invite"</button>
  </form>
}

view PersonRow(person: Person, is_admin: Bool) {
  <li tabindex="-1">
    <Avatar name={person.name}/>
    <div>{person.name} <small>{person.email}</small></div>
    if person.is_invited { <span class="badge">"invited"</span> }
    if person.is_disabled {
      <span class="badge">"disabled"</span>
    } else if person.role is :newcomer {
      <button aria-label="Let in {person.email}" on.click={await Server.people.let_in(person.id)}>
        "Let in"
      </button>
    } else {
      <span class="badge" class.primary={person.role != :member}>{title_of(person.role)}</span>
    }
    if person.may_change { <PersonMenu person={person} is_admin={is_admin}/> }
  </li>
}

view PersonMenu(person: Person, is_admin: Bool) {
  <menus.Menu class="ghost icon" aria-label="Change {person.email}">
    view label() { <Icon name={icons.ellipsis}/> }
    for role in roles_to_give.filter(it => is_admin and it != person.role) key role {
      <menus.MenuItem on.click={await Server.people.set_role(person.id, role)}>
        "Make {title_of(role)}"
      </menus.MenuItem>
    }
    <menus.MenuItem on.click={await Server.people.set_disabled(person.id, not person.is_disabled)}>
      if person.is_disabled { "Enable" } else { "Disable" }
    </menus.MenuItem>
    if person.is_invited {
      <menus.MenuItem on.click={await Server.people.withdraw(person.id)}>
        "Withdraw the invitation"
      </menus.MenuItem>
    }
  </menus.Menu>
}
