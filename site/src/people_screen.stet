// The editors' list of accounts. For anyone else the query is refused, and they get the error page.
import messages
import extra/data_table
import ../../src/account
import ../../src/people { Person }
import ../../src/roles { Role }
import ./layout { Field, Newsroom }

table Say          | text: Literal? {
  people           | `People`
  about            | `Reporters write stories and keep tables. Editors also approve, and admins also give roles.`
  person           | `Person`
  role             | `Role`
  actions          | `Actions`
  reader           | `reader`
  reporter         | `reporter`
  editor           | `editor`
  admin            | `admin`
  invited          | `invited`
  disabled         | `disabled`
  make(role: Text) | `Make {role}`
  enable           | `Enable`
  disable          | `Disable`
  withdraw         | `Withdraw`
  invite_someone   | `Invite someone`
  their_name       | `Their name`
  their_email      | `Their email`
  their_role       | `Their role`
  about_admins     | `An admin can demote or disable any other admin, including you.`
  invite           | `Invite`
}

Say is translated

table role_name(role: Role) -> Text {
  :reader   => say(:reader)
  :reporter => say(:reporter)
  :editor   => say(:editor)
  :admin    => say(:admin)
}

view PeopleScreen() at "/people" in Newsroom {
  live everyone = await Server.people.list()
  live me = await Server.account.me()
  live columns = [
    data_table.column("name", say(:person)),
    data_table.column("role", say(:role)),
    data_table.column("buttons", say(:actions), cell_class: "wrap", has_data: false),
  ]
  live list = data_table.table(@everyone, person => person.id, @columns, default_sort: "-role")

  <title>{say(:people)}</title>
  <hgroup><h1>{say(:people)}</h1><p>{say(:about)}</p></hgroup>
  <data_table.Table table={@list} label={say(:people)}>
    view cell(person, field) {
      match field {
        "name" => <div>{person.name} " " <small class="muted">{person.email}</small></div>
        "role" => <Standing person={person}/>
        else => if person.may_change { <Buttons person={person} is_admin={@me.is_admin}/> }
      }
    }
  </data_table.Table>
  <data_table.Footer table={@list}/>
  <InviteForm is_admin={@me.is_admin}/>
}

view Standing(person: Person) {
  {role_name(person.role)} " "
  if person.is_invited { <span class="badge">{say(:invited)}</span> }
  if person.is_disabled { <span class="badge danger">{say(:disabled)}</span> }
}

view Buttons(person: Person, is_admin: Bool) {
  <div class="row">
    for role in Role.all.filter(it => is_admin and it != person.role) key role {
      <button class="small" on.click={await Server.people.set_role(person.id, role)}>
        {say(:make(role_name(role)))}
      </button>
    }
    <button
      class="small ghost"
      on.click={await Server.people.set_disabled(person.id, not person.is_disabled)}
    >
      {say(if person.is_disabled { :enable } else { :disable })}
    </button>
    if person.is_invited {
      <button class="small ghost" on.click={await Server.people.withdraw(person.id)}>
        {say(:withdraw)}
      </button>
    }
  </div>
}

view InviteForm(is_admin: Bool) {
  <form
    class="card"
    on.submit={
      await Server.people.invite(form)
      form.reset()
    }
  >
    <h2>{say(:invite_someone)}</h2>
    <div class="columns choices">
      <Field label={say(:their_name)} name="name" required autocomplete="off"/>
      <Field label={say(:their_email)} name="email" type="email" required autocomplete="off"/>
      <label>
        {say(:their_role)}
        <select name="role" value="reporter">
          for role in Role.all.filter(it => is_admin or it is :reader | :reporter) key role {
            <option value={role}>{role_name(role)}</option>
          }
        </select>
      </label>
    </div>
    if is_admin { <p class="muted">{say(:about_admins)}</p> }
    <footer><button class="primary">{say(:invite)}</button></footer>
  </form>
}
