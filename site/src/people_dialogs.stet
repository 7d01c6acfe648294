// Inviting someone, and posting them to a bureau.
import editing { Draft }
import ../../src/people { Person }
import ../../src/roles { Role }
import ../../src/setup { ListedBureau }
import ./layout { Field }
import ./parts { FormButtons, FormDialog }
import ./shell { role_title }

pub view InviteDialog(bureaus: [ListedBureau], is_admin: Bool, on.close) {
  <FormDialog title="Send an invitation" on.close={on.close()}>
    <form
      on.submit={
        await Server.people.invite(form)
        await on.close()
      }
    >
      <Field label="Their name" name="name" required autocomplete="off"/>
      <Field label="Their email" name="email" type="email" required autocomplete="off"/>
      <label>
        "Their role"
        <select name="role">
          for role in Role.all.filter(it => is_admin or it is :bureau) key role {
            <option value={role}>{role_title(role)}</option>
          }
        </select>
      </label>
      if is_admin {
        <p class="muted">"An admin can demote or disable any other admin, including you."</p>
      }
      <label>
        "Their bureau"
        <select name="bureau_id"><BureauOptions bureaus={bureaus}/></select>
      </label>
      <FormButtons submit="Invite" on.cancel={on.close()}/>
    </form>
  </FormDialog>
}

pub view PostingDialog(person: Person, bureaus: [ListedBureau], on.close) {
  var draft = Draft.of(person.bureau_id)

  <FormDialog title="Post {person.name} to a bureau" on.close={on.close()}>
    <form
      edits={edit @draft}
      key={person.id}
      on.submit={
        await Server.people.post(person.id, form)
        await on.close()
      }
    >
      <label>
        "Their bureau"
        <select value={edit @draft}><BureauOptions bureaus={bureaus}/></select>
      </label>
      <FormButtons submit="Save" on.cancel={on.close()}/>
    </form>
  </FormDialog>
}

view BureauOptions(bureaus: [ListedBureau]) {
  <option value="">"No bureau"</option>
  for bureau in bureaus { <option value={bureau.id}>{bureau.name}</option> }
}
